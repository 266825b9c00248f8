// The rules that every change to the tables follows.
part of state

pub State is saved_state.Stored {
  keeps_members = true

  fn rules(before: State, after: State, edit tx: Tx) {
    // A new table won't compile until it's listed here.
    State { roads, notices, votes, reports } = after

    by_moderator = roads.all_changes(before.roads, (_, _, _) => tx.role >= moderator_role)
    kept_by_moderator = tx.keeps_rule("only moderators change the road network", by_moderator)
    proved require kept_by_moderator

    own_votes = votes.all_changes(before.votes, ((id, driver), _, new_vote) => {
      if new_vote is none { not notices.has(id) } else { driver == tx.user_id }
    })

    kept_own_votes = tx.keeps_rule("a driver casts only their own vote", own_votes)
    proved require kept_own_votes

    own_sent = reports.all_changes(before.reports, ((id, driver), _, new_report) => {
      driver == tx.user_id or (new_report is none and not notices.has(id))
    })

    kept_own_sent = tx.keeps_rule("a driver replaces only their own report", own_sent)
    proved require kept_own_sent

    none_disproved = votes.all_changes(before.votes, ((id, _), _, _) => {
      notices.get(id)?.status != some(:standing) or not after.disproves(id)
    })

    kept_none_disproved = tx.keeps_rule("a disproved notice doesn't stand", none_disproved)
    proved require kept_none_disproved

    with_cause = notices.all_changes(before.notices, (id, old_notice, new_notice) => {
      stands_alone = not after.another_confirms(id, tx.user_id)
      may_become(old_notice, new_notice, after.disproves(id), stands_alone, tx)
    })

    kept_with_cause = tx.keeps_rule("a notice ends only with cause, and then for good", with_cause)
    proved require kept_with_cause

    // Otherwise a driver could make a notice their own, and then withdraw it.
    own_reports = notices.all_changes(before.notices, (_, old_notice, new_notice) => {
      notice = new_notice else return true
      notice.reporter == (old_notice?.reporter else tx.user_id)
    })

    kept_own_reports = tx.keeps_rule("a notice's reporter is whoever made it", own_reports)
    proved require kept_own_reports

    timed_by_moderator = notices.all_changes(before.notices, (_, old_notice, new_notice) => {
      notice = new_notice else return true
      notice.times == (old_notice?.times else Times {}) or tx.role >= moderator_role
    })

    kept_times = tx.keeps_rule("only moderators set a notice's times", timed_by_moderator)
    proved require kept_times

    guard_spots(before, after, edit tx)
    guard_quotas(before, after, edit tx)
  }
}

// `stands_alone` is whether nobody confirms the notice but whoever makes the change.
fn may_become(
  old_notice: Notice?,
  new_notice: Notice?,
  is_disproved: Bool,
  stands_alone: Bool,
  tx: Tx,
) -> Bool {
  if old_notice is some(was) and was.status is not :standing {
    return new_notice is none or new_notice == old_notice
  }

  notice = new_notice else return false
  match notice.status {
    :standing => true
    :retracted => is_disproved
    :removed => tx.role >= moderator_role
    :expired => old_notice is some(was) and was.is_due_to_expire(tx.now)
    :withdrawn => old_notice is some(was) and was.reporter == tx.user_id and stands_alone
  }
}

// A request may break a rule that has a message, and then gets 409.
fn guard_spots(before: State, after: State, edit tx: Tx) {
  State { roads, notices, .. } = after

  on_a_road = notices.all_new_values(
    before.notices,
    notice => notice.spot,
    spot => {
      roads.get(spot.road) is some(road) and spot.at_m <= road.length_m
    },
  )

  tx.guard_rule("a notice is on a road", on_a_road)

  spots_stay = roads.all_changes(before.roads, (id, old_road, new_road) => {
    (old_road is some(was) and new_road is some(now) and was.has_same_course(now))
      or notices.count_by(it => it.standing_on, id) == 0
  })

  tx.guard_rule(
    "a road isn't moved from under its notices",
    spots_stay,
    message: "Remove a road's notices before you delete it or change its ends or length.",
  )
}

// These two quotas bound the search for detours.
const max_roads = 200_000
const max_roads_at_junction = 32

const max_notices_per_driver = 1000

fn guard_quotas(before: State, after: State, edit tx: Tx) {
  State { roads, notices, .. } = after

  tx.guard_rule(
    "the network's size is limited",
    roads.size() <= max_roads,
    message: "The network can't have more than 200,000 roads.",
  )

  junctions_fit = roads.all_new_values(
    before.roads,
    road => (road.from, road.to),
    ((from, to)) => {
      roads.count_by(it => it.junction, from) <= max_roads_at_junction
        and roads.count_by(it => it.junction, to) <= max_roads_at_junction
    },
  )

  tx.guard_rule(
    "a junction's size is limited",
    junctions_fit,
    message: "A junction can't have more than 32 roads.",
  )

  within_quota = notices.all_new_values(
    before.notices,
    notice => notice.reporter,
    reporter => {
      notices.count_by(it => it.reporter, reporter) <= max_notices_per_driver
    },
  )

  tx.guard_rule(
    "a driver's notices are limited",
    within_quota,
    message: "A driver can't have more than 1,000 notices on file.",
  )
}
