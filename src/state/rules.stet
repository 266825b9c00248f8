// The rules that every change to the tables follows.
part of state

pub State is saved_state.Stored {
  keeps_members = true

  fn rules(before: State, after: State, edit tx: Tx) {
    // A new table won't compile until it's listed here.
    State { roads: _, notices: _, votes: _, reports: _ } = after

    kept_roads =
      tx.keeps_rule("only moderators change the road network", may_change_roads(before, after, tx))
    proved require kept_roads

    kept_votes =
      tx.keeps_rule("a driver casts only their own vote", changes_only_own_votes(before, after, tx))
    proved require kept_votes

    kept_reports = tx.keeps_rule(
      "a driver replaces only their own report",
      changes_only_own_reports(before, after, tx),
    )
    proved require kept_reports

    kept_retractions =
      tx.keeps_rule("a disproved notice doesn't stand", leaves_none_disproved(before, after))
    proved require kept_retractions

    kept_endings = tx.keeps_rule(
      "a notice ends only with cause, and then for good",
      ends_only_with_cause(before, after, tx),
    )
    proved require kept_endings

    kept_reporters = tx.keeps_rule(
      "a notice's reporter is whoever made it",
      names_true_reporters(before, after, tx),
    )
    proved require kept_reporters

    kept_times =
      tx.keeps_rule("only moderators set a notice's times", may_change_times(before, after, tx))
    proved require kept_times

    // Those are proved of every route and job. These are only checked.
    guard_spots(before, after, edit tx)
    guard_quotas(before, after, edit tx)
  }
}

fn may_change_roads(before: State, after: State, tx: Tx) -> Bool {
  after.roads.all_changes(before.roads, (_, _, _) => tx.role >= moderator_role)
}

fn changes_only_own_votes(before: State, after: State, tx: Tx) -> Bool {
  after.votes.all_changes(before.votes, ((id, driver), _, new_vote) => {
    if new_vote is none { not after.notices.has(id) } else { driver == tx.user_id }
  })
}

fn changes_only_own_reports(before: State, after: State, tx: Tx) -> Bool {
  after.reports.all_changes(before.reports, ((id, driver), _, new_report) => {
    driver == tx.user_id or (new_report is none and not after.notices.has(id))
  })
}

fn leaves_none_disproved(before: State, after: State) -> Bool {
  after.votes.all_changes(before.votes, ((id, _), _, _) => {
    after.notices.get(id)?.status != some(:standing) or not after.disproves(id)
  })
}

fn ends_only_with_cause(before: State, after: State, tx: Tx) -> Bool {
  after.notices.all_changes(before.notices, (id, old_notice, new_notice) => {
    stands_alone = not after.another_confirms(id, tx.user_id)
    may_become(old_notice, new_notice, after.disproves(id), stands_alone, tx)
  })
}

// `stands_alone` is whether nobody confirms the notice but whoever makes the change.
fn may_become(
  old_notice: Notice?,
  new_notice: Notice?,
  is_disproved: Bool,
  stands_alone: Bool,
  tx: Tx,
) -> Bool {
  if old_notice is some(was) and was.status is not :standing {
    return new_notice is none or new_notice == old_notice
  }

  notice = new_notice else return false
  match notice.status {
    :standing => true
    :retracted => is_disproved
    :removed => tx.role >= moderator_role
    :expired => old_notice is some(was) and was.is_due_to_expire(tx.now)
    :withdrawn => old_notice is some(was) and was.reporter == tx.user_id and stands_alone
  }
}

// Otherwise a driver could make a notice their own, and then withdraw it.
fn names_true_reporters(before: State, after: State, tx: Tx) -> Bool {
  after.notices.all_changes(before.notices, (_, old_notice, new_notice) => {
    notice = new_notice else return true
    notice.reporter == (old_notice?.reporter else tx.user_id)
  })
}

fn may_change_times(before: State, after: State, tx: Tx) -> Bool {
  after.notices.all_changes(before.notices, (_, old_notice, new_notice) => {
    notice = new_notice else return true
    notice.times == (old_notice?.times else Times {}) or tx.role >= moderator_role
  })
}

// A request may break a rule that has a message, and then gets 409.
fn guard_spots(before: State, after: State, edit tx: Tx) {
  State { roads, notices, .. } = after

  on_a_road = notices.all_new_values(
    before.notices,
    notice => notice.spot,
    spot => {
      roads.get(spot.road) is some(road) and spot.at_m <= road.length_m
    },
  )

  tx.guard_rule("a notice is on a road", on_a_road)

  spots_stay = roads.all_changes(before.roads, (id, old_road, new_road) => {
    (old_road is some(was) and new_road is some(now) and was.has_same_course(now))
      or notices.count_by(it => it.standing_on, id) == 0
  })

  tx.guard_rule(
    "a road isn't moved from under its notices",
    spots_stay,
    message: "Remove a road's notices before you delete it or change its ends or length.",
  )
}

// These two quotas bound the search for detours.
const max_roads = 200_000
const max_roads_at_junction = 32

const max_notices_per_driver = 1000

fn guard_quotas(before: State, after: State, edit tx: Tx) {
  State { roads, notices, .. } = after

  tx.guard_rule(
    "the network's size is limited",
    roads.size() <= max_roads,
    message: "The network can't have more than 200,000 roads.",
  )

  junctions_fit = roads.all_new_values(
    before.roads,
    road => (road.from, road.to),
    ((from, to)) => {
      roads.count_by(it => it.junction, from) <= max_roads_at_junction
        and roads.count_by(it => it.junction, to) <= max_roads_at_junction
    },
  )

  tx.guard_rule(
    "a junction's size is limited",
    junctions_fit,
    message: "A junction can't have more than 32 roads.",
  )

  within_quota = notices.all_new_values(
    before.notices,
    notice => notice.reporter,
    reporter => {
      notices.count_by(it => it.reporter, reporter) <= max_notices_per_driver
    },
  )

  tx.guard_rule(
    "a driver's notices are limited",
    within_quota,
    message: "A driver can't have more than 1,000 notices on file.",
  )
}
