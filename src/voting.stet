// How reports, votes and withdrawals change the stored notices.
import error
import ./notice { Notice, Sighting, Report, Vote }
import ./outdated { is_disputed_by }
import ./road { Spot }
import ./state { State }

// Takes a report that its unit may have sent before, and returns the id of its notice.
pub fn take_report(
  edit state: State,
  new_id: Str,
  driver: Str,
  report: Report,
  now: Moment,
) -> Text {
  spec is_copy = any id: Text { is_copy_for(id, driver, report, old state) }
  claim if is_copy { identical(state, old state) }
  claim if is_copy and succeeds { state.notices.row(result)?.status == some(:standing) }

  // The same again would be a copy.
  claim if succeeds and report.seen_at is not none { is_copy_for(result, driver, report, state) }

  sighting = report.sighting(now)
  outdated.refuse_too_old(sighting, now)
  if notice_of_copy(state, driver, report) is some(id) {
    outdated.refuse_copy_if_ended(state, id)
    return id
  }

  id = confirm_or_make_notice(edit state, new_id, driver, sighting, now)
  if report.seen_at is none {
    state.reports.remove((id, driver))
  } else {
    state.reports.put((id, driver), report)
  }

  id
}

// If the report is a copy, returns the notice that the original made or confirmed.
fn notice_of_copy(state: State, driver: Str, report: Report) -> Text? {
  claim if result is some(id) {
    is_copy_for(id, driver, report, state)
  } else {
    every id: Text { not is_copy_for(id, driver, report, state) }
  }

  seen_at = try report.seen_at
  for row in state.reports.all_with_key(it => it.pass, (driver, report.spot.road, seen_at)) {
    if row.value() == report { return row.key().0 }
  }

  none
}

// Returns the id of the notice that the report confirms. That's `new_id` unless the same thing has
// already been reported, since a second notice would split the votes and fill the units.
fn confirm_or_make_notice(
  edit state: State,
  new_id: Str,
  driver: Str,
  sighting: Sighting,
  now: Moment,
) -> Text {
  // Once a driver's dispute counts, no earlier sighting of theirs makes a notice of the same thing,
  // whether the one that they disputed stands or has ended.
  spec has_disputed = any id: Text { is_disputed_by(driver, id, sighting, old state) }
  claim if has_disputed and (old state.notices).row(new_id) is none {
    every id: Text {
      state.notices.row(id) is none or (old state.notices).row(id) is not none
    }
  }

  outdated.refuse_cleared(state, driver, sighting)
  Sighting { spot, hazard, seen_at, times } = sighting
  id = standing_notice_of(state, sighting) else new_id
  if id == new_id {
    state.notices.insert(id, Notice {
      spot,
      hazard,
      reporter: driver,
      reported_at: seen_at,
      confirmed_at: seen_at,
      times,
    })
  }

  cast(edit state, id, driver, Vote { verdict: :confirm, seen_at }, now)
  id
}

// Of several, it returns the one that the service got first, since ids sort in that order.
fn standing_notice_of(state: State, sighting: Sighting) -> Text? {
  claim if result is some(id) {
    state.notices.row(id)?.status == some(:standing)
  } else {
    every id: Text {
      if state.notices.row(id) is some(notice) and notice.status is :standing {
        not notice.is_about(sighting)
      }
    }
  }

  for row in state.notices.all_with_key(it => it.standing_on, sighting.spot.road) {
    if row.value().is_about(sighting) { return row.key() }
  }

  none
}

pub fn standing_notice(state: State, id: Str) -> Notice {
  notice = error.found(state.notices.get(id))
  if notice.status is not :standing { fail error.conflict("The notice has ended.", code: "ended") }
  notice
}

// Refuses a vote on an ended notice, unless it's newer word than all that retracted the notice.
pub fn notice_to_vote_on(state: State, id: Str, vote: Vote) -> Notice {
  spec status = state.notices.row(id)?.status
  spec is_after_disputes = every driver: Text {
    if state.passed_at(:dispute, id, driver) is some(time) { time < vote.seen_at }
  }

  claim succeeds
    == (status == some(:standing)
      or (status == some(:retracted) and vote.verdict is :confirm and is_after_disputes))

  notice = error.found(state.notices.get(id))
  is_seen_again = notice.status is :retracted
    and vote.verdict is :confirm
    and not state.is_disputed_since(id, vote.seen_at)

  if is_seen_again { notice } else { standing_notice(state, id) }
}

// A driver who was anywhere else can't know whether the notice is true.
pub fn check_at_spot(notice: Notice, spot: Spot) {
  claim succeeds
    == (spot.road == notice.spot.road and -1000 <= spot.at_m - notice.spot.at_m <= 1000)

  if not notice.is_passed_at(spot) {
    fail error.conflict("Only a driver who passes the spot may vote.", code: "not_at_spot")
  }
}

// An open road at noon says nothing about tonight.
pub fn check_in_force(notice: Notice, vote: Vote) {
  claim succeeds == notice.times.are_in_force_at(vote.seen_at)

  if not notice.times.include(vote.seen_at) {
    fail error.conflict("The notice wasn't in force when you passed.", code: "not_in_force")
  }
}

// Records a driver's vote on a standing notice, and retracts the notice if that disproves it. Of a
// driver's votes, only the one from their latest pass counts, in whatever order they arrive.
pub fn cast(edit state: State, id: Str, driver: Str, vote: Vote, now: Moment) {
  require state.notices.get(id)?.status == some(:standing)
  claim state.votes.differs_only_at(old state.votes, (id, driver))
  claim state.notices.differs_only_at(old state.notices, id)

  spec earlier_vote = (old state.votes).row((id, driver))
  spec is_superseded = earlier_vote is some(earlier) and earlier.seen_at > vote.seen_at
  claim state.votes.row((id, driver)) == if is_superseded { earlier_vote } else { some(vote) }

  // The notice is retracted if it's now disproved, and otherwise stands.
  claim if not is_superseded {
    is_disproved = state.drivers_who(:dispute, id) > state.drivers_who(:confirm, id)
      and state.is_each_confirmation_overruled(id)

    state.notices.row(id)?.status == if is_disproved { some(:retracted) } else { some(:standing) }
  }

  // No vote makes a tip expire sooner, and only a confirmation renews it, from when it was seen.
  claim if (old state.notices).row(id) is some(was) {
    is_renewed = vote.verdict is :confirm and not is_superseded and vote.seen_at > was.confirmed_at
    state.notices.row(id)?.confirmed_at
      == some(if is_renewed { vote.seen_at } else { was.confirmed_at })
  }

  if state.votes.get((id, driver)) is some(earlier) and earlier.seen_at > vote.seen_at { return }
  state.votes.put((id, driver), vote)

  is_disproved = state.disproves(id)
  _ = state.notices.update(id, notice => {
    if vote.verdict is :confirm { notice.confirmed_at = max(notice.confirmed_at, vote.seen_at) }
    if is_disproved { notice.end(:retracted, now) }
  })
}

// Ends a notice for the driver whose report made it, wherever they are now.
pub fn withdraw(edit state: State, id: Str, driver: Str, now: Moment) {
  spec before = (old state.notices).row(id)
  claim succeeds
    == (before is some(was)
      and was.reporter == driver
      and was.status is :standing
      and not (old state).another_confirms(id, driver))

  claim state.notices.differs_only_at(old state.notices, id)
  claim state.notices.row(id)
    == if fails {
      before
    } else {
      before.map(was => Notice { ..was, status: :withdrawn, ended_at: now })
    }

  // No driver loses a notice that they stand by to someone else's withdrawal.
  claim every other: Text {
    if other != driver and (old state).passed_at(:confirm, id, other) is not none {
      state.notices.row(id) == before
    }
  }

  if error.found(state.notices.get(id)).reporter != driver {
    fail error.forbidden("Only the driver who reported it may withdraw it.")
  }

  var notice = standing_notice(state, id)

  // Their own report may have been merged into this notice, and would go with it.
  if state.another_confirms(id, driver) {
    fail error.conflict("Another driver has confirmed it.", code: "confirmed")
  }

  notice.end(:withdrawn, now)
  state.notices.put(id, notice)
}

spec fn is_copy_for(id: Str, driver: Str, report: Report, state: State) -> Bool {
  report.seen_at is not none and state.reports.row((id, driver)) == some(report)
}
