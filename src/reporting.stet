// How a report is checked, and then makes or confirms a notice.
import ./notice { Notice, Report, Sighting, Vote, check_clock }
import ./outdated { has_disputed_ended_notice, is_disputed_by }
import ./state { State }
import ./voting

// Checks and files a report that its unit may have sent before, and returns the id of its notice.
pub fn take_report(
  edit state: State,
  new_id: Str,
  driver: Str,
  report: Report,
  now: Moment,
) -> Text {
  claim if is_copy(driver, report, old state) {
    identical(state, old state) and (fails or state.notices.row(result)?.status == some(:standing))
  }

  // The same again would be a copy.
  claim if succeeds and report.seen_at is not none { is_copy_for(result, driver, report, state) }

  sighting = report.sighting(now)
  state.check_spot(report.spot)
  report.times.check(report.hazard, now)
  check_clock(report.seen_at, now)
  outdated.refuse_too_old(sighting, now)
  if check_for_copy(state, driver, report) is some(id) { return id }
  outdated.refuse_cleared(state, driver, sighting)
  file(edit state, new_id, driver, report, now)
}

// The same for the report that `voting.judge` made of a late confirmation, and has already checked.
pub fn take_late_confirmation(
  edit state: State,
  new_id: Str,
  driver: Str,
  report: Report,
  now: Moment,
) -> Text {
  proved require not has_disputed_ended_notice(driver, report.sighting(now), state)
  claim if is_copy(driver, report, old state) {
    identical(state, old state) and (fails or state.notices.row(result)?.status == some(:standing))
  }

  claim if succeeds and report.seen_at is not none { is_copy_for(result, driver, report, state) }

  check_for_copy(state, driver, report) else file(edit state, new_id, driver, report, now)
}

// If the report is a copy, returns its notice, which has to stand.
fn check_for_copy(state: State, driver: Str, report: Report) -> Text? {
  id = try notice_of_copy(state, driver, report)
  outdated.refuse_copy_if_ended(state, id)
  id
}

// If the report is a copy, returns the notice that the original made or confirmed.
fn notice_of_copy(state: State, driver: Str, report: Report) -> Text? {
  claim if result is some(id) {
    is_copy_for(id, driver, report, state)
  } else {
    every id: Text { not is_copy_for(id, driver, report, state) }
  }

  seen_at = try report.seen_at
  for row in state.reports.all_with_key(it => it.pass, (driver, report.spot.road, seen_at)) {
    if row.value() == report { return row.key().0 }
  }

  none
}

// Counts the report, and keeps it to know its copies by.
fn file(edit state: State, new_id: Str, driver: Str, report: Report, now: Moment) -> Text {
  proved require not has_disputed_ended_notice(driver, report.sighting(now), state)

  id = confirm_or_make_notice(edit state, new_id, driver, report.sighting(now), now)
  if report.seen_at is none {
    state.reports.remove((id, driver))
  } else {
    state.reports.put((id, driver), report)
  }

  id
}

// Returns the id of the notice that the report confirms. That's `new_id` unless the same thing has
// already been reported, since a second notice would split the votes and fill the units.
fn confirm_or_make_notice(
  edit state: State,
  new_id: Str,
  driver: Str,
  sighting: Sighting,
  now: Moment,
) -> Text {
  proved require not has_disputed_ended_notice(driver, sighting, state)

  // Once a driver's dispute counts, no earlier sighting of theirs makes a notice of the same thing,
  // whether the one that they disputed stands or has ended.
  spec has_disputed = any id: Text { is_disputed_by(driver, id, sighting, old state) }
  claim if has_disputed and (old state.notices).row(new_id) is none {
    every id: Text {
      state.notices.row(id) is none or (old state.notices).row(id) is not none
    }
  }

  Sighting { spot, hazard, seen_at, times } = sighting
  id = standing_notice_of(state, sighting) else new_id
  if id == new_id {
    state.notices.insert(id, Notice {
      spot,
      hazard,
      reporter: driver,
      reported_at: seen_at,
      confirmed_at: seen_at,
      times,
    })
  }

  voting.cast(edit state, id, driver, Vote { verdict: :confirm, seen_at }, now)
  id
}

// Of several, it returns the one that the service got first, since ids sort in that order.
fn standing_notice_of(state: State, sighting: Sighting) -> Text? {
  claim if result is some(id) {
    state.notices.row(id)?.status == some(:standing)
  } else {
    every id: Text {
      if state.notices.row(id) is some(notice) and notice.status is :standing {
        not notice.is_about(sighting)
      }
    }
  }

  for row in state.notices.all_with_key(it => it.standing_on, sighting.spot.road) {
    if row.value().is_about(sighting) { return row.key() }
  }

  none
}

spec fn is_copy(driver: Str, report: Report, state: State) -> Bool {
  any id: Text { is_copy_for(id, driver, report, state) }
}

spec fn is_copy_for(id: Str, driver: Str, report: Report, state: State) -> Bool {
  report.seen_at is not none and state.reports.row((id, driver)) == some(report)
}
