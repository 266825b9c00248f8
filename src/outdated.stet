// Every refusal with the code `outdated`. Word that waited hours for signal mustn't bring back what
// has since been cleared, or count toward a later notice at that spot.
import error
import ./notice { Notice, Sighting, Vote, kept_after_ending }
import ./state { State }

// Whether a notice that has ended outdates this driver's sighting of the same thing.
fn outdates(state: State, id: Str, notice: Notice, driver: Str, seen_at: Moment) -> Bool {
  if state.disputes_later(id, driver, seen_at) { return true }
  ended_later = notice.ended_at is some(ended_at) and ended_at > seen_at
  match notice.status {
    // A reporter can retract their notice alone, but it takes two drivers to overrule another.
    :retracted => state.has_two_disputes(id, time => time > seen_at)
    :removed => ended_later
    :withdrawn => ended_later and notice.reporter == driver
    :expired => not notice.hazard.is_tip() and notice.times.ends_at is some(end) and end > seen_at
    :standing => false
  }
}

pub fn refuse_cleared(state: State, driver: Str, sighting: Sighting) {
  claim if has_disputed_ended_notice(driver, sighting, state) { fails }

  is_cleared = state.notices.all_with_key(it => it.ended_on, sighting.spot.road).any(row => {
    notice = row.value()
    notice.is_about(sighting) and outdates(state, row.key(), notice, driver, sighting.seen_at)
  })

  if is_cleared { fail refusal("That has been cleared since you saw it.") }
}

// A notice that outdates so old a sighting could have been forgotten by now.
pub fn refuse_too_old(sighting: Sighting, now: Moment) {
  if sighting.seen_at + kept_after_ending < now {
    fail refusal("That was too long ago to tell if it has been cleared.")
  }
}

// Any ending outdates a copy of a report that made or confirmed the notice.
pub fn refuse_copy_if_ended(state: State, id: Str) {
  if state.notices.get(id)?.status != some(:standing) {
    fail refusal("You've sent that before, and its notice has ended.")
  }
}

// A dispute from before the report says nothing of it, unless it replaces its driver's `own` vote,
// which may be from before the report too.
pub fn refuse_early_dispute(notice: Notice, vote: Vote, own: Vote?) {
  spec replaces_own = own is some(earlier) and earlier.seen_at <= vote.seen_at
  claim succeeds == (vote.verdict is :confirm or vote.seen_at >= notice.reported_at or replaces_own)

  known_since = min(notice.reported_at, own?.seen_at else notice.reported_at)
  if vote.verdict is :dispute and vote.seen_at < known_since {
    fail refusal("You passed the spot before it was reported.")
  }
}

fn refusal(why: error.Sentence) -> error.Error { error.conflict(why, code: "outdated") }

// Whether the notice is of the same thing, and the driver's vote that counts on it is a later
// dispute.
pub spec fn is_disputed_by(driver: Str, id: Str, sighting: Sighting, state: State) -> Bool {
  state.notices.row(id) is some(notice)
    and notice.is_about(sighting)
    and state.passed_at(:dispute, id, driver) is some(time)
    and time > sighting.seen_at
}

pub spec fn has_disputed_ended_notice(driver: Str, sighting: Sighting, state: State) -> Bool {
  any id: Text {
    is_disputed_by(driver, id, sighting, state) and state.notices.row(id)?.status != some(:standing)
  }
}
