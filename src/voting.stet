// How votes and withdrawals are checked, and change the stored notices.
import error
import ./notice { Notice, Report, Verdict, Vote, check_clock, time_seen }
import ./outdated { has_disputed_ended_notice }
import ./road { Spot }
import ./state { State }

// A vote just as its unit sent it. `spot` is where the driver was.
pub data Ballot { verdict: Verdict, spot: Spot, seen_at: Moment? }

pub type CountsAs = vote(Vote) | report(Report)

// Makes each check of a vote, in the order of their refusals. One that passes is to be cast, unless
// it's a late confirmation of a retracted notice. That counts as a report of the same thing.
pub fn judge(state: State, id: Str, driver: Str, ballot: Ballot, now: Moment) -> CountsAs {
  claim if succeeds {
    match result {
      :vote(_) => state.notices.row(id)?.status == some(:standing)
      :report(report) => state.notices.row(id)?.status == some(:retracted)
        and not has_disputed_ended_notice(driver, report.sighting(now), state)
    }
  }

  vote = Vote { verdict: ballot.verdict, seen_at: time_seen(ballot.seen_at, now) }
  notice = notice_to_vote_on(state, id, vote)
  state.check_spot(ballot.spot)
  check_clock(ballot.seen_at, now)
  check_at_spot(notice, ballot.spot)
  outdated.refuse_early_dispute(notice, vote, own: state.votes.get((id, driver)))

  as_report = Report { spot: notice.spot, hazard: notice.hazard, seen_at: ballot.seen_at }
  if vote.verdict is :confirm {
    sighting = as_report.sighting(now)
    outdated.refuse_too_old(sighting, now)
    outdated.refuse_cleared(state, driver, sighting)
  }

  check_in_force(notice, vote)
  if notice.status is :standing { return :vote(vote) }

  // Its road may have been shortened since it was retracted.
  state.check_spot(notice.spot)
  :report(as_report)
}

// Refuses a vote on an ended notice, unless it's newer word than all that retracted the notice.
fn notice_to_vote_on(state: State, id: Str, vote: Vote) -> Notice {
  spec status = state.notices.row(id)?.status
  spec is_after_disputes = every driver: Text {
    if state.passed_at(:dispute, id, driver) is some(time) { time < vote.seen_at }
  }

  claim succeeds
    == (status == some(:standing)
      or (status == some(:retracted) and vote.verdict is :confirm and is_after_disputes))

  notice = error.found(state.notices.get(id))
  is_seen_again = notice.status is :retracted
    and vote.verdict is :confirm
    and not state.is_disputed_since(id, vote.seen_at)

  if is_seen_again { notice } else { standing_notice(state, id) }
}

pub fn standing_notice(state: State, id: Str) -> Notice {
  notice = error.found(state.notices.get(id))
  if notice.status is not :standing { fail error.conflict("The notice has ended.", code: "ended") }
  notice
}

// A driver who was anywhere else can't know whether the notice is true.
fn check_at_spot(notice: Notice, spot: Spot) {
  claim succeeds
    == (spot.road == notice.spot.road and -1000 <= spot.at_m - notice.spot.at_m <= 1000)

  if not notice.is_passed_at(spot) {
    fail error.conflict("Only a driver who passes the spot may vote.", code: "not_at_spot")
  }
}

// An open road at noon says nothing about tonight.
fn check_in_force(notice: Notice, vote: Vote) {
  claim succeeds == notice.times.are_in_force_at(vote.seen_at)

  if not notice.times.include(vote.seen_at) {
    fail error.conflict("The notice wasn't in force when you passed.", code: "not_in_force")
  }
}

// Records a driver's vote on a standing notice, and retracts the notice if that disproves it. Of a
// driver's votes, only the one from their latest pass counts, in whatever order they arrive.
pub fn cast(edit state: State, id: Str, driver: Str, vote: Vote, now: Moment) {
  proved require state.notices.row(id)?.status == some(:standing)
  claim state.votes.differs_only_at(old state.votes, (id, driver))
  claim state.notices.differs_only_at(old state.notices, id)

  spec earlier_vote = (old state.votes).row((id, driver))
  spec is_superseded = earlier_vote is some(earlier) and earlier.seen_at > vote.seen_at
  claim state.votes.row((id, driver)) == if is_superseded { earlier_vote } else { some(vote) }

  // The notice is retracted if it's now disproved, and otherwise stands.
  claim if not is_superseded {
    is_disproved = state.drivers_who(:dispute, id) > state.drivers_who(:confirm, id)
      and state.is_each_confirmation_overruled(id)

    state.notices.row(id)?.status == if is_disproved { some(:retracted) } else { some(:standing) }
  }

  // No vote makes a tip expire sooner, and only a confirmation renews it, from when it was seen.
  claim if (old state.notices).row(id) is some(was) {
    is_renewed = vote.verdict is :confirm and not is_superseded and vote.seen_at > was.confirmed_at
    state.notices.row(id)?.confirmed_at
      == some(if is_renewed { vote.seen_at } else { was.confirmed_at })
  }

  if state.votes.get((id, driver)) is some(earlier) and earlier.seen_at > vote.seen_at { return }
  state.votes.put((id, driver), vote)

  is_disproved = state.disproves(id)
  _ = state.notices.update(id, notice => {
    if vote.verdict is :confirm { notice.confirmed_at = max(notice.confirmed_at, vote.seen_at) }
    if is_disproved { notice.end(:retracted, now) }
  })
}

// Ends a notice for the driver whose report made it, wherever they are now.
pub fn withdraw(edit state: State, id: Str, driver: Str, now: Moment) {
  spec before = (old state.notices).row(id)
  claim succeeds
    == (before is some(was)
      and was.reporter == driver
      and was.status is :standing
      and not (old state).another_confirms(id, driver))

  claim state.notices.differs_only_at(old state.notices, id)
  claim state.notices.row(id)
    == if fails {
      before
    } else {
      before.map(was => Notice { ..was, status: :withdrawn, ended_at: now })
    }

  // No driver loses a notice that they stand by to someone else's withdrawal.
  claim every other: Text {
    if other != driver and (old state).passed_at(:confirm, id, other) is not none {
      state.notices.row(id) == before
    }
  }

  if error.found(state.notices.get(id)).reporter != driver {
    fail error.forbidden("Only the driver who reported it may withdraw it.")
  }

  var notice = standing_notice(state, id)

  // Their own report may have been merged into this notice, and would go with it.
  if state.another_confirms(id, driver) {
    fail error.conflict("Another driver has confirmed it.", code: "confirmed")
  }

  notice.end(:withdrawn, now)
  state.notices.put(id, notice)
}
