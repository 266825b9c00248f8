// Counts and weighs the votes on a notice.
part of state

pub fn State.tally(self, notice_id: Str) -> Tally {
  claim result.confirms == @drivers_who(:confirm, notice_id)
  claim result.disputes == @drivers_who(:dispute, notice_id)

  Tally {
    confirms: @votes.count_by(it => it.confirming, notice_id),
    disputes: @votes.count_by(it => it.disputing, notice_id),
  }
}

pub fn State.disproves(self, id: Str) -> Bool {
  claim result
    == (@drivers_who(:dispute, id) > @drivers_who(:confirm, id)
      and @is_each_confirmation_overruled(id))

  Tally { confirms, disputes } = @tally(id)
  if disputes <= confirms { return false }

  latest = @latest_confirmation(id) else return true
  @has_two_disputes(id, seen_at => seen_at >= latest)
}

// This is earlier than the notice's `confirmed_at` if that driver has since changed their vote.
fn State.latest_confirmation(self, id: Str) -> Moment? {
  claim every driver: Text {
    if @passed_at(:confirm, id, driver) is some(time) { result is some(latest) and time <= latest }
  }

  claim result is none or any driver: Text { @passed_at(:confirm, id, driver) == result }

  var latest: Moment? = none
  for row in @votes.all_with_key(it => it.confirming, id) {
    invariant every driver: Text {
      if @passed_at(:confirm, id, driver) is some(time)
          and not _rest.rows_left().has((id, driver)) {
        latest is some(so_far) and time <= so_far
      }
    }

    seen_at = row.value().seen_at
    latest = max(latest else seen_at, seen_at)
  }

  latest
}

// Whether two drivers dispute the notice whose passes are recent enough.
pub fn State.has_two_disputes(self, id: Str, is_recent: fn(Moment) -> Bool) -> Bool {
  claim result == @two_drivers_dispute(id, is_recent)

  var first: Text? = none
  for row in @votes.all_with_key(it => it.disputing, id) {
    invariant every driver: Text {
      (first == some(driver))
        == (@disputes_recently(driver, id, is_recent) and not _rest.rows_left().has((id, driver)))
    }

    if not is_recent(row.value().seen_at) { continue }
    prove @disputes_recently(row.key().1, id, is_recent)
    if first is some(one) {
      prove @disputes_recently(one, id, is_recent) and one != row.key().1
      return true
    }

    first = row.key().1
  }

  false
}

pub fn State.another_confirms(self, id: Str, driver: Str) -> Bool {
  claim result == any other: Text {
    other != driver and @passed_at(:confirm, id, other) is not none
  }

  @votes.all_with_key(it => it.confirming, id).any(row => row.key().1 != driver)
}

pub fn State.disputes_later(self, id: Str, driver: Str, seen_at: Moment) -> Bool {
  claim result == (@passed_at(:dispute, id, driver) is some(time) and time > seen_at)

  @votes.get((id, driver)) is some(vote) and vote.verdict is :dispute and vote.seen_at > seen_at
}

pub fn State.is_disputed_since(self, id: Str, seen_at: Moment) -> Bool {
  claim result == any driver: Text {
    @passed_at(:dispute, id, driver) is some(time) and time >= seen_at
  }

  @votes.all_with_key(it => it.disputing, id).any(row => row.value().seen_at >= seen_at)
}

// Counts the votes themselves, and not an index. The store's counts stop at 2^50.
pub spec fn State.drivers_who(self, verdict: Verdict, notice_id: Str) -> Int {
  votes = @votes.contents().filter(((id, _), vote) => id == notice_id and vote.verdict == verdict)
  min(votes.size(), 1 << 50)
}

// When a driver passed the spot, if the vote of theirs that counts has this verdict.
pub spec fn State.passed_at(self, verdict: Verdict, id: Str, driver: Str) -> Moment? {
  vote = @votes.row((id, driver)) else return none
  if vote.verdict == verdict { vote.seen_at } else { none }
}

spec fn State.disputes_recently(self, driver: Str, id: Str, is_recent: fn(Moment) -> Bool) -> Bool {
  @passed_at(:dispute, id, driver) is some(time) and is_recent(time)
}

pub spec fn State.two_drivers_dispute(self, id: Str, is_recent: fn(Moment) -> Bool) -> Bool {
  any one: Text {
    any other: Text {
      one != other
        and @disputes_recently(one, id, is_recent)
        and @disputes_recently(other, id, is_recent)
    }
  }
}

// Whether each driver who confirms the notice is contradicted by two who passed no earlier.
pub spec fn State.is_each_confirmation_overruled(self, id: Str) -> Bool {
  every driver: Text {
    if @passed_at(:confirm, id, driver) is some(confirmed_at) {
      @two_drivers_dispute(id, seen_at => seen_at >= confirmed_at)
    }
  }
}
