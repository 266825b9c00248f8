// The stored data, and the rules that every change to it follows.
import server/saved_state { Tx }
import server/store
import ./notice { Notice, SentReport, Tally, Verdict, Vote }
import ./road { Name, Road }
import ./times { Times }

pub const moderator_role = 1
pub const admin_role = 2

// These two quotas bound the search for detours.
const max_roads = 200_000
const max_roads_at_junction = 32

const max_notices_per_driver = 1000

pub data RoadIndexes { junction: store.Index<Text> }

pub RoadIndexes is store.Indexes<Name, Road> {
  fn add_keys(edit self, _id: Name, road: Road) {
    @junction.add(road.from)
    @junction.add(road.to)
  }
}

pub data Expiry {}

pub data NoticeIndexes {
  standing_on: store.Index<Text>,
  ended_on: store.Index<Text>,
  reporter: store.Index<Text>,
  expires: store.Due<Expiry>,
  forgotten: store.Due,
}

pub NoticeIndexes is store.Indexes<Text, Notice> {
  fn add_keys(edit self, _id: Text, notice: Notice) {
    road = notice.spot.road
    if notice.status is :standing { @standing_on.add(road) } else { @ended_on.add(road) }
    @reporter.add(notice.reporter)
    @expires.add(notice.expires_at())
    @forgotten.add(notice.forgotten_at())
  }
}

pub data VoteIndexes { confirming: store.Index<Text>, disputing: store.Index<Text> }

pub VoteIndexes is store.Indexes<(Text, Text), Vote> {
  fn add_keys(edit self, key: (Text, Text), vote: Vote) {
    match vote.verdict {
      :confirm => @confirming.add(key.0)
      :dispute => @disputing.add(key.0)
    }
  }
}

// A sighting is a driver, a road and a `seen_at`.
pub data ReportIndexes { sighting: store.Index<(Text, Text, Moment)> }

pub ReportIndexes is store.Indexes<(Text, Text), SentReport> {
  fn add_keys(edit self, key: (Text, Text), sent: SentReport) {
    if sent.seen_at is some(seen_at) { @sighting.add((key.1, sent.spot.road, seen_at)) }
  }
}

pub type State {
  pub roads: store.Table<Name, Road, store.InMemory, RoadIndexes> = store.Table(),
  pub notices: store.Table<Text, Notice, store.InMemory, NoticeIndexes> = store.Table(),

  // The key is the notice and the driver, so nobody has two votes on one notice.
  pub votes: store.Table<(Text, Text), Vote, store.InMemory, VoteIndexes> = store.Table(),

  // Each driver's last report of each notice, if it had a `seen_at`. The key is as for a vote.
  pub reports: store.Table<(Text, Text), SentReport, store.InMemory, ReportIndexes> = store.Table(),
}

pub State is store.Tables

pub fn State.tally(self, notice_id: Str) -> Tally {
  claim result.confirms == @drivers_who(:confirm, notice_id)
  claim result.disputes == @drivers_who(:dispute, notice_id)

  Tally {
    confirms: @votes.count_by(it => it.confirming, notice_id),
    disputes: @votes.count_by(it => it.disputing, notice_id),
  }
}

pub fn State.disproves(self, id: Str) -> Bool {
  claim result
    == (@drivers_who(:dispute, id) > @drivers_who(:confirm, id)
      and @is_each_confirmation_overruled(id))

  Tally { confirms, disputes } = @tally(id)
  if disputes <= confirms { return false }

  latest = @latest_confirmation(id) else return true
  @has_two_disputes(id, seen_at => seen_at >= latest)
}

// This is earlier than the notice's `confirmed_at` if that driver has since changed their vote.
fn State.latest_confirmation(self, id: Str) -> Moment? {
  claim every driver: Text {
    if @passed_at(:confirm, id, driver) is some(time) { result is some(latest) and time <= latest }
  }

  claim result is none or any driver: Text { @passed_at(:confirm, id, driver) == result }

  var latest: Moment? = none
  for row in @votes.all_with_key(it => it.confirming, id) {
    invariant every driver: Text {
      if @passed_at(:confirm, id, driver) is some(time)
          and not _rest.rows_left().has((id, driver)) {
        latest is some(so_far) and time <= so_far
      }
    }

    seen_at = row.value().seen_at
    latest = max(latest else seen_at, seen_at)
  }

  latest
}

// Whether two drivers dispute the notice whose passes are recent enough.
pub fn State.has_two_disputes(self, id: Str, is_recent: fn(Moment) -> Bool) -> Bool {
  claim result == @two_drivers_dispute(id, is_recent)

  var first: Text? = none
  for row in @votes.all_with_key(it => it.disputing, id) {
    invariant every driver: Text {
      (first == some(driver))
        == (@disputes_recently(driver, id, is_recent) and not _rest.rows_left().has((id, driver)))
    }

    if not is_recent(row.value().seen_at) { continue }
    prove @disputes_recently(row.key().1, id, is_recent)
    if first is some(one) {
      prove @disputes_recently(one, id, is_recent) and one != row.key().1
      return true
    }

    first = row.key().1
  }

  false
}

pub fn State.another_confirms(self, id: Str, driver: Str) -> Bool {
  claim result == any other: Text {
    other != driver and @passed_at(:confirm, id, other) is not none
  }

  @votes.all_with_key(it => it.confirming, id).any(row => row.key().1 != driver)
}

pub fn State.is_disputed_since(self, id: Str, seen_at: Moment) -> Bool {
  claim result == any driver: Text {
    @passed_at(:dispute, id, driver) is some(time) and time >= seen_at
  }

  @votes.all_with_key(it => it.disputing, id).any(row => row.value().seen_at >= seen_at)
}

// Counts the votes themselves, and not an index. The store's counts stop at 2^50.
pub spec fn State.drivers_who(self, verdict: Verdict, notice_id: Str) -> Int {
  votes = @votes.contents().filter(((id, _), vote) => id == notice_id and vote.verdict == verdict)
  min(votes.size(), 1 << 50)
}

// When a driver passed the spot, if the vote of theirs that counts has this verdict.
pub spec fn State.passed_at(self, verdict: Verdict, id: Str, driver: Str) -> Moment? {
  vote = @votes.row((id, driver)) else return none
  if vote.verdict == verdict { vote.seen_at } else { none }
}

spec fn State.disputes_recently(self, driver: Str, id: Str, is_recent: fn(Moment) -> Bool) -> Bool {
  @passed_at(:dispute, id, driver) is some(time) and is_recent(time)
}

pub spec fn State.two_drivers_dispute(self, id: Str, is_recent: fn(Moment) -> Bool) -> Bool {
  any one: Text {
    any other: Text {
      one != other
        and @disputes_recently(one, id, is_recent)
        and @disputes_recently(other, id, is_recent)
    }
  }
}

// Whether each driver who confirms the notice is contradicted by two who passed no earlier.
pub spec fn State.is_each_confirmation_overruled(self, id: Str) -> Bool {
  every driver: Text {
    if @passed_at(:confirm, id, driver) is some(confirmed_at) {
      @two_drivers_dispute(id, seen_at => seen_at >= confirmed_at)
    }
  }
}

pub const database = saved_state.Database<State>.new()

pub State is saved_state.Stored {
  keeps_members = true

  fn rules(before: State, after: State, edit tx: Tx) {
    // A new table won't compile until it's listed here.
    State { roads, notices, votes, reports } = after

    by_moderator = roads.all_changes(before.roads, (_, _, _) => tx.role >= moderator_role)
    kept_by_moderator = tx.keeps_rule("only moderators change the road network", by_moderator)
    proved require kept_by_moderator

    own_votes = votes.all_changes(before.votes, ((id, driver), _, new_vote) => {
      if new_vote is none { not notices.has(id) } else { driver == tx.user_id }
    })

    kept_own_votes = tx.keeps_rule("a driver casts only their own vote", own_votes)
    proved require kept_own_votes

    own_sent = reports.all_changes(before.reports, ((id, driver), _, new_report) => {
      driver == tx.user_id or (new_report is none and not notices.has(id))
    })

    kept_own_sent = tx.keeps_rule("a driver replaces only their own report", own_sent)
    proved require kept_own_sent

    none_disproved = votes.all_changes(before.votes, ((id, _), _, _) => {
      notices.get(id)?.status != some(:standing) or not after.disproves(id)
    })

    kept_none_disproved = tx.keeps_rule("a disproved notice doesn't stand", none_disproved)
    proved require kept_none_disproved

    with_cause = notices.all_changes(before.notices, (id, old_notice, new_notice) => {
      stands_alone = not after.another_confirms(id, tx.user_id)
      may_become(old_notice, new_notice, after.disproves(id), stands_alone, tx)
    })

    kept_with_cause = tx.keeps_rule("a notice ends only with cause, and then for good", with_cause)
    proved require kept_with_cause

    // Otherwise a driver could make a notice their own, and then withdraw it.
    own_reports = notices.all_changes(before.notices, (_, old_notice, new_notice) => {
      notice = new_notice else return true
      notice.reporter == (old_notice?.reporter else tx.user_id)
    })

    kept_own_reports = tx.keeps_rule("a notice's reporter is whoever made it", own_reports)
    proved require kept_own_reports

    timed_by_moderator = notices.all_changes(before.notices, (_, old_notice, new_notice) => {
      notice = new_notice else return true
      notice.times == (old_notice?.times else Times {}) or tx.role >= moderator_role
    })

    kept_times = tx.keeps_rule("only moderators set a notice's times", timed_by_moderator)
    proved require kept_times

    guard_spots(before, after, edit tx)
    guard_quotas(before, after, edit tx)
  }
}

// `stands_alone` is whether nobody confirms the notice but whoever makes the change.
fn may_become(
  old_notice: Notice?,
  new_notice: Notice?,
  is_disproved: Bool,
  stands_alone: Bool,
  tx: Tx,
) -> Bool {
  if old_notice is some(was) and was.status is not :standing {
    return new_notice is none or new_notice == old_notice
  }

  notice = new_notice else return false
  match notice.status {
    :standing => true
    :retracted => is_disproved
    :removed => tx.role >= moderator_role
    :expired => old_notice is some(was) and was.is_due_to_expire(tx.now)
    :withdrawn => old_notice is some(was) and was.reporter == tx.user_id and stands_alone
  }
}

// A request may break a rule that has a message, and then gets 409.
fn guard_spots(before: State, after: State, edit tx: Tx) {
  State { roads, notices, .. } = after

  on_a_road = notices.all_new_values(
    before.notices,
    notice => notice.spot,
    spot => {
      roads.get(spot.road) is some(road) and spot.at_m <= road.length_m
    },
  )

  tx.guard_rule("a notice is on a road", on_a_road)

  spots_stay = roads.all_changes(before.roads, (id, old_road, new_road) => {
    (old_road is some(was) and new_road is some(now) and was.has_same_course(now))
      or notices.count_by(it => it.standing_on, id) == 0
  })

  tx.guard_rule(
    "a road isn't moved from under its notices",
    spots_stay,
    message: "Remove a road's notices before you delete it or change its ends or length.",
  )
}

fn guard_quotas(before: State, after: State, edit tx: Tx) {
  State { roads, notices, .. } = after

  tx.guard_rule(
    "the network's size is limited",
    roads.size() <= max_roads,
    message: "The network can't have more than 200,000 roads.",
  )

  junctions_fit = roads.all_new_values(
    before.roads,
    road => (road.from, road.to),
    ((from, to)) => {
      roads.count_by(it => it.junction, from) <= max_roads_at_junction
        and roads.count_by(it => it.junction, to) <= max_roads_at_junction
    },
  )

  tx.guard_rule(
    "a junction's size is limited",
    junctions_fit,
    message: "A junction can't have more than 32 roads.",
  )

  within_quota = notices.all_new_values(
    before.notices,
    notice => notice.reporter,
    reporter => {
      notices.count_by(it => it.reporter, reporter) <= max_notices_per_driver
    },
  )

  tx.guard_rule(
    "a driver's notices are limited",
    within_quota,
    message: "A driver can't have more than 1,000 notices on file.",
  )
}
