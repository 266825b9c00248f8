// Plays random scenes about one closure, and checks each answer against a model.
import json
import random
import server/scenarios { Reply, TestClient, day, kill, start, wait }
import ./networks { with_road }
import ./requests { closure, expect_refused, log_in, report, sign_up, vote, withdraw }

data Pass { id: Text, driver: Int, seen_at: Moment, is_dispute: Bool }

// What the server has been told of one closure, which may have had several notices.
type Evidence {
  votes: List<Pass> = [],  // Those that count.
  retracted: List<Text> = [],
  ended: List<Text> = [],    // In any way.
  reports: List<Pass> = [],  // Each driver's last of each notice.
  removals: List<Moment> = [],
  reporters: Map<Text, Int> = Map(),
  withdrawn_at: Map<Int, Moment> = Map(),  // Each driver's latest withdrawal.
}

// Whether a moderator, two other drivers or its own driver has cleared the closure since a
// sighting.
fn Evidence.outweighs(self, driver: Int, seen_at: Moment) -> Bool {
  if @withdrawn_at.get(driver) is some(time) and time > seen_at { return true }
  later = @votes.filter(pass => pass.is_dispute and pass.seen_at > seen_at)
  later.any(pass => pass.driver == driver and @ended.has(pass.id))
    or @removals.any(removed_at => removed_at > seen_at)
    or @retracted.any(id => later.count(pass => pass.id == id) >= 2)
}

// Whether the notice was retracted only by disputes that are older than a sighting.
fn Evidence.is_overtaken(self, id: Text, seen_at: Moment) -> Bool {
  @retracted.has(id)
    and not @votes.any(pass => pass.id == id and pass.is_dispute and pass.seen_at >= seen_at)
}

fn Evidence.add(edit self, pass: Pass, reply: Reply) {
  if reply.status() == 201 { @reporters[pass.id] = pass.driver }
  if reply.text_at("status") == "retracted" {
    @retracted.push(pass.id)
    @ended.push(pass.id)
  }

  own = @votes.find_where(other => other.id == pass.id and other.driver == pass.driver)
    else return @votes.push(pass)
  if pass.seen_at >= @votes[own].seen_at { @votes[own] = pass }
}

// Has the first driver report the closure as seen just now, and returns its notice's id.
fn Evidence.report_afresh(edit self, drivers: [TestClient]) -> Text {
  reply = report(drivers[0], closure, "ab", 4000)
  id = reply.text_at("id")
  @add(Pass { id, driver: 0, seen_at: Clock.now(), is_dispute: false }, reply)
  id
}

// Has a driver try to withdraw a notice, and checks the answer.
fn Evidence.try_withdrawal(edit self, drivers: [TestClient], driver: Int, id: Str) {
  before = drivers[driver].get("/notices/{id}")
  reply = withdraw(drivers[driver], id)
  if @reporters[id] != driver {
    expect_refused(reply, 403, "forbidden")
  } else if before.text_at("status") != "standing" {
    expect_refused(reply, 409, "ended")
  } else if @votes.any(pass => pass.id == id and pass.driver != driver and not pass.is_dispute) {
    expect_refused(reply, 409, "confirmed")
  } else {
    expect reply.body == before.body.replace("standing", "withdrawn")
    @withdrawn_at[driver] = Clock.now()
    @ended.push(id)
    return
  }

  expect drivers[driver].get("/notices/{id}").body == before.body
}

// Checks the answer to a sighting of the closure. Unless it's outdated, a notice has to stand for
// it, and this returns that notice's id.
fn Evidence.judge(edit self, driver: Int, seen_at: Moment, reply: Reply) -> Text? {
  if @outweighs(driver, seen_at) or seen_at < Clock.now() - 30 * day {
    expect_refused(reply, 409, "outdated")
    return none
  }

  expect reply.status() is 200 | 201 and reply.text_at("status") == "standing"
  id = reply.text_at("id")
  @add(Pass { id, driver, seen_at, is_dispute: false }, reply)
  id
}

// The same for a sighting that's taken as a report, which may be a copy.
fn Evidence.judge_report(edit self, driver: Int, seen_at: Moment, reply: Reply) -> Text? {
  if @reports.first_where(pass => pass.driver == driver and pass.seen_at == seen_at)
      is some(original) {
    if @ended.has(original.id) or seen_at < Clock.now() - 30 * day {
      expect_refused(reply, 409, "outdated")
    } else {
      expect reply.status() == 200 and reply.text_at("id") == original.id
    }

    return none
  }

  id = try @judge(driver, seen_at, reply)
  @reports.retain(pass => pass.id != id or pass.driver != driver)
  @reports.push(Pass { id, driver, seen_at, is_dispute: false })
  id
}

fn Evidence.try_report(edit self, drivers: [TestClient], driver: Int, seen_at: Moment) -> Text? {
  @judge_report(driver, seen_at, report(drivers[driver], closure, "ab", 4000, seen_at))
}

fn Evidence.try_confirmation(
  edit self,
  drivers: [TestClient],
  driver: Int,
  id: Text,
  seen_at: Moment,
) -> Text? {
  before = drivers[driver].get("/notices/{id}")
  reply = vote(drivers[driver], id, "confirm", "ab", 4000, seen_at)
  if before.text_at("status") == "standing" { return @judge(driver, seen_at, reply) }

  expect drivers[driver].get("/notices/{id}").body == before.body
  if @is_overtaken(id, seen_at) { return @judge_report(driver, seen_at, reply) }
  expect_refused(reply, 409, "ended")
  none
}

// A driver's word from their latest pass always replaces their vote. With no such vote, they have
// to have passed since the report.
fn Evidence.try_dispute(edit self, drivers: [TestClient], driver: Int, id: Text, seen_at: Moment) {
  before = drivers[driver].get("/notices/{id}")
  reply = vote(drivers[driver], id, "dispute", "ab", 4000, seen_at)
  is_latest_word =
    @votes.any(pass => pass.id == id and pass.driver == driver and pass.seen_at <= seen_at)
  if before.text_at("status") != "standing" {
    expect_refused(reply, 409, "ended")
  } else if is_latest_word or seen_at >= json.decode<Moment>(before.json_at("reported_at")) {
    expect reply.status() == 200
    @add(Pass { id, driver, seen_at, is_dispute: true }, reply)
    expect reply.int_at("confirms") == @votes.count(pass => pass.id == id and not pass.is_dispute)
  } else {
    expect_refused(reply, 409, "outdated")
  }
}

// Drivers report, confirm, dispute and withdraw one closure at random, and their word arrives late.
// Halfway through, a month passes.
test "a late sighting is judged by what has been seen since" (seed: u64) with scenarios {
  set_time_limit(120s)
  with_road(() => {
    names = ["ann", "bo", "cy", "di"]
    var drivers = names.map(name => sign_up(name)), boss = log_in("boss")
    var rng = random.new(seed), evidence = Evidence {}, pass_times = List<Moment>()
    var id = evidence.report_afresh(drivers)
    for step in 0..200 {
      if step == 100 {
        kill()
        wait(31 * day)
        start([])
        drivers = names.map(name => log_in(name))
        boss = log_in("boss")
        id = evidence.report_afresh(drivers)
      }

      wait(2s)
      pass_times.push(Clock.now() - 1s)
      times = pass_times.last_items(if rng.below(4) == 0 { pass_times.size } else { 6 })
      (driver, seen_at) = (rng.below(drivers.size), times[rng.below(times.size)])
      match rng.below(14) {
        0 => if boss.delete("/notices/{id}").status() == 204 {
          evidence.removals.push(Clock.now())
          evidence.ended.push(id)
        }
        1..=6 => evidence.try_dispute(drivers, driver, id, seen_at)
        7 | 8 => evidence.try_withdrawal(drivers, driver, id)
        9 | 10 => id = evidence.try_confirmation(drivers, driver, id, seen_at) else id
        else => id = evidence.try_report(drivers, driver, seen_at) else id
      }
    }
  })
}
