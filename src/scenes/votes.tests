// Who may vote, and which votes retract a notice.
import tasks
import server/scenarios { wait }
import /src/times { Times }
import ./cab_unit { Unit }
import ./networks { plain_road, with_long_haul, with_morning_closure, with_road }
import ./requests {
  closure, expect_refused, log_in, low_bridge, report, save_roads, sign_up, standing_of, vote,
  withdraw,
}

test "one driver can't retract another's notice, but two can" with scenarios {
  with_road(() => {
    (ann, bo, cy) = (sign_up("ann"), sign_up("bo"), sign_up("cy"))
    id = report(ann, closure, "ab", 4000).text_at("id")
    expect standing_of(vote(ann, id, "confirm", "ab", 4000)) == "standing 1:0"
    expect standing_of(vote(bo, id, "dispute", "ab", 4000)) == "standing 1:1"
    expect standing_of(vote(log_in("bo"), id, "dispute", "ab", 4000)) == "standing 1:1"
    expect standing_of(vote(cy, id, "dispute", "ab", 4000)) == "retracted 1:2"
    expect_refused(vote(ann, id, "confirm", "ab", 4000, Clock.now() - 1m), 409, "ended")
    expect ann.get("/roads/ab/notices").int_at("notices.size") == 0
  })
}

test "old disputes don't retract a closure that has been seen since" with scenarios {
  with_morning_closure((id, midnight) => {
    (ann, bob, cyd, dee) = (log_in("ann"), sign_up("bob"), sign_up("cyd"), sign_up("dee"))
    expect vote(ann, id, "confirm", "ab", 4000, midnight + 14h).status() == 200
    for driver in [bob, cyd] {
      expect vote(driver, id, "dispute", "ab", 4000, midnight + 10h).status() == 200
    }

    expect standing_of(dee.get("/notices/{id}")) == "standing 1:2"
    expect Unit { driver: dee, roads: ["ab"] }.ask().text_at("add.0.id") == id

    expect standing_of(vote(bob, id, "dispute", "ab", 4000, midnight + 14h + 5m)) == "standing 1:2"
    expect standing_of(vote(dee, id, "dispute", "ab", 4000, midnight + 14h)) == "retracted 1:3"
  })
}

test "a confirmation that's changed to a dispute no longer outweighs older ones" with scenarios {
  with_morning_closure((id, midnight) => {
    eve = sign_up("eve")
    _ = vote(eve, id, "confirm", "ab", 4000, midnight + 14h)
    for name in ["bob", "cyd", "dee"] {
      _ = vote(sign_up(name), id, "dispute", "ab", 4000, midnight + 10h)
    }

    expect standing_of(eve.get("/notices/{id}")) == "standing 2:3"
    expect standing_of(vote(eve, id, "dispute", "ab", 4000, midnight + 14h + 5m)) == "retracted 1:4"
  })
}

test "only a driver who passed the spot since the report may dispute it" with scenarios {
  with_road(() => {
    (ann, bo) = (sign_up("ann"), sign_up("bo"))
    far = report(ann, closure, "ab", 5001).text_at("id")
    near = report(ann, low_bridge, "ab", 5000).text_at("id")
    expect_refused(vote(bo, far, "dispute", "ab", 4000), 409, "not_at_spot")
    _ = save_roads(log_in("boss"), [plain_road("bc")])
    elsewhere = report(ann, closure, "bc", 4000).text_at("id")
    expect_refused(vote(bo, elsewhere, "dispute", "ab", 4000), 409, "not_at_spot")
    expect_refused(vote(bo, near, "dispute", "ab", 4000, Clock.now() - 1h), 409, "outdated")
    wait(3h)
    expect standing_of(vote(bo, near, "dispute", "ab", 4000, Clock.now() - 1h)) == "standing 1:1"
    expect_refused(vote(bo, "nothing", "dispute", "ab", 4000), 404, "not_found")
  })
}

test "a driver whose old report was merged can dispute it from a later pass" with scenarios {
  with_long_haul((_, unit) => {
    (ann, bob, now) = (unit.driver, sign_up("bob"), Clock.now())
    id = report(ann, closure, "cd", 10_000, now - 10m).text_at("id")
    merged = report(bob, closure, "cd", 10_000, now - 2h)
    expect merged.status() == 200 and standing_of(merged) == "standing 2:0"

    expect_refused(vote(bob, id, "dispute", "cd", 10_000, now - 2h - 1us), 409, "outdated")
    disputed = vote(bob, id, "dispute", "cd", 10_000, now - each(1h, 2h))
    expect disputed.status() == 200 and standing_of(disputed) == "standing 1:1"
    expect_refused(vote(sign_up("cat"), id, "dispute", "cd", 10_000, now - 1h), 409, "outdated")
    expect withdraw(ann, id).status() == 200
  })
}

test "a vote with several faults is refused for the first" with scenarios {
  with_long_haul((boss, _) => {
    (bob, ahead, ago) = (sign_up("bob"), Clock.now() + 1h, Clock.now() - 1h)
    tonight = Times { starts_at: Clock.now() + 12h }
    id = report(boss, closure, "cd", 10_000, times: tonight).text_at("id")
    expect_refused(vote(bob, "nothing", "dispute", "zz", 10_000, ahead), 404, "not_found")
    expect_refused(vote(bob, id, "dispute", "zz", 10_000, ahead), 400, "unknown_road")
    expect_refused(vote(bob, id, "dispute", "cd", 100_001, ahead), 400, "off_road")
    expect_refused(vote(bob, id, "dispute", "cd", 20_000, ahead), 400, "future_time")
    expect_refused(vote(bob, id, "dispute", "cd", 20_000, ago), 409, "not_at_spot")
    expect_refused(vote(bob, id, "dispute", "cd", 10_000, ago), 409, "outdated")
    expect_refused(vote(bob, id, "dispute", "cd", 10_000), 409, "not_in_force")
  })
}

test "a vote that's refused for another reason isn't told that it's not in force" with scenarios {
  with_road(() => {
    (boss, bob, tonight) = (log_in("boss"), sign_up("bob"), Times { starts_at: Clock.now() + 12h })
    far = report(boss, closure, "ab", 9000, times: tonight).text_at("id")
    expect_refused(vote(bob, far, "dispute", "ab", 4000), 409, "not_at_spot")

    _ = boss.delete("/notices/{report(bob, closure, "ab", 4000).text_at("id")}")
    id = report(boss, closure, "ab", 4000, times: tonight).text_at("id")
    for verdict in ["confirm", "dispute"] {
      expect_refused(vote(bob, id, verdict, "ab", 4000, Clock.now() - 1h), 409, "outdated")
    }
  })
}

test "votes that race count once for each driver" with scenarios {
  with_road(() => {
    drivers = [sign_up("ann"), sign_up("bo"), sign_up("cy")]
    id = report(drivers[0], closure, "ab", 4000).text_at("id")
    statuses = simulate(only: [], () => tasks.map_index(6, i => {
      vote(drivers[i % 3], id, if i % 3 == 2 { "dispute" } else { "confirm" }, "ab", 4000).status()
    }))

    expect statuses.all(status => status == 200)
    expect standing_of(drivers[0].get("/notices/{id}")) == "standing 2:1"
  })
}
