// Reports that are sent twice.
import tasks
import server/scenarios { day, power_loss, start, wait }
import /src/times { Times }
import ./networks { with_long_haul }
import ./requests {
  closure, expect_refused, log_in, low_bridge, parking_full, report, set_times, sighting, sign_up,
  standing_of, vote, withdraw,
}

test "a report that's sent twice doesn't undo its withdrawal, but a new sighting counts"
    with scenarios {
  hazard = each(closure, parking_full)
  with_long_haul((_, unit) => {
    (ann, seen_at) = (unit.driver, Clock.now() - 10m)
    id = report(ann, hazard, "cd", 50_000, seen_at).text_at("id")
    expect withdraw(ann, id).status() == 200
    expect_refused(report(ann, hazard, "cd", 50_000, seen_at), 409, "outdated")

    wait(1s)
    next = report(ann, hazard, "cd", 50_000)
    expect next.status() == 201 and next.text_at("id") != id
    expect ann.get("/notices/{id}").text_at("status") == "withdrawn"
  })
}

test "a copy from a fast clock doesn't undo a withdrawal or a removal" with scenarios {
  with_long_haul((boss, unit) => {
    (ann, seen_at) = (unit.driver, Clock.now() + 90s)
    id = report(ann, closure, "cd", 10_000, seen_at).text_at("id")
    if each(true, false) {
      expect withdraw(ann, id).status() == 200
    } else {
      expect boss.delete("/notices/{id}").status() == 204
    }

    expect_refused(report(ann, closure, "cd", 10_000, seen_at), 409, "outdated")
    power_loss()
    start([])
    expect_refused(report(ann, closure, "cd", 10_000, seen_at), 409, "outdated")
    expect report(ann, closure, "cd", 10_000, seen_at + 1s).status() == 201
  })
}

test "a copy doesn't bring back what its driver retracted on the same pass" with scenarios {
  with_long_haul((_, unit) => {
    (ann, seen_at) = (unit.driver, Clock.now() - 1m)
    id = report(ann, closure, "cd", 10_000, seen_at).text_at("id")
    expect standing_of(vote(ann, id, "dispute", "cd", 10_000, seen_at)) == "retracted 0:1"
    expect_refused(report(ann, closure, "cd", 10_000, seen_at), 409, "outdated")
  })
}

test "a copy is of its driver's last report of any notice, in any time zone" with scenarios {
  with_long_haul((_, unit) => {
    (ann, now) = (unit.driver, Clock.now())
    first = report(ann, closure, "cd", 10_000, now - 20m).text_at("id")
    expect standing_of(vote(ann, first, "dispute", "cd", 10_000, now - 20m)) == "retracted 0:1"
    second = report(ann, closure, "bc", 10_000, now - 10m).text_at("id")

    expect_refused(report(ann, closure, "cd", 10_000, now - 20m), 409, "outdated")
    in_zone = "{now - 20m + 2h}".replace("Z", "+02:00")
    body = "\{{sighting("cd", 10_000, none)},\"hazard\":{closure},\"seen_at\":\"{in_zone}\"}"
    expect_refused(ann.post("/notices", body), 409, "outdated")

    again = report(ann, closure, "bc", 10_000, now - 10m)
    expect again.status() == 200 and again.text_at("id") == second
    expect standing_of(again) == "standing 1:0"
  })
}

test "a copy doesn't change its driver's vote back" with scenarios {
  with_long_haul((_, unit) => {
    (ann, seen_at) = (unit.driver, Clock.now() - 1m)
    id = report(sign_up("bob"), closure, "cd", 10_000, Clock.now() - 1h).text_at("id")
    expect report(ann, closure, "cd", 10_000, seen_at).status() == 200
    disputed = vote(ann, id, "dispute", "cd", 10_000, seen_at)
    expect standing_of(disputed) == "standing 1:1"
    again = report(ann, closure, "cd", 10_000, seen_at)
    expect again.status() == 200 and again.body == disputed.body
  })
}

test "a copy belongs to its notice even if that has been given other times" with scenarios {
  with_long_haul((boss, unit) => {
    (ann, seen_at) = (unit.driver, Clock.now() - 1m)
    id = report(ann, closure, "cd", 10_000, seen_at).text_at("id")
    timed = set_times(boss, id, Times { starts_at: Clock.now() + 1h })
    again = report(ann, closure, "cd", 10_000, seen_at)
    expect again.status() == 200 and again.body == timed.body
    expect ann.get("/roads/cd/notices").int_at("notices.size") == 1
    expect withdraw(ann, id).status() == 200
    expect_refused(report(ann, closure, "cd", 10_000, seen_at), 409, "outdated")
  })
}

test "a report that differs in any field, or is another driver's, isn't a copy" with scenarios {
  with_long_haul((boss, unit) => {
    seen_at = Clock.now() + 90s
    expect withdraw(boss, report(boss, closure, "cd", 10_000, seen_at).text_at("id")).status()
      == 200
    other = match each(0..5) {
      0 => report(boss, closure, "bc", 10_000, seen_at)
      1 => report(boss, closure, "cd", 10_001, seen_at)
      2 => report(boss, low_bridge, "cd", 10_000, seen_at)
      3 => report(boss, closure, "cd", 10_000, seen_at, times: Times { starts_at: seen_at })
      else => report(unit.driver, closure, "cd", 10_000, seen_at)
    }

    expect other.status() == 201
  })
}

test "a copy is first refused for its times, its driver's role or its age" with scenarios {
  with_long_haul((boss, unit) => {
    (ann, seen_at, times) = (unit.driver, Clock.now(), Times { ends_at: Clock.now() + 1h })
    _ = boss.put("/members/ann/role", `{"role":"moderator"}`)
    expect report(ann, closure, "cd", 50_000, seen_at, times: times).status() == 201
    expect report(ann, closure, "cd", 10_000, seen_at).status() == 201
    wait(2h)
    expect_refused(report(ann, closure, "cd", 50_000, seen_at, times: times), 400, "bad_times")
    _ = boss.put("/members/ann/role", `{"role":"driver"}`)
    expect_refused(report(ann, closure, "cd", 50_000, seen_at, times: times), 403, "forbidden")
    wait(30 * day)
    expect_refused(report(log_in("ann"), closure, "cd", 10_000, seen_at), 409, "outdated")
  })
}

test "a copy that races its withdrawal leaves no closure" with scenarios {
  with_long_haul((_, unit) => {
    (ann, seen_at) = (unit.driver, Clock.now() + 90s)
    id = report(ann, closure, "cd", 10_000, seen_at).text_at("id")
    replies = simulate(only: [], () => tasks.map_index(3, i => {
      if i == 0 { withdraw(ann, id) } else { report(ann, closure, "cd", 10_000, seen_at) }
    }))

    expect replies[0].status() == 200 and unit.warnings().is_empty()
  })
}
