// Which endings of a notice keep out which late sightings.
import server/scenarios { day, wait }
import /src/times { Times }
import ./networks { with_long_haul, with_morning_closure, with_road }
import ./requests {
  closure, expect_refused, log_in, low_bridge, parking_full, report, sign_up, standing_of, vote,
  withdraw,
}

test "a late report doesn't bring back a disproved notice, but a new sighting does" with scenarios {
  with_road(() => {
    (ann, bo, cy) = (sign_up("ann"), sign_up("bo"), sign_up("cy"))
    id = report(ann, closure, "ab", 4000).text_at("id")
    wait(4h)
    _ = vote(bo, id, "dispute", "ab", 4000, Clock.now() - 2h)
    expect standing_of(vote(cy, id, "dispute", "ab", 4000, Clock.now() - 3h)) == "retracted 1:2"
    expect_refused(report(ann, closure, "ab", 4000, Clock.now() - 190m), 409, "outdated")
    expect report(ann, closure, "ab", 4000, Clock.now() - 1h).status() == 201
  })
}

test "a dispute from before a sighting doesn't help to keep it out" with scenarios {
  with_morning_closure((id, midnight) => {
    (bob, cyd, dee) = (sign_up("bob"), sign_up("cyd"), sign_up("dee"))
    _ = vote(bob, id, "dispute", "ab", 4000, midnight + 10h)
    expect standing_of(vote(cyd, id, "dispute", "ab", 4000, midnight + 14h + 5m)) == "retracted 1:2"
    for (driver, seen_at) in [(dee, midnight + 9h + 30m), (cyd, midnight + 14h)] {
      late = report(driver, closure, "ab", 4000, seen_at)
      expect_refused(late, 409, "outdated")
    }

    expect report(dee, closure, "ab", 4000, midnight + 14h).status() == 201
  })
}

test "a notice that its reporter retracted doesn't keep out another's late report" with scenarios {
  with_road(() => {
    (ann, bo) = (sign_up("ann"), sign_up("bo"))
    id = report(ann, closure, "ab", 4000).text_at("id")
    expect standing_of(vote(ann, id, "dispute", "ab", 4000)) == "retracted 0:1"
    expect_refused(report(ann, closure, "ab", 4000, Clock.now() - 1h), 409, "outdated")
    expect report(bo, closure, "ab", 4000, Clock.now() - 1h).status() == 201
  })
}

test "a sighting of a disproved closure doesn't count toward the next one there" with scenarios {
  with_road(() => {
    (ann, bo, cy, di) = (sign_up("ann"), sign_up("bo"), sign_up("cy"), sign_up("di"))
    first = report(ann, closure, "ab", 4000).text_at("id")
    wait(4h)
    for driver in [bo, cy] { _ = vote(driver, first, "dispute", "ab", 4000) }
    wait(1h)
    next = report(ann, closure, "ab", 4000).text_at("id")
    late = if each(true, false) {
      report(di, closure, "ab", 4000, Clock.now() - 2h)
    } else {
      vote(di, next, "confirm", "ab", 4000, Clock.now() - 2h)
    }

    expect_refused(late, 409, "outdated")
    expect standing_of(vote(bo, next, "confirm", "ab", 4000, Clock.now() - 30m)) == "standing 2:0"
  })
}

test "a withdrawal outdates just its own driver's earlier sightings of that thing" with scenarios {
  with_road(() => {
    (ann, bob, first_seen) = (sign_up("ann"), sign_up("bob"), Clock.now())
    id = report(ann, closure, "ab", 4000, first_seen).text_at("id")
    wait(1h)
    just_before = Clock.now() - 1ms
    expect withdraw(ann, id).status() == 200
    just_after = Clock.now() + 1ms
    wait(1h)

    expect_refused(report(ann, closure, "ab", 4200, just_before), 409, "outdated")
    expect report(ann, closure, "ab", 4201, just_before).status() == 201
    expect report(ann, low_bridge, "ab", 4000, just_before).status() == 201

    bobs = report(bob, closure, "ab", 4000, first_seen)
    expect bobs.status() == 201
    late = vote(ann, bobs.text_at("id"), "confirm", "ab", 4000, just_before)
    expect_refused(late, 409, "outdated")
    expect standing_of(report(ann, closure, "ab", 4000, just_after)) == "standing 2:0"
  })
}

test "a withdrawal doesn't let a report come back that its own driver has disputed" with scenarios {
  with_long_haul((_, unit) => {
    (ann, bob, now) = (unit.driver, sign_up("bob"), Clock.now())
    id = report(ann, closure, "cd", 10_000, now - 30m).text_at("id")
    expect report(bob, closure, "cd", 10_000, now - 20m).status() == 200
    expect standing_of(vote(bob, id, "dispute", "cd", 10_000, now - 10m)) == "standing 1:1"
    expect withdraw(ann, id).status() == 200
    for age in [20m, 15m] {
      expect_refused(report(bob, closure, "cd", 10_000, now - age), 409, "outdated")
    }

    next = report(bob, closure, "cd", 10_000, now - each(5m, 10m))
    expect next.status() == 201
    late = vote(bob, next.text_at("id"), "confirm", "cd", 10_000, now - 15m)
    expect_refused(late, 409, "outdated")
  })
}

test "an expired tip keeps out a report that its own driver has disputed" with scenarios {
  with_road(() => {
    (ann, bob, now) = (sign_up("ann"), sign_up("bob"), Clock.now())
    id = report(ann, parking_full, "ab", 4000, now - 11h).text_at("id")
    expect vote(bob, id, "dispute", "ab", 4000).status() == 200
    wait(2h)
    expect standing_of(ann.get("/notices/{id}")) == "expired 1:1"
    expect_refused(report(bob, parking_full, "ab", 4000, now - 1h), 409, "outdated")
    expect report(ann, parking_full, "ab", 4000, now - 1h).status() == 201
  })
}

test "an expired tip doesn't keep out a late report" with scenarios {
  with_road(() => {
    ann = sign_up("ann")
    id = report(ann, parking_full, "ab", 4000).text_at("id")
    wait(13h)
    expect ann.get("/notices/{id}").text_at("status") == "expired"
    expect report(ann, parking_full, "ab", 4000, Clock.now() - 2h).status() == 201
  })
}

test "an expired hazard outdates just what was seen of it while it was in force" with scenarios {
  with_road(() => {
    (boss, bob, now) = (log_in("boss"), sign_up("bob"), Clock.now())
    (start, end) = (now + 1h, now + 2h)
    _ = report(boss, closure, "ab", 4000, times: Times { starts_at: start, ends_at: end })
    wait(3h)
    for seen_at in [start, end - 1us] {
      expect_refused(report(bob, closure, "ab", 4200, seen_at), 409, "outdated")
    }

    expect report(bob, closure, "ab", 4300, start).status() == 201
    expect report(bob, low_bridge, "ab", 4000, start).status() == 201
    next = report(bob, closure, "ab", 4000, each(start - 1us, end))
    expect next.status() == 201
    expect_refused(vote(boss, next.text_at("id"), "confirm", "ab", 4000, start), 409, "outdated")
    expect report(boss, closure, "ab", 4000, start, times: Times { starts_at: start }).status()
      == 201
  })
}

test "a notice that was cleared only outdates what's the same in time too" with scenarios {
  is_removed = each(true, false)
  with_road(() => {
    (boss, ann, now) = (log_in("boss"), sign_up("ann"), Clock.now())
    times = Times { starts_at: now - 1h }
    id = report(boss, closure, "ab", 4000, now - 3h, times: times).text_at("id")
    if is_removed {
      expect boss.delete("/notices/{id}").status() == 204
    } else {
      for name in ["bob", "cyd"] {
        expect vote(sign_up(name), id, "dispute", "ab", 4000).status() == 200
      }
    }

    expect_refused(report(ann, closure, "ab", 4000, now - 1h), 409, "outdated")
    expect_refused(report(boss, closure, "ab", 4000, now - 2h, times: times), 409, "outdated")
    expect report(boss, closure, "ab", 4000, now - 1m, times: Times { starts_at: now }).status()
      == 201
    expect report(ann, closure, "ab", 4000, now - 1h - 1us).status() == 201
  })
}

test "a report too old to check doesn't bring back a forgotten notice" with scenarios {
  with_road(() => {
    seen_at = Clock.now()
    id = report(sign_up("ann"), closure, "ab", 4000, seen_at).text_at("id")
    wait(1h)
    for name in ["bo", "cy"] { _ = vote(sign_up(name), id, "dispute", "ab", 4000) }
    wait(31 * day)
    ann = log_in("ann")
    expect_refused(report(ann, closure, "ab", 4000, seen_at), 409, "outdated")
    expect report(ann, low_bridge, "ab", 4000, Clock.now() - 30 * day + 1m).status() == 201

    // In UTC this is in the year -1, which RFC 3339 can't write.
    body =
      `{"road":"ab","at_m":0,"hazard":{"kind":"closure"},"seen_at":"0000-01-01T00:00:00+23:59"}`
    expect_refused(ann.post("/notices", body), 409, "outdated")
  })
}
