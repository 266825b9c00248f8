// Notices that a moderator removes, or that expire.
import server/scenarios { day, kill, start, wait }
import /src/times { Times }
import ./networks { with_long_haul, with_road }
import ./requests {
  closure, expect_refused, log_in, parking_full, report, set_times, sign_up, standing_of, vote,
}

test "a moderator removes a notice, which frees its road" with scenarios {
  with_road(() => {
    (boss, ann) = (log_in("boss"), sign_up("ann"))
    id = report(ann, closure, "ab", 4000).text_at("id")
    wait(1h)
    expect_refused(ann.delete("/notices/{id}"), 403, "forbidden")
    expect boss.delete("/notices/{id}").status() == 204
    expect ann.get("/notices/{id}").text_at("status") == "removed"
    expect_refused(report(ann, closure, "ab", 4000, Clock.now() - 1m), 409, "outdated")
    expect boss.delete("/roads/ab").status() == 204
  })
}

test "a tip expires 12 hours after it was last seen, and a hazard never does" with scenarios {
  with_road(() => {
    (ann, bo) = (sign_up("ann"), sign_up("bo"))
    tip = report(ann, parking_full, "ab", 4000).text_at("id")
    hazard = report(ann, closure, "ab", 4000).text_at("id")
    wait(10h)
    _ = vote(bo, tip, "confirm", "ab", 4000, Clock.now() - 2h)
    wait(9h)
    expect ann.get("/notices/{tip}").text_at("status") == "standing"
    wait(2h)
    expect ann.get("/notices/{tip}").text_at("status") == "expired"

    wait(31 * day)
    expect_refused(log_in("ann").get("/notices/{tip}"), 404, "not_found")
    expect standing_of(log_in("ann").get("/notices/{hazard}")) == "standing 1:0"
  })
}

test "a late confirmation doesn't shorten a tip's life" with scenarios {
  with_road(() => {
    (ann, bob) = (sign_up("ann"), sign_up("bob"))
    tip = report(ann, parking_full, "ab", 4000, Clock.now() - 1h).text_at("id")
    late = if each(true, false) {
      vote(bob, tip, "confirm", "ab", 4000, Clock.now() - 13h)
    } else {
      report(bob, parking_full, "ab", 4000, Clock.now() - 13h)
    }

    expect late.status() == 200
    wait(11h - 1m)
    expect standing_of(ann.get("/notices/{tip}")) == "standing 2:0"
    wait(2m)
    expect ann.get("/notices/{tip}").text_at("status") == "expired"
  })
}

test "a hazard expires at its end, and a late report doesn't bring it back" with scenarios {
  with_long_haul((boss, unit) => {
    bob = sign_up("bob")
    id = report(unit.driver, closure, "cd", 50_000, Clock.now() - 1h).text_at("id")
    expect unit.check_in().text_at("add.0.id") == id
    expect set_times(boss, id, Times { ends_at: Clock.now() + 1m }).status() == 200
    kill()
    start([])
    wait(2m)
    expect bob.get("/notices/{id}").text_at("status") == "expired"
    expect unit.check_in().text_at("remove.0.reason") == "expired" and unit.stored.is_empty()
    expect_refused(set_times(boss, id, Times {}), 409, "ended")

    expect_refused(report(bob, closure, "cd", 50_000, Clock.now() - 30m), 409, "outdated")
    expect report(bob, closure, "cd", 50_000).status() == 201
  })
}

test "a hazard expires by the end that it was last given" with scenarios {
  with_road(() => {
    (boss, now) = (log_in("boss"), Clock.now())
    ids = [0, 1000, 2000].map(
      at_m => report(boss, closure, "ab", at_m, times: Times { ends_at: now + 2h }).text_at("id")
    )
    _ = set_times(boss, ids[0], Times { ends_at: now + 1h })
    _ = set_times(boss, ids[1], Times { ends_at: now + 3h })
    _ = set_times(boss, ids[2], Times {})
    for (elapsed, standing) in [(1h - 1s, 3), (1h + 1s, 2), (3h - 1s, 2), (3h + 1s, 1), (day, 1)] {
      wait(now + elapsed - Clock.now())
      expect ids.filter(id => boss.get("/notices/{id}").text_at("status") == "standing")
        == ids.last_items(standing)
    }
  })
}
