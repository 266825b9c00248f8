// Hazards that start and end.
import tasks
import server/scenarios { wait }
import /src/times { Times }
import ./networks { with_long_haul, with_road }
import ./requests {
  closure, expect_refused, log_in, parking_full, report, set_times, sighting, sign_up, standing_of,
  times_in, tomorrow, vote,
}

test "a moderator's notice shows whichever times it has" with scenarios {
  with_long_haul((boss, unit) => {
    times = Times {
      starts_at: each(none, some(tomorrow(9h))),
      ends_at: each(none, some(tomorrow(10h))),
    }

    made = report(boss, closure, "cd", 50_000, times: times)
    expect made.status() == 201 and times_in(made.body) == times
    expect times_in(unit.driver.get("/notices/{made.text_at("id")}").body) == times
    expect times_in(unit.driver.get("/roads/cd/notices").json_at("notices.0")) == times
  })
}

test "a driver can't report times, and a moderator's have to make sense" with scenarios {
  with_long_haul((boss, unit) => {
    (now, nine) = (Clock.now(), tomorrow(9h))
    for times in [Times { ends_at: nine }, Times { starts_at: nine }] {
      expect_refused(report(unit.driver, closure, "cd", 50_000, times: times), 403, "forbidden")
      expect_refused(report(boss, parking_full, "cd", 50_000, times: times), 400, "bad_times")
    }

    // The service's now is in whole milliseconds.
    for times in [
      Times { starts_at: now - 1h, ends_at: Clock.now().round_down(1ms) },
      Times { starts_at: nine, ends_at: nine },
      Times { ends_at: now - 1m },
    ] {
      expect_refused(report(boss, closure, "cd", 50_000, times: times), 400, "bad_times")
    }

    expect boss.get("/roads/cd/notices").int_at("notices.size") == 0
  })
}

test "a time that no reply could show is refused" with scenarios {
  (field, status) = each(
    (`"starts_at":"0000-01-01T00:00:00+00:01"`, 400),
    (`"starts_at":"0000-01-01T00:00:00Z"`, 201),
    (`"ends_at":"9999-12-31T23:59:59.999999Z"`, 201),
    (`"ends_at":"9999-12-31T23:59:00-00:01"`, 400),
  )

  with_road(() => {
    body = "\{{sighting("ab", 0, none)},\"hazard\":{closure},{field}}"
    expect log_in("boss").post("/notices", body).status() == status
  })
}

test "each night's closure has its own notice" with scenarios {
  with_long_haul((boss, unit) => {
    expect report(unit.driver, closure, "cd", 50_000).status() == 201
    night = Times { starts_at: tomorrow(22h), ends_at: tomorrow(29h) }
    first = report(boss, closure, "cd", 50_000, times: night)
    expect first.status() == 201
    expect report(boss, closure, "cd", 50_200, times: night).text_at("id") == first.text_at("id")
    expect report(boss, closure, "cd", 50_201, times: night).status() == 201

    next_night = Times { starts_at: tomorrow(46h), ends_at: tomorrow(53h) }
    for times in [next_night, Times { ..night, starts_at: none }] {
      expect report(boss, closure, "cd", 50_000, times: times).status() == 201
    }
  })
}

test "a moderator replaces or clears a hazard's times, and its votes stay" with scenarios {
  with_road(() => {
    boss = log_in("boss")
    id = report(sign_up("ann"), closure, "ab", 4000).text_at("id")
    _ = vote(sign_up("bob"), id, "dispute", "ab", 4000)
    both = Times { starts_at: tomorrow(9h), ends_at: tomorrow(10h) }
    for times in [
      both,
      Times { ends_at: tomorrow(8h) },
      Times { starts_at: tomorrow(9h) },
      Times {},
    ] {
      changed = set_times(boss, id, times)
      expect changed.status() == 200 and times_in(changed.body) == times
      expect standing_of(changed) == "standing 1:1"
      expect boss.get("/notices/{id}").body == changed.body
    }
  })
}

test "times that are refused change nothing" with scenarios {
  with_long_haul((boss, unit) => {
    (ann, nine) = (unit.driver, tomorrow(9h))
    own = report(ann, closure, "cd", 50_000).text_at("id")
    tip = report(ann, parking_full, "cd", 50_000).text_at("id")
    removed = report(ann, closure, "cd", 0).text_at("id")
    expect boss.delete("/notices/{removed}").status() == 204
    before = [own, tip, removed].map(id => boss.get("/notices/{id}").body)

    expect_refused(set_times(ann, own, Times { ends_at: nine }), 403, "forbidden")
    expect_refused(set_times(ann, own, Times {}), 403, "forbidden")
    expect_refused(set_times(boss, tip, Times { ends_at: nine }), 400, "bad_times")
    expect_refused(set_times(boss, own, Times { starts_at: nine, ends_at: nine }), 400, "bad_times")
    expect_refused(set_times(boss, own, Times { ends_at: Clock.now() - 1m }), 400, "bad_times")
    expect_refused(set_times(boss, removed, Times { ends_at: nine }), 409, "ended")
    expect_refused(set_times(boss, "nothing", Times {}), 404, "not_found")

    // A misspelled time mustn't be taken for `{}`.
    expect_refused(
      boss.put("/notices/{own}/times", "\{\"end_at\":\"{nine}\"}"),
      400,
      "unknown_name",
    )
    expect set_times(boss, tip, Times {}).status() == 200
    expect [own, tip, removed].map(id => boss.get("/notices/{id}").body) == before
  })
}

test "a sighting only bears on a notice that was in force then" with scenarios {
  with_long_haul((boss, unit) => {
    (ann, bob, cyd, now) = (unit.driver, sign_up("bob"), sign_up("cyd"), Clock.now())
    times = Times { starts_at: now - 1h, ends_at: now + 1h }
    id = report(boss, closure, "cd", 50_000, now - 3h, times: times).text_at("id")
    expect_refused(vote(bob, id, "dispute", "cd", 50_000, now - 2h), 409, "not_in_force")

    during = report(ann, closure, "cd", 50_000)
    expect during.status() == 200 and during.text_at("id") == id
    expect standing_of(during) == "standing 2:0" and times_in(during.body) == times

    before = report(cyd, closure, "cd", 50_000, now - 2h)
    expect before.status() == 201 and times_in(before.body) == Times {}

    again = report(boss, closure, "cd", 50_000, times: times)
    expect again.status() == 200 and again.text_at("id") == id
    expect report(boss, closure, "cd", 50_000, times: Times { ..times, ends_at: now + 1h + 1s })
        .status()
      == 201
  })
}

test "a vote counts from the moment that a notice starts" with scenarios {
  (verdict, counted) = each(("confirm", "standing 2:0"), ("dispute", "standing 1:1"))
  with_road(() => {
    (bob, start) = (sign_up("bob"), Clock.now() + 1h)
    id = report(log_in("boss"), closure, "ab", 4000, times: Times { starts_at: start })
      .text_at("id")
    expect_refused(vote(bob, id, verdict, "ab", 4000), 409, "not_in_force")
    wait(2h)
    expect_refused(vote(bob, id, verdict, "ab", 4000, start - 1us), 409, "not_in_force")
    expect standing_of(bob.get("/notices/{id}")) == "standing 1:0"
    expect standing_of(vote(bob, id, verdict, "ab", 4000, start)) == counted
  })
}

test "a vote that races a change of times loses neither" with scenarios {
  with_road(() => {
    (boss, bob, times) = (log_in("boss"), sign_up("bob"), Times { ends_at: Clock.now() + 1h })
    id = report(sign_up("ann"), closure, "ab", 4000).text_at("id")
    replies = simulate(only: [], () => tasks.map_index(2, i => {
      if i == 0 { set_times(boss, id, times) } else { vote(bob, id, "confirm", "ab", 4000) }
    }))

    expect replies.all(reply => reply.status() == 200)
    shown = bob.get("/notices/{id}")
    expect standing_of(shown) == "standing 2:0" and times_in(shown.body) == times
  })
}
