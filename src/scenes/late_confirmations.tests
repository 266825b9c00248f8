// Confirmations that arrive after their notice was retracted.
import tasks
import server/scenarios { wait }
import /src/times { Times }
import ./cab_unit { Unit, removal_of }
import ./networks { plain_road, round_cd, with_long_haul }
import ./requests {
  closure, expect_refused, log_in, parking_full, report, save_roads, set_times, sign_up,
  standing_of, times_in, vote, withdraw,
}

fn have_two_dispute(id: Str, seen_at: Moment) {
  _ = vote(sign_up("bob"), id, "dispute", "cd", 10_000, seen_at)
  expect standing_of(vote(sign_up("cat"), id, "dispute", "cd", 10_000, seen_at)) == "retracted 1:2"
}

// Runs a scene with the id of a closure that ann saw three hours ago, and the time of the disputes
// that retracted it, which is two hours ago.
fn with_retracted_closure(scene: fn(Text, Moment, edit Unit)) {
  with_long_haul((_, unit) => {
    now = Clock.now()
    id = report(unit.driver, closure, "cd", 10_000, now - 3h).text_at("id")
    expect unit.check_in().text_at("add.0.id") == id
    have_two_dispute(id, now - 2h)
    scene(id, now - 2h, edit unit)
  })
}

test "a confirmation from after a retracted notice's disputes is a new report" with scenarios {
  with_retracted_closure((id, _, unit) => {
    dans = vote(sign_up("dan"), id, "confirm", "cd", 10_000, Clock.now() - 1m)
    expect dans.status() == 201 and standing_of(dans) == "standing 1:0"
    eves = vote(sign_up("eve"), id, "confirm", "cd", 10_000)
    expect eves.status() == 200 and eves.text_at("id") == dans.text_at("id")
    expect standing_of(eves) == "standing 2:0"
    expect standing_of(unit.driver.get("/notices/{id}")) == "retracted 1:2"

    told = unit.check_in()
    expect told.json_at("remove") == removal_of(id, "retracted")
    expect told.text_at("add.0.id") == dans.text_at("id")
    expect told.json_at("add.0.warn_at") == `{"road":"bc","at_m":98000}`
    expect told.json_at("add.0.detour.roads") == `["ring"]`
  })
}

test "a late confirmation of a tip makes a new one, which is its own driver's" with scenarios {
  with_long_haul((_, unit) => {
    (ann, dan, now) = (unit.driver, sign_up("dan"), Clock.now())
    id = report(ann, parking_full, "cd", 10_000, now - 3h).text_at("id")
    have_two_dispute(id, now - 2h)
    made = vote(dan, id, "confirm", "cd", 10_000, now - 1m)
    tip = made.text_at("id")
    expect made.status() == 201 and tip != id
    expect unit.warnings() == ["cd at cd 8000: tip"] and unit.ask().text_at("add.0.id") == tip
    expect_refused(withdraw(ann, tip), 403, "forbidden")
    expect withdraw(dan, tip).status() == 200
  })
}

test "no other vote on a retracted notice makes a new one" with scenarios {
  with_retracted_closure((id, disputed_at, _) => {
    dan = sign_up("dan")
    expect_refused(vote(dan, id, "confirm", "cd", 10_000, disputed_at), 409, "ended")
    expect_refused(vote(dan, id, "confirm", "cd", 100_001, disputed_at), 409, "ended")
    expect_refused(vote(dan, id, "dispute", "cd", 10_000), 409, "ended")
    expect_refused(vote(dan, id, "dispute", "cd", 10_000, Clock.now() + 1h), 409, "ended")
    expect_refused(vote(dan, id, "confirm", "cd", 11_001), 409, "not_at_spot")
    expect_refused(vote(dan, id, "confirm", "cd", 10_000, Clock.now() + 1h), 400, "future_time")
    expect dan.get("/roads/cd/notices").int_at("notices.size") == 0
  })
}

test "a confirmation has to follow every dispute, and a report all but one" with scenarios {
  with_long_haul((_, unit) => {
    (bob, cat, dan, now) = (sign_up("bob"), sign_up("cat"), sign_up("dan"), Clock.now())
    id = report(unit.driver, closure, "cd", 10_000, now - 5h).text_at("id")
    _ = vote(bob, id, "dispute", "cd", 10_000, now - 3h)
    expect standing_of(vote(cat, id, "dispute", "cd", 10_000, now - 1h)) == "retracted 1:2"
    expect_refused(vote(dan, id, "confirm", "cd", 10_000, now - 2h), 409, "ended")
    expect_refused(report(dan, closure, "cd", 10_000, now - 3h - 1s), 409, "outdated")
    expect report(dan, closure, "cd", 10_000, now - 3h).status() == 201
  })
}

test "a confirmation of a removed notice is refused, however late" with scenarios {
  with_long_haul((boss, unit) => {
    id = report(unit.driver, closure, "cd", 10_000, Clock.now() - 3h).text_at("id")
    expect boss.delete("/notices/{id}").status() == 204
    wait(1s)
    expect_refused(vote(sign_up("dan"), id, "confirm", "cd", 10_000, Clock.now()), 409, "ended")
  })
}

test "a late confirmation has to be within the notice's times, and its report has none"
    with scenarios {
  with_long_haul((boss, unit) => {
    end = Clock.now() + 1h
    id = report(boss, closure, "cd", 10_000, times: Times { ends_at: end }).text_at("id")
    have_two_dispute(id, Clock.now())
    wait(2h)
    expect_refused(vote(unit.driver, id, "confirm", "cd", 10_000, end), 409, "not_in_force")
    made = vote(unit.driver, id, "confirm", "cd", 11_000, end - 1us)
    expect made.status() == 201 and made.int_at("at_m") == 10_000
    expect times_in(made.body) == Times {}
  })
}

test "a late confirmation is refused if the notice's spot is no longer on its road" with scenarios {
  with_retracted_closure((id, _, unit) => {
    boss = log_in("boss")
    expect save_roads(boss, [plain_road("cd", 9500)]).status() == 204
    expect_refused(vote(unit.driver, id, "confirm", "cd", 9500), 400, "off_road")
    expect boss.delete("/roads/cd").status() == 204
    expect_refused(vote(unit.driver, id, "confirm", "cd", 10_000), 400, "unknown_road")
  })
}

test "a late confirmation that was taken as a report has copies too" with scenarios {
  with_retracted_closure((id, _, _) => {
    (dan, seen_at) = (sign_up("dan"), Clock.now() + 90s)
    expect withdraw(dan, vote(dan, id, "confirm", "cd", 10_000, seen_at).text_at("id")).status()
      == 200
    expect_refused(vote(dan, id, "confirm", "cd", 10_000, seen_at), 409, "outdated")
  })
}

test "a removal outdates a repeated confirmation, but not a copy that's sent as a report"
    with scenarios {
  with_retracted_closure((id, _, unit) => {
    (boss, dan, seen_at) = (log_in("boss"), sign_up("dan"), Clock.now() - 10m)
    dans = vote(dan, id, "confirm", "cd", 10_000, seen_at).text_at("id")

    // With these times, dan's notice doesn't take in the next report.
    _ = set_times(boss, dans, Times { starts_at: Clock.now() + 1h })
    anns = report(unit.driver, closure, "cd", 10_000).text_at("id")
    expect boss.delete("/notices/{anns}").status() == 204

    expect_refused(vote(dan, id, "confirm", "cd", 10_000, seen_at), 409, "outdated")
    again = report(dan, closure, "cd", 10_000, seen_at)
    expect again.status() == 200 and again.text_at("id") == dans
  })
}

test "a confirmation isn't lost in a race with the older disputes" with scenarios {
  with_long_haul((_, unit) => {
    (drivers, now) = ([sign_up("bob"), sign_up("cat"), sign_up("dan")], Clock.now())
    id = report(unit.driver, closure, "cd", 10_000, now - 3h).text_at("id")
    replies = simulate(only: [], () => tasks.map_index(3, i => {
      (verdict, age) = if i < 2 { ("dispute", 2h) } else { ("confirm", 1m) }
      vote(drivers[i], id, verdict, "cd", 10_000, now - age)
    }))

    expect unit.warnings() == [round_cd]
    expect unit.ask().text_at("add.0.id") == replies[2].text_at("id")
  })
}
