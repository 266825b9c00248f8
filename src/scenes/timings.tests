// Check-ins that say when the truck will drive, and the hazards that they ignore.
import server/scenarios { TestClient, wait }
import /src/schedule { Timing }
import /src/times { Times }
import ./cab_unit { Unit, day_shift }
import ./networks { round_cd, with_long_haul }
import ./requests {
  closure, expect_refused, low_bridge, report, save_roads, set_times, times_in, tomorrow,
}

fn with_day_shift(scene: fn(TestClient, edit Unit)) {
  with_long_haul((boss, unit) => {
    unit.timing = day_shift()
    scene(boss, edit unit)
  })
}

const nothing_sent = "; 0 and 0 out"

test "a hazard that ends before the truck could get there is ignored" with scenarios {
  with_day_shift((boss, unit) => {
    id = report(boss, closure, "cd", 50_000, times: Times { ends_at: tomorrow(10h) }).text_at("id")
    expect unit.load_with_room_for(20) == nothing_sent
      and unit.load_with_room_for(0) == nothing_sent
    expect Unit { ..unit, driven_m: 1 }.warnings() == [round_cd]
    expect Unit { ..unit, timing: none }.warnings() == [round_cd]

    _ = set_times(boss, id, Times { ends_at: tomorrow(10h + 1s) })
    expect unit.warnings() == [round_cd]
    expect times_in(unit.ask().json_at("add.0")) == Times { ends_at: tomorrow(10h + 1s) }
    expect unit.ask().json_at("add.0.detour.roads") == `["ring"]`
  })
}

test "a hazard that starts after the truck has arrived is ignored" with scenarios {
  with_day_shift((boss, unit) => {
    id = report(boss, closure, "cd", 50_000, times: Times { starts_at: tomorrow(18h) })
      .text_at("id")
    first = unit.check_in()
    expect first.text_at("add.0.id") == id

    _ = set_times(boss, id, Times { starts_at: tomorrow(17h) })
    sooner = unit.check_in()
    expect sooner.text_at("remove.0.reason") == "changed" and sooner.text_at("add.0.id") == id
    expect sooner.text_at("add.0.version") != first.text_at("add.0.version")

    _ = set_times(boss, id, Times { starts_at: tomorrow(18h + 1s) })
    expect unit.check_in().text_at("remove.0.reason") == "not_needed" and unit.stored.is_empty()
  })
}

test "the earliest time goes by any road, even one that the truck can't use" with scenarios {
  with_day_shift((boss, unit) => {
    _ = save_roads(boss, [
      `{"id":"ca","from":"c","to":"a","length_m":50000,"one_way":true,"clearance_cm":300}`,
    ])
    id = report(boss, closure, "cd", 50_000, times: Times { ends_at: tomorrow(8h + 30m + 1s) })
      .text_at("id")
    expect unit.warnings() == [round_cd]
    _ = set_times(boss, id, Times { ends_at: tomorrow(8h + 30m) })
    expect unit.load_with_room_for(20) == nothing_sent
  })
}

test "a detour may use a road whose hazards are all ignored" with scenarios {
  with_day_shift((boss, unit) => {
    anns = report(unit.driver, closure, "cd", 50_000).text_at("id")
    id = report(boss, closure, "ring", 50_000, times: Times { ends_at: tomorrow(10h) })
      .text_at("id")
    expect unit.warnings() == [round_cd] and unit.ask().text_at("add.0.id") == anns
    expect unit.ask().json_at("add.0.detour.roads") == `["ring"]`

    _ = set_times(boss, id, Times { ends_at: tomorrow(10h + 30m) })
    expect unit.warnings() == ["cd at bc 98000: no_detour_known"]

    // Off the route only one notice is kept for a road, and it mustn't be the ignored one.
    _ = set_times(boss, id, Times { ends_at: tomorrow(10h) })
    _ = report(unit.driver, low_bridge, "ring", 0)
    expect unit.warnings() == ["cd at bc 98000: no_detour_known"]
  })
}

test "an earliest time isn't rounded, and on the truck's own road it's when it leaves"
    with scenarios {
  // At 7 km/h, the last meter to b takes 514,285.7 µs.
  (road, last_ignored) = each(("ab", 0us), ("bc", 514_285us))
  with_long_haul((boss, unit) => {
    unit.driven_m = 99_999
    unit.timing = Timing { ..day_shift(), top_speed_kmh: 7 }
    id = report(boss, closure, road, 100_000, times: Times { ends_at: tomorrow(8h) + last_ignored })
      .text_at("id")
    expect unit.warnings().is_empty()
    _ = set_times(boss, id, Times { ends_at: tomorrow(8h) + last_ignored + 1us })
    expect unit.warnings().size == 1
  })
}

test "a truck leaves now unless it says otherwise" with scenarios {
  with_long_haul((boss, unit) => {
    unit.timing = Timing { top_speed_kmh: 100, arrives_by: tomorrow(18h) }
    _ = report(boss, closure, "cd", 50_000, times: Times { ends_at: Clock.now() + 2h + 1m })
    expect unit.warnings() == [round_cd]
    wait(1m)
    expect unit.warnings().is_empty()
    unit.timing = Timing { ..day_shift(), leaves_at: Clock.now() - 1m - 1s }
    expect unit.warnings() == [round_cd]
  })
}

test "a timing that makes no sense is refused" with scenarios {
  with_long_haul((_, unit) => {
    now = Clock.now()
    bad: List<(Moment?, Moment)> = [(tomorrow(8h), tomorrow(8h)), (now - 1h, now), (none, now)]
    for (leaves_at, arrives_by) in bad {
      unit.timing = Timing { leaves_at, top_speed_kmh: 100, arrives_by }
      expect_refused(unit.ask(), 400, "bad_times")
    }

    for (speed, status) in [("0", 400), ("1", 200), ("99.5", 400), ("200", 200), ("201", 400)] {
      body = `{"route":{"from":"a","roads":["ab"]},"truck":{"height_cm":410,"weight_kg":36000},`
        + `"capacity":20,"stored":[],"timing":{"arrives_by":"9999-01-01T00:00:00Z","top_speed_kmh":`
      expect unit.driver.post("/check-in", body + speed + "}}").status() == status
    }
  })
}
