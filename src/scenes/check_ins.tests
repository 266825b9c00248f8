// What a unit is told to add and remove, and what gets its memory.
import server/scenarios { anonymous, wait }
import /src/memory { Held }
import /src/times { Times }
import ./cab_unit { Unit, removal_of }
import ./networks { plain_road, round_cd, side_road, with_highway, with_long_haul, with_route }
import ./requests {
  closure, expect_refused, log_in, low_bridge, parking_full, report, save_roads, set_times, sign_up,
  times_in, tomorrow, vote,
}

// Two reports of one bridge come between a tip and a closure.
fn with_bridge_reported_twice(others: [Str], scene: fn(edit Unit)) {
  with_route(["ab", "bc", "cd", "de", "ef"], others, unit => {
    _ = report(unit.driver, parking_full, "ab", 5000)
    _ = report(unit.driver, low_bridge.replace("380", "379"), "bc", 5000)
    _ = report(unit.driver, low_bridge, "bc", 5100)
    _ = report(unit.driver, closure, "ef", 4000)
    scene(edit unit)
  })
}

test "a check-in that makes no sense is refused" with scenarios {
  with_highway(() => {
    driver = sign_up("ann")
    held = Held { id: "n", version: "1" }
    expect_refused(Unit { driver: anonymous() }.ask(), 401, "bad_key")
    expect_refused(Unit { driver, roads: [] }.ask(), 400, "bad_request")
    expect_refused(Unit { driver, height_cm: 0 }.ask(), 400, "bad_request")
    expect_refused(Unit { driver, roads: ["ab", "zz"] }.ask(), 400, "unknown_road")
    expect_refused(Unit { driver, roads: ["ab", "cd"] }.ask(), 400, "broken_route")
    expect_refused(Unit { driver, roads: ["ab", "ab"] }.ask(), 400, "looping_route")
    expect_refused(Unit { driver, stored: [held, held] }.ask(), 400, "repeated_notice")
  })
}

test "a unit is sent only what has changed" with scenarios {
  with_highway(() => {
    var unit = Unit { driver: sign_up("ann") }
    id = report(unit.driver, closure, "cd", 3000).text_at("id")
    _ = unit.check_in()
    unit.driven_m = 500
    same = unit.check_in()
    expect same.int_at("add.size") == 0 and same.int_at("remove.size") == 0

    _ = report(unit.driver, closure, "lane", 0)
    changed = unit.check_in()
    expect changed.text_at("remove.0.reason") == "changed" and changed.text_at("add.0.id") == id
    expect changed.text_at("add.0.advice") == "no_detour_known"

    unit.roads = ["ab"]
    expect unit.check_in().text_at("remove.0.reason") == "not_needed"
  })
}

test "a road's limit is sent like a notice while it stops the truck" with scenarios {
  with_long_haul((boss, unit) => {
    weak = `{"id":"cd","from":"c","to":"d","length_m":100000,"limit_kg":35999}`
    _ = save_roads(boss, [weak])
    expect unit.warnings() == [round_cd]
    warned = unit.check_in()
    expect warned.text_at("add.0.id") == "limit:cd"
    expect warned.json_at("add.0.detour.roads") == `["ring"]`
    expect_refused(vote(unit.driver, "limit:cd", "dispute", "cd", 10_000), 404, "not_found")

    _ = save_roads(boss, [weak.replace("35999", "36000")])
    told = unit.check_in()
    expect told.json_at("remove") == removal_of("limit:cd", "not_needed")
    expect told.int_at("add.size") == 0
  })
}

test "a unit's entry shows its notice's times, and is sent again when they change" with scenarios {
  with_long_haul((boss, unit) => {
    id = report(unit.driver, closure, "cd", 50_000).text_at("id")
    untimed = unit.check_in().json_at("add.0")
    expect times_in(untimed) == Times {}

    for times in [
      Times { starts_at: tomorrow(9h) },
      Times { starts_at: tomorrow(9h), ends_at: tomorrow(10h) },
    ] {
      _ = set_times(boss, id, times)
      changed = unit.check_in()
      expect changed.text_at("remove.0.reason") == "changed"
      expect changed.text_at("add.0.id") == id and times_in(changed.json_at("add.0")) == times
    }

    _ = set_times(boss, id, Times {})
    expect unit.check_in().json_at("add.0") == untimed
  })
}

test "a hazard takes a tip's memory, and gives it back once it's disproved" with scenarios {
  with_highway(() => {
    (ann, bo, cy) = (sign_up("ann"), sign_up("bo"), sign_up("cy"))
    var unit = Unit { driver: ann, capacity: 1 }
    tip = report(ann, parking_full, "ab", 3000).text_at("id")
    expect unit.check_in().text_at("add.0.advice") == "tip"

    far = report(ann, closure, "cd", 0).text_at("id")
    near = report(ann, closure, "ab", 4000).text_at("id")
    full = unit.check_in()
    expect full.text_at("remove.0.reason") == "no_room" and full.text_at("add.0.id") == near
    expect full.json_at("left_out") == `{"hazards":1,"tips":1}`

    for driver in [bo, cy] { _ = vote(driver, near, "dispute", "ab", 4000) }
    disproved = unit.check_in()
    expect disproved.text_at("remove.0.reason") == "retracted"
    expect disproved.text_at("add.0.id") == far

    _ = log_in("boss").delete("/notices/{far}")
    cleared = unit.check_in()
    expect cleared.text_at("remove.0.reason") == "removed" and cleared.text_at("add.0.id") == tip

    wait(13h)
    expect unit.check_in().text_at("remove.0.reason") == "expired" and unit.stored.is_empty()
  })
}

test "a second hazard that one detour avoids doesn't take the next one's slot" with scenarios {
  with_bridge_reported_twice([side_road("bc", 30), side_road("ef", 25)], unit => {
    expect unit.load_with_room_for(1) == "bc 5000; 2 and 1 out"
    expect unit.load_with_room_for(2) == "bc 5000, ef 4000; 1 and 1 out"
    expect unit.load_with_room_for(3) == "bc 5000, ef 4000, bc 5100; 0 and 1 out"
  })
}

test "a second hazard on a road is a spare even if there's no detour" with scenarios {
  with_bridge_reported_twice([side_road("ef", 25)], unit => {
    unit.capacity = 2
    expect unit.load_with_room_for(2) == "bc 5000, ef 4000; 1 and 1 out"
    expect unit.warnings() == ["bc at ab 8000: no_detour_known", "ef at de 8000: take_detour e"]
  })
}

test "a hazard that an earlier detour skips is a spare, though it has its own" with scenarios {
  others = [side_road("bf", 50), side_road("bc", 60), side_road("de", 12), side_road("gh", 12)]
  with_route(["ab", "bc", "cd", "de", "ef", "fg", "gh"], others, unit => {
    for road in ["bc", "de", "gh"] { _ = report(unit.driver, closure, road, 5000) }
    expect unit.ask().text_at("add.0.detour.rejoin") == "f"
    expect unit.warnings().has("de at cd 8000: take_detour d")
    expect unit.load_with_room_for(2) == "bc 5000, gh 5000; 1 and 0 out"
    expect unit.load_with_room_for(3) == "bc 5000, gh 5000, de 5000; 0 and 0 out"
  })
}

test "a hazard with times makes no other a spare, but can be one" with scenarios {
  with_long_haul((boss, unit) => {
    _ = save_roads(boss, [plain_road("de", 100_000)])
    unit.roads.push("de")
    id = report(boss, closure, "cd", 10_000, times: Times { starts_at: tomorrow(12h) })
      .text_at("id")
    bridge = report(boss, low_bridge, "cd", 20_000).text_at("id")
    _ = report(boss, closure, "de", 50_000)
    expect unit.load_with_room_for(2) == "cd 10000, cd 20000; 1 and 0 out"

    _ = set_times(boss, id, Times {})
    expect unit.load_with_room_for(2) == "cd 10000, de 50000; 1 and 0 out"

    _ = set_times(boss, bridge, Times { starts_at: tomorrow(12h) })
    expect unit.load_with_room_for(2) == "cd 10000, de 50000; 1 and 0 out"
  })
}
