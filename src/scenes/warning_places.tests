// Where a warning is shown when a detour skips its usual place.
import server/scenarios
import ./cab_unit { Unit }
import ./networks { plain_road, with_route }
import ./requests { closure, low_bridge, parking_full, report }

const ring = `{"id":"ring","from":"b","to":"c","length_m":15000}`
const bypass = `{"id":"bypass","from":"d","to":"e","length_m":14000}`

const round_bc = "bc at ab 8000: take_detour b"

fn with_bc_closed(route: List<Text>, others: [Str], scene: fn(edit Unit)) {
  with_route(route, others, unit => {
    expect report(unit.driver, closure, "bc", 3000).status() == 201
    scene(edit unit)
  })
}

test "a warning on a skipped road moves to before the turnoff, or to the truck" with scenarios {
  with_bc_closed(["ab", "bc", "cd"], [ring], unit => {
    _ = report(unit.driver, low_bridge, "cd", 5000)
    expect unit.warnings() == [round_bc, "cd at ab 8000: no_detour_known"]

    unit.driven_m = 9000
    expect unit.warnings() == ["bc at ab 9000: take_detour b", "cd at ab 9000: no_detour_known"]
  })
}

test "tips move off a skipped road too, as do warnings with their own detour" with scenarios {
  with_bc_closed(["ab", "bc", "cd", "de"], [ring, bypass, plain_road("cd", 500)], unit => {
    _ = report(unit.driver, parking_full, "cd", 300)
    _ = report(unit.driver, low_bridge, "de", 5000)
    expect unit.warnings() == [round_bc, "de at ab 8000: take_detour d", "cd at ab 8000: tip"]
    expect unit.ask().json_at("add.1.detour.roads") == `["bypass"]`
  })
}

test "a warning stays on the junction where a detour rejoins, but not before it" with scenarios {
  (length_m, place) = each((2000, "cd 0"), (1999, "ab 8000"))
  with_bc_closed(["ab", "bc", "cd", "de"], [ring, bypass, plain_road("cd", length_m)], unit => {
    _ = report(unit.driver, low_bridge, "de", 5000)
    expect unit.warnings() == [round_bc, "de at {place}: take_detour d"]
  })
}

test "a tip that's on the skipped road itself keeps its place" with scenarios {
  with_bc_closed(["ab", "bc", "cd"], [ring], unit => {
    _ = report(unit.driver, low_bridge, "cd", 5000)
    _ = report(unit.driver, parking_full, "bc", 9000)
    expect unit.warnings() == [round_bc, "cd at ab 8000: no_detour_known", "bc at bc 7000: tip"]
  })
}

test "a warning stays on a closed road that has no detour" with scenarios {
  with_bc_closed(["ab", "bc", "cd"], [], unit => {
    _ = report(unit.driver, low_bridge, "cd", 5000)
    expect unit.warnings() == ["bc at ab 8000: no_detour_known", "cd at bc 8000: no_detour_known"]
  })
}

test "a warning moves again if its new place is skipped too" with scenarios {
  with_bc_closed(["ab", "bc", "cd", "de", "ef"], [ring, bypass, plain_road("cd", 500)], unit => {
    _ = report(unit.driver, closure, "de", 3000)
    _ = report(unit.driver, low_bridge, "ef", 5000)
    expect unit.warnings()
      == [round_bc, "de at ab 8000: take_detour d", "ef at ab 8000: no_detour_known"]
  })
}

test "a warning that moves to before the next signal is needed now" with scenarios {
  with_bc_closed(["za", "ab", "bc", "cd"], [ring, plain_road("ab", has_signal: true)], unit => {
    _ = report(unit.driver, low_bridge, "cd", 5000)
    expect unit.ask().json_at("next_signal") == `{"road":"bc","at_m":0}`
    expect unit.warnings() == [round_bc, "cd at ab 8000: no_detour_known"]
  })
}
