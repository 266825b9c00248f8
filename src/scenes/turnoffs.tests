// Which turnoff a detour leaves from.
import server/scenarios
import ./cab_unit { Unit }
import ./networks { one_way, plain_road, side_road, with_highway, with_long_haul, with_route }
import ./requests { closure, log_in, parking_full, report, save_roads, sign_up }

// The route is a-b-c-d-e, and de is closed. Another carriageway leads back from d to b, where a
// ring road leaves for e.
fn with_divided_highway(scene: fn(edit Unit)) {
  route: List<Text> = ["ab", "bc", "cd", "de"]
  others = [("dx", 500), ("xy", 200_000), ("yb", 500), ("be", 320_000)]
  roads = route.map(id => one_way(plain_road(id, 100_000)))
    + others.map(((id, length_m)) => one_way(plain_road(id, length_m)))

  with_route(route, roads.map(road => road[..]), unit => {
    expect report(unit.driver, closure, "de", 10_000).status() == 201
    scene(edit unit)
  })
}

const back_from_d =
  `{"turnoff":"d","roads":["dx","xy","yb","be"],"unlisted_roads":0,"rejoin":"e","length_m":521000}`

test "each truck is warned before the last detour that it can use" with scenarios {
  with_highway(() => {
    driver = sign_up("ann")
    _ = report(driver, closure, "cd", 3000)

    low = Unit { driver }.ask()
    expect low.json_at("add.0.spot") == `{"road":"cd","at_m":3000}`
    expect low.json_at("add.0.warn_at") == `{"road":"ab","at_m":8000}`
    expect low.text_at("add.0.advice") == "take_detour"
    expect low.json_at("add.0.detour")
      == `{"turnoff":"b","roads":["lane"],"unlisted_roads":0,"rejoin":"d","length_m":25000}`

    tall = Unit { driver, height_cm: 410 }.ask()
    expect tall.text_at("add.0.detour.turnoff") == "a"
    expect tall.json_at("add.0.warn_at") == `{"road":"ab","at_m":0}`

    too_late = Unit { driver, height_cm: 410, driven_m: 100 }.ask()
    expect too_late.text_at("add.0.advice") == "no_detour_known"
    expect not too_late.contains("turnoff")
  })
}

test "a truck isn't sent past its turnoff and back, unless it has passed it" with scenarios {
  with_divided_highway(unit => {
    expect unit.warnings() == ["de at ab 98000: take_detour b"]
    expect unit.ask().json_at("add.0.detour")
      == `{"turnoff":"b","roads":["be"],"unlisted_roads":0,"rejoin":"e","length_m":320000}`

    past_b = Unit { ..unit, from: "b", roads: ["bc", "cd", "de"], driven_m: 1 }
    expect past_b.warnings() == ["de at cd 98000: take_detour d"]
    expect past_b.ask().json_at("add.0.detour") == back_from_d
  })
}

test "a turnoff doesn't move back to the end of a blocked road" with scenarios {
  with_divided_highway(unit => {
    _ = save_roads(log_in("boss"), [one_way(side_road("ab", 120))])
    _ = report(unit.driver, closure, "ab", 10_000)
    expect unit.warnings() == ["ab at ab 0: take_detour a", "de at cd 98000: take_detour d"]
    expect unit.ask().json_at("add.1.detour") == back_from_d
  })
}

test "a turnoff moves back to the junction that its detour passes last" with scenarios {
  with_long_haul((boss, unit) => {
    _ = save_roads(boss, [plain_road("ca", 110_000), plain_road("bd", 39_000)])
    _ = report(unit.driver, closure, "cd", 10_000)
    expect unit.warnings() == ["cd at ab 98000: take_detour b"]
    expect unit.ask().json_at("add.0.detour")
      == `{"turnoff":"b","roads":["bd"],"unlisted_roads":0,"rejoin":"d","length_m":39000}`
  })
}

test "later warnings' places follow from a turnoff that has moved back" with scenarios {
  with_divided_highway(unit => {
    _ = save_roads(log_in("boss"), [one_way(plain_road("ef", 100_000))])
    unit.roads.push("ef")
    _ = report(unit.driver, closure, "ef", 10_000)
    _ = report(unit.driver, parking_full, "cd", 10_000)
    expect unit.warnings()
      == ["de at ab 98000: take_detour b", "ef at ab 98000: no_detour_known", "cd at cd 8000: tip"]
    expect unit.ask().json_at("add.0.detour.roads") == `["be"]`
  })
}

test "the next signal follows from a turnoff that has moved back" with scenarios {
  with_divided_highway(unit => {
    _ = save_roads(log_in("boss"), [one_way(plain_road("bc", 100_000, has_signal: true))])
    expect unit.ask().json_at("next_signal") == `{"road":"de","at_m":100000}`
    expect unit.warnings() == ["de at ab 98000: take_detour b"]
  })
}
