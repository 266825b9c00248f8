// These tests run the real server on a simulated network, disk and clock. So do those in scenes/,
// which has a file for each group of rules.
import server/access_test { Customer }
import server/request_search
import server/scenarios { Reply, TestClient, anonymous, wait }
import server/two_worlds
import ./memory { Held }
import ./schedule { Timing }
import ./times { Times }
import ./scenes/cab_unit { Unit, day_shift }
import ./scenes/networks {
  one_way, plain_road, round_cd, side_road, with_highway, with_long_haul, with_route,
}
import ./scenes/requests {
  closure, expect_refused, log_in, low_bridge, parking_full, report, save_roads, set_times, sign_up,
  times_in, tomorrow, vote, withdraw,
}

pub fn with_server(scene: fn()) {
  scenarios.run(main, settings: ["ADMIN_NAME=boss", "ADMIN_PASSWORD=boss password"], scene)
}

test "each truck is warned before the last detour that it can use" with scenarios {
  with_highway(() => {
    driver = sign_up("ann")
    _ = report(driver, closure, "cd", 3000)

    low = Unit { driver }.ask()
    expect low.json_at("add.0.spot") == `{"road":"cd","at_m":3000}`
    expect low.json_at("add.0.warn_at") == `{"road":"ab","at_m":8000}`
    expect low.text_at("add.0.advice") == "take_detour"
    expect low.json_at("add.0.detour")
      == `{"turnoff":"b","roads":["lane"],"unlisted_roads":0,"rejoin":"d","length_m":25000}`

    tall = Unit { driver, height_cm: 410 }.ask()
    expect tall.text_at("add.0.detour.turnoff") == "a"
    expect tall.json_at("add.0.warn_at") == `{"road":"ab","at_m":0}`

    too_late = Unit { driver, height_cm: 410, driven_m: 100 }.ask()
    expect too_late.text_at("add.0.advice") == "no_detour_known"
    expect not too_late.contains("turnoff")
  })
}

test "a unit is sent only what has changed" with scenarios {
  with_highway(() => {
    var unit = Unit { driver: sign_up("ann") }
    id = report(unit.driver, closure, "cd", 3000).text_at("id")
    _ = unit.check_in()
    unit.driven_m = 500
    same = unit.check_in()
    expect same.int_at("add.size") == 0 and same.int_at("remove.size") == 0

    _ = report(unit.driver, closure, "lane", 0)
    changed = unit.check_in()
    expect changed.text_at("remove.0.reason") == "changed" and changed.text_at("add.0.id") == id
    expect changed.text_at("add.0.advice") == "no_detour_known"

    unit.roads = ["ab"]
    expect unit.check_in().text_at("remove.0.reason") == "not_needed"
  })
}

test "a hazard takes a tip's memory, and gives it back once it's disproved" with scenarios {
  with_highway(() => {
    (ann, bo, cy) = (sign_up("ann"), sign_up("bo"), sign_up("cy"))
    var unit = Unit { driver: ann, capacity: 1 }
    tip = report(ann, parking_full, "ab", 3000).text_at("id")
    expect unit.check_in().text_at("add.0.advice") == "tip"

    far = report(ann, closure, "cd", 0).text_at("id")
    near = report(ann, closure, "ab", 4000).text_at("id")
    full = unit.check_in()
    expect full.text_at("remove.0.reason") == "no_room" and full.text_at("add.0.id") == near
    expect full.json_at("left_out") == `{"hazards":1,"tips":1}`

    for driver in [bo, cy] { _ = vote(driver, near, "dispute", "ab", 4000) }
    disproved = unit.check_in()
    expect disproved.text_at("remove.0.reason") == "retracted"
    expect disproved.text_at("add.0.id") == far

    _ = log_in("boss").delete("/notices/{far}")
    cleared = unit.check_in()
    expect cleared.text_at("remove.0.reason") == "removed" and cleared.text_at("add.0.id") == tip

    wait(13h)
    expect unit.check_in().text_at("remove.0.reason") == "expired" and unit.stored.is_empty()
  })
}

const ring = `{"id":"ring","from":"b","to":"c","length_m":15000}`
const bypass = `{"id":"bypass","from":"d","to":"e","length_m":14000}`

fn with_bc_closed(route: List<Text>, others: [Str], scene: fn(edit Unit)) {
  with_route(route, others, unit => {
    expect report(unit.driver, closure, "bc", 3000).status() == 201
    scene(edit unit)
  })
}

const round_bc = "bc at ab 8000: take_detour b"

test "a warning on a skipped road moves to before the turnoff, or to the truck" with scenarios {
  with_bc_closed(["ab", "bc", "cd"], [ring], unit => {
    _ = report(unit.driver, low_bridge, "cd", 5000)
    expect unit.warnings() == [round_bc, "cd at ab 8000: no_detour_known"]

    unit.driven_m = 9000
    expect unit.warnings() == ["bc at ab 9000: take_detour b", "cd at ab 9000: no_detour_known"]
  })
}

test "tips move off a skipped road too, as do warnings with their own detour" with scenarios {
  with_bc_closed(["ab", "bc", "cd", "de"], [ring, bypass, plain_road("cd", 500)], unit => {
    _ = report(unit.driver, parking_full, "cd", 300)
    _ = report(unit.driver, low_bridge, "de", 5000)
    expect unit.warnings() == [round_bc, "de at ab 8000: take_detour d", "cd at ab 8000: tip"]
    expect unit.ask().json_at("add.1.detour.roads") == `["bypass"]`
  })
}

test "a warning stays on the junction where a detour rejoins, but not before it" with scenarios {
  (length_m, place) = each((2000, "cd 0"), (1999, "ab 8000"))
  with_bc_closed(["ab", "bc", "cd", "de"], [ring, bypass, plain_road("cd", length_m)], unit => {
    _ = report(unit.driver, low_bridge, "de", 5000)
    expect unit.warnings() == [round_bc, "de at {place}: take_detour d"]
  })
}

test "a tip that's on the skipped road itself keeps its place" with scenarios {
  with_bc_closed(["ab", "bc", "cd"], [ring], unit => {
    _ = report(unit.driver, low_bridge, "cd", 5000)
    _ = report(unit.driver, parking_full, "bc", 9000)
    expect unit.warnings() == [round_bc, "cd at ab 8000: no_detour_known", "bc at bc 7000: tip"]
  })
}

test "a warning stays on a closed road that has no detour" with scenarios {
  with_bc_closed(["ab", "bc", "cd"], [], unit => {
    _ = report(unit.driver, low_bridge, "cd", 5000)
    expect unit.warnings() == ["bc at ab 8000: no_detour_known", "cd at bc 8000: no_detour_known"]
  })
}

test "a warning moves again if its new place is skipped too" with scenarios {
  with_bc_closed(["ab", "bc", "cd", "de", "ef"], [ring, bypass, plain_road("cd", 500)], unit => {
    _ = report(unit.driver, closure, "de", 3000)
    _ = report(unit.driver, low_bridge, "ef", 5000)
    expect unit.warnings()
      == [round_bc, "de at ab 8000: take_detour d", "ef at ab 8000: no_detour_known"]
  })
}

test "a warning that moves to before the next signal is needed now" with scenarios {
  with_bc_closed(["za", "ab", "bc", "cd"], [ring, plain_road("ab", has_signal: true)], unit => {
    _ = report(unit.driver, low_bridge, "cd", 5000)
    expect unit.ask().json_at("next_signal") == `{"road":"bc","at_m":0}`
    expect unit.warnings() == [round_bc, "cd at ab 8000: no_detour_known"]
  })
}

// Two reports of one bridge come between a tip and a closure.
fn with_bridge_reported_twice(others: [Str], scene: fn(edit Unit)) {
  with_route(["ab", "bc", "cd", "de", "ef"], others, unit => {
    _ = report(unit.driver, parking_full, "ab", 5000)
    _ = report(unit.driver, low_bridge.replace("380", "379"), "bc", 5000)
    _ = report(unit.driver, low_bridge, "bc", 5100)
    _ = report(unit.driver, closure, "ef", 4000)
    scene(edit unit)
  })
}

test "a second hazard that one detour avoids doesn't take the next one's slot" with scenarios {
  with_bridge_reported_twice([side_road("bc", 30), side_road("ef", 25)], unit => {
    expect unit.load_with_room_for(1) == "bc 5000; 2 and 1 out"
    expect unit.load_with_room_for(2) == "bc 5000, ef 4000; 1 and 1 out"
    expect unit.load_with_room_for(3) == "bc 5000, ef 4000, bc 5100; 0 and 1 out"
  })
}

test "a second hazard on a road is a spare even if there's no detour" with scenarios {
  with_bridge_reported_twice([side_road("ef", 25)], unit => {
    unit.capacity = 2
    expect unit.load_with_room_for(2) == "bc 5000, ef 4000; 1 and 1 out"
    expect unit.warnings() == ["bc at ab 8000: no_detour_known", "ef at de 8000: take_detour e"]
  })
}

test "a hazard that an earlier detour skips is a spare, though it has its own" with scenarios {
  others = [side_road("bf", 50), side_road("bc", 60), side_road("de", 12), side_road("gh", 12)]
  with_route(["ab", "bc", "cd", "de", "ef", "fg", "gh"], others, unit => {
    for road in ["bc", "de", "gh"] { _ = report(unit.driver, closure, road, 5000) }
    expect unit.ask().text_at("add.0.detour.rejoin") == "f"
    expect unit.warnings().has("de at cd 8000: take_detour d")
    expect unit.load_with_room_for(2) == "bc 5000, gh 5000; 1 and 0 out"
    expect unit.load_with_room_for(3) == "bc 5000, gh 5000, de 5000; 0 and 0 out"
  })
}

test "a unit's entry shows its notice's times, and is sent again when they change" with scenarios {
  with_long_haul((boss, unit) => {
    id = report(unit.driver, closure, "cd", 50_000).text_at("id")
    untimed = unit.check_in().json_at("add.0")
    expect times_in(untimed) == Times {}

    for times in [
      Times { starts_at: tomorrow(9h) },
      Times { starts_at: tomorrow(9h), ends_at: tomorrow(10h) },
    ] {
      _ = set_times(boss, id, times)
      changed = unit.check_in()
      expect changed.text_at("remove.0.reason") == "changed"
      expect changed.text_at("add.0.id") == id and times_in(changed.json_at("add.0")) == times
    }

    _ = set_times(boss, id, Times {})
    expect unit.check_in().json_at("add.0") == untimed
  })
}

test "a hazard with times makes no other a spare, but can be one" with scenarios {
  with_long_haul((boss, unit) => {
    _ = save_roads(boss, [plain_road("de", 100_000)])
    unit.roads.push("de")
    id = report(boss, closure, "cd", 10_000, times: Times { starts_at: tomorrow(12h) })
      .text_at("id")
    bridge = report(boss, low_bridge, "cd", 20_000).text_at("id")
    _ = report(boss, closure, "de", 50_000)
    expect unit.load_with_room_for(2) == "cd 10000, cd 20000; 1 and 0 out"

    _ = set_times(boss, id, Times {})
    expect unit.load_with_room_for(2) == "cd 10000, de 50000; 1 and 0 out"

    _ = set_times(boss, bridge, Times { starts_at: tomorrow(12h) })
    expect unit.load_with_room_for(2) == "cd 10000, de 50000; 1 and 0 out"
  })
}

fn with_day_shift(scene: fn(TestClient, edit Unit)) {
  with_long_haul((boss, unit) => {
    unit.timing = day_shift()
    scene(boss, edit unit)
  })
}

const nothing_sent = "; 0 and 0 out"

test "a hazard that ends before the truck could get there is ignored" with scenarios {
  with_day_shift((boss, unit) => {
    id = report(boss, closure, "cd", 50_000, times: Times { ends_at: tomorrow(10h) }).text_at("id")
    expect unit.load_with_room_for(20) == nothing_sent
      and unit.load_with_room_for(0) == nothing_sent
    expect Unit { ..unit, driven_m: 1 }.warnings() == [round_cd]
    expect Unit { ..unit, timing: none }.warnings() == [round_cd]

    _ = set_times(boss, id, Times { ends_at: tomorrow(10h + 1s) })
    expect unit.warnings() == [round_cd]
    expect times_in(unit.ask().json_at("add.0")) == Times { ends_at: tomorrow(10h + 1s) }
    expect unit.ask().json_at("add.0.detour.roads") == `["ring"]`
  })
}

test "a hazard that starts after the truck has arrived is ignored" with scenarios {
  with_day_shift((boss, unit) => {
    id = report(boss, closure, "cd", 50_000, times: Times { starts_at: tomorrow(18h) })
      .text_at("id")
    first = unit.check_in()
    expect first.text_at("add.0.id") == id

    _ = set_times(boss, id, Times { starts_at: tomorrow(17h) })
    sooner = unit.check_in()
    expect sooner.text_at("remove.0.reason") == "changed" and sooner.text_at("add.0.id") == id
    expect sooner.text_at("add.0.version") != first.text_at("add.0.version")

    _ = set_times(boss, id, Times { starts_at: tomorrow(18h + 1s) })
    expect unit.check_in().text_at("remove.0.reason") == "not_needed" and unit.stored.is_empty()
  })
}

test "the earliest time goes by any road, even one that the truck can't use" with scenarios {
  with_day_shift((boss, unit) => {
    _ = save_roads(boss, [
      `{"id":"ca","from":"c","to":"a","length_m":50000,"one_way":true,"clearance_cm":300}`,
    ])
    id = report(boss, closure, "cd", 50_000, times: Times { ends_at: tomorrow(8h + 30m + 1s) })
      .text_at("id")
    expect unit.warnings() == [round_cd]
    _ = set_times(boss, id, Times { ends_at: tomorrow(8h + 30m) })
    expect unit.load_with_room_for(20) == nothing_sent
  })
}

test "a detour may use a road whose hazards are all ignored" with scenarios {
  with_day_shift((boss, unit) => {
    anns = report(unit.driver, closure, "cd", 50_000).text_at("id")
    id = report(boss, closure, "ring", 50_000, times: Times { ends_at: tomorrow(10h) })
      .text_at("id")
    expect unit.warnings() == [round_cd] and unit.ask().text_at("add.0.id") == anns
    expect unit.ask().json_at("add.0.detour.roads") == `["ring"]`

    _ = set_times(boss, id, Times { ends_at: tomorrow(10h + 30m) })
    expect unit.warnings() == ["cd at bc 98000: no_detour_known"]

    // Off the route only one notice is kept for a road, and it mustn't be the ignored one.
    _ = set_times(boss, id, Times { ends_at: tomorrow(10h) })
    _ = report(unit.driver, low_bridge, "ring", 0)
    expect unit.warnings() == ["cd at bc 98000: no_detour_known"]
  })
}

test "an earliest time isn't rounded, and on the truck's own road it's when it leaves"
    with scenarios {
  // At 7 km/h, the last meter to b takes 514,285.7 µs.
  (road, last_ignored) = each(("ab", 0us), ("bc", 514_285us))
  with_long_haul((boss, unit) => {
    unit.driven_m = 99_999
    unit.timing = Timing { ..day_shift(), top_speed_kmh: 7 }
    id = report(boss, closure, road, 100_000, times: Times { ends_at: tomorrow(8h) + last_ignored })
      .text_at("id")
    expect unit.warnings().is_empty()
    _ = set_times(boss, id, Times { ends_at: tomorrow(8h) + last_ignored + 1us })
    expect unit.warnings().size == 1
  })
}

test "a truck leaves now unless it says otherwise" with scenarios {
  with_long_haul((boss, unit) => {
    unit.timing = Timing { top_speed_kmh: 100, arrives_by: tomorrow(18h) }
    _ = report(boss, closure, "cd", 50_000, times: Times { ends_at: Clock.now() + 2h + 1m })
    expect unit.warnings() == [round_cd]
    wait(1m)
    expect unit.warnings().is_empty()
    unit.timing = Timing { ..day_shift(), leaves_at: Clock.now() - 1m - 1s }
    expect unit.warnings() == [round_cd]
  })
}

test "a timing that makes no sense is refused" with scenarios {
  with_long_haul((_, unit) => {
    now = Clock.now()
    bad: List<(Moment?, Moment)> = [(tomorrow(8h), tomorrow(8h)), (now - 1h, now), (none, now)]
    for (leaves_at, arrives_by) in bad {
      unit.timing = Timing { leaves_at, top_speed_kmh: 100, arrives_by }
      expect_refused(unit.ask(), 400, "bad_times")
    }

    for (speed, status) in [("0", 400), ("1", 200), ("99.5", 400), ("200", 200), ("201", 400)] {
      body = `{"route":{"from":"a","roads":["ab"]},"truck":{"height_cm":410,"weight_kg":36000},`
        + `"capacity":20,"stored":[],"timing":{"arrives_by":"9999-01-01T00:00:00Z","top_speed_kmh":`
      expect unit.driver.post("/check-in", body + speed + "}}").status() == status
    }
  })
}

// The route is a-b-c-d-e, and de is closed. Another carriageway leads back from d to b, where a
// ring road leaves for e.
fn with_divided_highway(scene: fn(edit Unit)) {
  route: List<Text> = ["ab", "bc", "cd", "de"]
  others = [("dx", 500), ("xy", 200_000), ("yb", 500), ("be", 320_000)]
  roads = route.map(id => one_way(plain_road(id, 100_000)))
    + others.map(((id, length_m)) => one_way(plain_road(id, length_m)))

  with_route(route, roads.map(road => road[..]), unit => {
    expect report(unit.driver, closure, "de", 10_000).status() == 201
    scene(edit unit)
  })
}

const back_from_d =
  `{"turnoff":"d","roads":["dx","xy","yb","be"],"unlisted_roads":0,"rejoin":"e","length_m":521000}`

test "a truck isn't sent past its turnoff and back, unless it has passed it" with scenarios {
  with_divided_highway(unit => {
    expect unit.warnings() == ["de at ab 98000: take_detour b"]
    expect unit.ask().json_at("add.0.detour")
      == `{"turnoff":"b","roads":["be"],"unlisted_roads":0,"rejoin":"e","length_m":320000}`

    past_b = Unit { ..unit, from: "b", roads: ["bc", "cd", "de"], driven_m: 1 }
    expect past_b.warnings() == ["de at cd 98000: take_detour d"]
    expect past_b.ask().json_at("add.0.detour") == back_from_d
  })
}

test "a turnoff doesn't move back to the end of a blocked road" with scenarios {
  with_divided_highway(unit => {
    _ = save_roads(log_in("boss"), [one_way(side_road("ab", 120))])
    _ = report(unit.driver, closure, "ab", 10_000)
    expect unit.warnings() == ["ab at ab 0: take_detour a", "de at cd 98000: take_detour d"]
    expect unit.ask().json_at("add.1.detour") == back_from_d
  })
}

test "a turnoff moves back to the junction that its detour passes last" with scenarios {
  with_long_haul((boss, unit) => {
    _ = save_roads(boss, [plain_road("ca", 110_000), plain_road("bd", 39_000)])
    _ = report(unit.driver, closure, "cd", 10_000)
    expect unit.warnings() == ["cd at ab 98000: take_detour b"]
    expect unit.ask().json_at("add.0.detour")
      == `{"turnoff":"b","roads":["bd"],"unlisted_roads":0,"rejoin":"d","length_m":39000}`
  })
}

test "the next signal follows from a turnoff that has moved back" with scenarios {
  with_divided_highway(unit => {
    _ = save_roads(log_in("boss"), [one_way(plain_road("bc", 100_000, has_signal: true))])
    expect unit.ask().json_at("next_signal") == `{"road":"de","at_m":100000}`
    expect unit.warnings() == ["de at ab 98000: take_detour b"]
  })
}

test "a check-in that makes no sense is refused" with scenarios {
  with_highway(() => {
    driver = sign_up("ann")
    held = Held { id: "n", version: "1" }
    expect_refused(Unit { driver: anonymous() }.ask(), 401, "bad_key")
    expect_refused(Unit { driver, roads: [] }.ask(), 400, "bad_request")
    expect_refused(Unit { driver, height_cm: 0 }.ask(), 400, "bad_request")
    expect_refused(Unit { driver, roads: ["ab", "zz"] }.ask(), 400, "unknown_road")
    expect_refused(Unit { driver, roads: ["ab", "cd"] }.ask(), 400, "broken_route")
    expect_refused(Unit { driver, roads: ["ab", "ab"] }.ask(), 400, "looping_route")
    expect_refused(Unit { driver, stored: [held, held] }.ask(), 400, "repeated_notice")
  })
}

type Deed = reports | confirms | disputes | retracts | withdraws

// One of two drivers does the deed. Every reply to the others has to be the same either way.
test "nobody else can tell which driver reported or voted" with scenarios {
  set_time_limit(5m)
  deed = each(Deed.all)
  two_worlds.run(with_highway, worlds => {
    (ann, bo, cy, di) = (sign_up("ann"), sign_up("bo"), sign_up("cy"), sign_up("di"))
    boss = log_in("boss")
    id = report(di, closure, "ab", 4000).text_at("id")
    if deed is :retracts { _ = vote(boss, id, "dispute", "ab", 4000) }
    done = worlds.secretly_either(
      owner: ann,
      outsiders: [cy, di, boss, anonymous()],
      () => deed.do_as(ann, id),
      () => deed.do_as(bo, id),
    )

    // These have inputs that must agree, so they can't be left to the generated requests.
    _ = Unit { driver: cy, stored: [Held { id, version: "1" }] }.ask()
    _ = report(cy, low_bridge, "ab", 4000, Clock.now() - 1h)
    _ = report(cy, low_bridge, "ab", 4000)
    _ = report(cy, closure, "ab", 4000, Clock.now() - 1h)
    _ = vote(cy, id, "confirm", "ab", 4000)
    for outsider in [cy, di, boss, anonymous()] { _ = withdraw(outsider, done.text_at("id")) }
    worlds.also_get(["/roads/ab/notices?limit=1"])
  })
}

fn Deed.do_as(self, driver: TestClient, id: Str) -> Reply {
  reply = match self {
    :reports => report(driver, low_bridge, "ab", 4000)
    :withdraws => withdraw(driver, report(driver, low_bridge, "ab", 4000).text_at("id"))
    :confirms => vote(driver, id, "confirm", "ab", 4000)
    :disputes | :retracts => vote(driver, id, "dispute", "ab", 4000)
  }

  expect reply.status() is 200 | 201

  // `two_worlds` needs the owner to see a difference, and not even they are shown who it was.
  expect driver.post("/logout", "").status() == 204
  reply
}

// Sends each route a request that works, for the next two tests to vary.
fn set_up_driver(name: Str) -> Customer {
  (boss, driver) = (log_in("boss"), sign_up(name))
  _ = boss.put("/members/{name}/role", `{"role":"driver"}`)
  _ = save_roads(boss, [`{"id":"spur","from":"x","to":"y","length_m":5}`])
  _ = boss.delete("/roads/spur")
  _ = boss.delete("/notices/{report(driver, low_bridge, "bc", 0).text_at("id")}")
  _ = withdraw(driver, report(driver, closure, "lane", 0).text_at("id"))
  _ = report(driver, parking_full, "cd", 0)
  roadworks =
    report(boss, closure, "ring", 0, times: Times { starts_at: tomorrow(22h) }).text_at("id")
  _ = set_times(boss, roadworks, Times { ends_at: tomorrow(9h) })
  _ = vote(driver, report(driver, closure, "ab", 4000).text_at("id"), "confirm", "ab", 4000)
  _ = Unit { driver }.ask()
  _ = Unit { driver, timing: day_shift() }.ask()
  Customer {
    people: [driver],
    staff: [boss],
    refused: [
      (driver, "POST DELETE /roads/*"),
      (driver, "DELETE /notices/*"),
      (driver, "PUT /notices/:id/times"),
      (driver, "PUT /members/*"),
    ],
  }
}

test "guests see nothing, and drivers can't moderate" with scenarios {
  set_time_limit(5m)
  access_test.run(with_highway, set_up_driver, [:shared("/*")])
}

// This sends thousands of generated requests, and fails if one breaks a rule in state.stet, causes
// a panic or gets a 500.
test "no sequence of requests breaks a rule" (seed: request_search.Seed) with scenarios {
  request_search.run(with_highway, seed, set_up_driver)
}
