// These tests run the real server on a simulated network, disk and clock. So do those in scenes/,
// which has a file for each group of rules.
import server/access_test { Customer }
import server/request_search
import server/scenarios { Reply, TestClient, anonymous }
import server/two_worlds
import ./memory { Held }
import ./times { Times }
import ./scenes/cab_unit { Unit, day_shift }
import ./scenes/networks {
  one_way, plain_road, side_road, with_highway, with_long_haul, with_route,
}
import ./scenes/requests {
  closure, log_in, low_bridge, parking_full, report, save_roads, set_times, sign_up, tomorrow, vote,
  withdraw,
}

pub fn with_server(scene: fn()) {
  scenarios.run(main, settings: ["ADMIN_NAME=boss", "ADMIN_PASSWORD=boss password"], scene)
}

test "each truck is warned before the last detour that it can use" with scenarios {
  with_highway(() => {
    driver = sign_up("ann")
    _ = report(driver, closure, "cd", 3000)

    low = Unit { driver }.ask()
    expect low.json_at("add.0.spot") == `{"road":"cd","at_m":3000}`
    expect low.json_at("add.0.warn_at") == `{"road":"ab","at_m":8000}`
    expect low.text_at("add.0.advice") == "take_detour"
    expect low.json_at("add.0.detour")
      == `{"turnoff":"b","roads":["lane"],"unlisted_roads":0,"rejoin":"d","length_m":25000}`

    tall = Unit { driver, height_cm: 410 }.ask()
    expect tall.text_at("add.0.detour.turnoff") == "a"
    expect tall.json_at("add.0.warn_at") == `{"road":"ab","at_m":0}`

    too_late = Unit { driver, height_cm: 410, driven_m: 100 }.ask()
    expect too_late.text_at("add.0.advice") == "no_detour_known"
    expect not too_late.contains("turnoff")
  })
}

const ring = `{"id":"ring","from":"b","to":"c","length_m":15000}`
const bypass = `{"id":"bypass","from":"d","to":"e","length_m":14000}`

fn with_bc_closed(route: List<Text>, others: [Str], scene: fn(edit Unit)) {
  with_route(route, others, unit => {
    expect report(unit.driver, closure, "bc", 3000).status() == 201
    scene(edit unit)
  })
}

const round_bc = "bc at ab 8000: take_detour b"

test "a warning on a skipped road moves to before the turnoff, or to the truck" with scenarios {
  with_bc_closed(["ab", "bc", "cd"], [ring], unit => {
    _ = report(unit.driver, low_bridge, "cd", 5000)
    expect unit.warnings() == [round_bc, "cd at ab 8000: no_detour_known"]

    unit.driven_m = 9000
    expect unit.warnings() == ["bc at ab 9000: take_detour b", "cd at ab 9000: no_detour_known"]
  })
}

test "tips move off a skipped road too, as do warnings with their own detour" with scenarios {
  with_bc_closed(["ab", "bc", "cd", "de"], [ring, bypass, plain_road("cd", 500)], unit => {
    _ = report(unit.driver, parking_full, "cd", 300)
    _ = report(unit.driver, low_bridge, "de", 5000)
    expect unit.warnings() == [round_bc, "de at ab 8000: take_detour d", "cd at ab 8000: tip"]
    expect unit.ask().json_at("add.1.detour.roads") == `["bypass"]`
  })
}

test "a warning stays on the junction where a detour rejoins, but not before it" with scenarios {
  (length_m, place) = each((2000, "cd 0"), (1999, "ab 8000"))
  with_bc_closed(["ab", "bc", "cd", "de"], [ring, bypass, plain_road("cd", length_m)], unit => {
    _ = report(unit.driver, low_bridge, "de", 5000)
    expect unit.warnings() == [round_bc, "de at {place}: take_detour d"]
  })
}

test "a tip that's on the skipped road itself keeps its place" with scenarios {
  with_bc_closed(["ab", "bc", "cd"], [ring], unit => {
    _ = report(unit.driver, low_bridge, "cd", 5000)
    _ = report(unit.driver, parking_full, "bc", 9000)
    expect unit.warnings() == [round_bc, "cd at ab 8000: no_detour_known", "bc at bc 7000: tip"]
  })
}

test "a warning stays on a closed road that has no detour" with scenarios {
  with_bc_closed(["ab", "bc", "cd"], [], unit => {
    _ = report(unit.driver, low_bridge, "cd", 5000)
    expect unit.warnings() == ["bc at ab 8000: no_detour_known", "cd at bc 8000: no_detour_known"]
  })
}

test "a warning moves again if its new place is skipped too" with scenarios {
  with_bc_closed(["ab", "bc", "cd", "de", "ef"], [ring, bypass, plain_road("cd", 500)], unit => {
    _ = report(unit.driver, closure, "de", 3000)
    _ = report(unit.driver, low_bridge, "ef", 5000)
    expect unit.warnings()
      == [round_bc, "de at ab 8000: take_detour d", "ef at ab 8000: no_detour_known"]
  })
}

test "a warning that moves to before the next signal is needed now" with scenarios {
  with_bc_closed(["za", "ab", "bc", "cd"], [ring, plain_road("ab", has_signal: true)], unit => {
    _ = report(unit.driver, low_bridge, "cd", 5000)
    expect unit.ask().json_at("next_signal") == `{"road":"bc","at_m":0}`
    expect unit.warnings() == [round_bc, "cd at ab 8000: no_detour_known"]
  })
}

// The route is a-b-c-d-e, and de is closed. Another carriageway leads back from d to b, where a
// ring road leaves for e.
fn with_divided_highway(scene: fn(edit Unit)) {
  route: List<Text> = ["ab", "bc", "cd", "de"]
  others = [("dx", 500), ("xy", 200_000), ("yb", 500), ("be", 320_000)]
  roads = route.map(id => one_way(plain_road(id, 100_000)))
    + others.map(((id, length_m)) => one_way(plain_road(id, length_m)))

  with_route(route, roads.map(road => road[..]), unit => {
    expect report(unit.driver, closure, "de", 10_000).status() == 201
    scene(edit unit)
  })
}

const back_from_d =
  `{"turnoff":"d","roads":["dx","xy","yb","be"],"unlisted_roads":0,"rejoin":"e","length_m":521000}`

test "a truck isn't sent past its turnoff and back, unless it has passed it" with scenarios {
  with_divided_highway(unit => {
    expect unit.warnings() == ["de at ab 98000: take_detour b"]
    expect unit.ask().json_at("add.0.detour")
      == `{"turnoff":"b","roads":["be"],"unlisted_roads":0,"rejoin":"e","length_m":320000}`

    past_b = Unit { ..unit, from: "b", roads: ["bc", "cd", "de"], driven_m: 1 }
    expect past_b.warnings() == ["de at cd 98000: take_detour d"]
    expect past_b.ask().json_at("add.0.detour") == back_from_d
  })
}

test "a turnoff doesn't move back to the end of a blocked road" with scenarios {
  with_divided_highway(unit => {
    _ = save_roads(log_in("boss"), [one_way(side_road("ab", 120))])
    _ = report(unit.driver, closure, "ab", 10_000)
    expect unit.warnings() == ["ab at ab 0: take_detour a", "de at cd 98000: take_detour d"]
    expect unit.ask().json_at("add.1.detour") == back_from_d
  })
}

test "a turnoff moves back to the junction that its detour passes last" with scenarios {
  with_long_haul((boss, unit) => {
    _ = save_roads(boss, [plain_road("ca", 110_000), plain_road("bd", 39_000)])
    _ = report(unit.driver, closure, "cd", 10_000)
    expect unit.warnings() == ["cd at ab 98000: take_detour b"]
    expect unit.ask().json_at("add.0.detour")
      == `{"turnoff":"b","roads":["bd"],"unlisted_roads":0,"rejoin":"d","length_m":39000}`
  })
}

test "the next signal follows from a turnoff that has moved back" with scenarios {
  with_divided_highway(unit => {
    _ = save_roads(log_in("boss"), [one_way(plain_road("bc", 100_000, has_signal: true))])
    expect unit.ask().json_at("next_signal") == `{"road":"de","at_m":100000}`
    expect unit.warnings() == ["de at ab 98000: take_detour b"]
  })
}

type Deed = reports | confirms | disputes | retracts | withdraws

// One of two drivers does the deed. Every reply to the others has to be the same either way.
test "nobody else can tell which driver reported or voted" with scenarios {
  set_time_limit(5m)
  deed = each(Deed.all)
  two_worlds.run(with_highway, worlds => {
    (ann, bo, cy, di) = (sign_up("ann"), sign_up("bo"), sign_up("cy"), sign_up("di"))
    boss = log_in("boss")
    id = report(di, closure, "ab", 4000).text_at("id")
    if deed is :retracts { _ = vote(boss, id, "dispute", "ab", 4000) }
    done = worlds.secretly_either(
      owner: ann,
      outsiders: [cy, di, boss, anonymous()],
      () => deed.do_as(ann, id),
      () => deed.do_as(bo, id),
    )

    // These have inputs that must agree, so they can't be left to the generated requests.
    _ = Unit { driver: cy, stored: [Held { id, version: "1" }] }.ask()
    _ = report(cy, low_bridge, "ab", 4000, Clock.now() - 1h)
    _ = report(cy, low_bridge, "ab", 4000)
    _ = report(cy, closure, "ab", 4000, Clock.now() - 1h)
    _ = vote(cy, id, "confirm", "ab", 4000)
    for outsider in [cy, di, boss, anonymous()] { _ = withdraw(outsider, done.text_at("id")) }
    worlds.also_get(["/roads/ab/notices?limit=1"])
  })
}

fn Deed.do_as(self, driver: TestClient, id: Str) -> Reply {
  reply = match self {
    :reports => report(driver, low_bridge, "ab", 4000)
    :withdraws => withdraw(driver, report(driver, low_bridge, "ab", 4000).text_at("id"))
    :confirms => vote(driver, id, "confirm", "ab", 4000)
    :disputes | :retracts => vote(driver, id, "dispute", "ab", 4000)
  }

  expect reply.status() is 200 | 201

  // `two_worlds` needs the owner to see a difference, and not even they are shown who it was.
  expect driver.post("/logout", "").status() == 204
  reply
}

// Sends each route a request that works, for the next two tests to vary.
fn set_up_driver(name: Str) -> Customer {
  (boss, driver) = (log_in("boss"), sign_up(name))
  _ = boss.put("/members/{name}/role", `{"role":"driver"}`)
  _ = save_roads(boss, [`{"id":"spur","from":"x","to":"y","length_m":5}`])
  _ = boss.delete("/roads/spur")
  _ = boss.delete("/notices/{report(driver, low_bridge, "bc", 0).text_at("id")}")
  _ = withdraw(driver, report(driver, closure, "lane", 0).text_at("id"))
  _ = report(driver, parking_full, "cd", 0)
  roadworks =
    report(boss, closure, "ring", 0, times: Times { starts_at: tomorrow(22h) }).text_at("id")
  _ = set_times(boss, roadworks, Times { ends_at: tomorrow(9h) })
  _ = vote(driver, report(driver, closure, "ab", 4000).text_at("id"), "confirm", "ab", 4000)
  _ = Unit { driver }.ask()
  _ = Unit { driver, timing: day_shift() }.ask()
  Customer {
    people: [driver],
    staff: [boss],
    refused: [
      (driver, "POST DELETE /roads/*"),
      (driver, "DELETE /notices/*"),
      (driver, "PUT /notices/:id/times"),
      (driver, "PUT /members/*"),
    ],
  }
}

test "guests see nothing, and drivers can't moderate" with scenarios {
  set_time_limit(5m)
  access_test.run(with_highway, set_up_driver, [:shared("/*")])
}

// This sends thousands of generated requests, and fails if one breaks a rule in state.stet, causes
// a panic or gets a 500.
test "no sequence of requests breaks a rule" (seed: request_search.Seed) with scenarios {
  request_search.run(with_highway, seed, set_up_driver)
}
