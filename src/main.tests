// These tests run the real server on a simulated network, disk and clock. So do those in scenes/,
// which has a file for each group of rules.
import server/access_test { Customer }
import server/request_search
import server/scenarios
import ./times { Times }
import ./scenes/cab_unit { Unit, day_shift }
import ./scenes/networks { with_highway }
import ./scenes/requests {
  closure, log_in, low_bridge, parking_full, report, save_roads, set_times, sign_up, tomorrow, vote,
  withdraw,
}

pub fn with_server(scene: fn()) {
  scenarios.run(main, settings: ["ADMIN_NAME=boss", "ADMIN_PASSWORD=boss password"], scene)
}

// Sends each route a request that works, for the next two tests to vary.
fn set_up_driver(name: Str) -> Customer {
  (boss, driver) = (log_in("boss"), sign_up(name))
  _ = boss.put("/members/{name}/role", `{"role":"driver"}`)
  _ = save_roads(boss, [`{"id":"spur","from":"x","to":"y","length_m":5}`])
  _ = boss.delete("/roads/spur")
  _ = boss.delete("/notices/{report(driver, low_bridge, "bc", 0).text_at("id")}")
  _ = withdraw(driver, report(driver, closure, "lane", 0).text_at("id"))
  _ = report(driver, parking_full, "cd", 0)
  roadworks =
    report(boss, closure, "ring", 0, times: Times { starts_at: tomorrow(22h) }).text_at("id")
  _ = set_times(boss, roadworks, Times { ends_at: tomorrow(9h) })
  _ = vote(driver, report(driver, closure, "ab", 4000).text_at("id"), "confirm", "ab", 4000)
  _ = Unit { driver }.ask()
  _ = Unit { driver, timing: day_shift() }.ask()
  Customer {
    people: [driver],
    staff: [boss],
    refused: [
      (driver, "POST DELETE /roads/*"),
      (driver, "DELETE /notices/*"),
      (driver, "PUT /notices/:id/times"),
      (driver, "PUT /members/*"),
    ],
  }
}

test "guests see nothing, and drivers can't moderate" with scenarios {
  set_time_limit(5m)
  access_test.run(with_highway, set_up_driver, [:shared("/*")])
}

// This sends thousands of generated requests, and fails if any breaks one of `State.rules`, causes
// a panic or gets a 500.
test "no sequence of requests breaks a rule" (seed: request_search.Seed) with scenarios {
  request_search.run(with_highway, seed, set_up_driver)
}
