// No reply tells who reported or voted.
import server/scenarios { Reply, TestClient, anonymous }
import server/two_worlds
import /src/memory { Held }
import ./cab_unit { Unit }
import ./networks { with_highway }
import ./requests { closure, log_in, low_bridge, report, sign_up, vote, withdraw }

type Deed = reports | confirms | disputes | retracts | withdraws

fn Deed.do_as(self, driver: TestClient, id: Str) -> Reply {
  reply = match self {
    :reports => report(driver, low_bridge, "ab", 4000)
    :withdraws => withdraw(driver, report(driver, low_bridge, "ab", 4000).text_at("id"))
    :confirms => vote(driver, id, "confirm", "ab", 4000)
    :disputes | :retracts => vote(driver, id, "dispute", "ab", 4000)
  }

  expect reply.status() is 200 | 201

  // `two_worlds` needs the owner to see a difference, and not even they are shown who it was.
  expect driver.post("/logout", "").status() == 204
  reply
}

// One of two drivers does the deed. Every reply to the others has to be the same either way.
test "nobody else can tell which driver reported or voted" with scenarios {
  set_time_limit(5m)
  deed = each(Deed.all)
  two_worlds.run(with_highway, worlds => {
    (ann, bo, cy, di) = (sign_up("ann"), sign_up("bo"), sign_up("cy"), sign_up("di"))
    boss = log_in("boss")
    id = report(di, closure, "ab", 4000).text_at("id")
    if deed is :retracts { _ = vote(boss, id, "dispute", "ab", 4000) }
    done = worlds.secretly_either(
      owner: ann,
      outsiders: [cy, di, boss, anonymous()],
      () => deed.do_as(ann, id),
      () => deed.do_as(bo, id),
    )

    // These have inputs that must agree, so they can't be left to the generated requests.
    _ = Unit { driver: cy, stored: [Held { id, version: "1" }] }.ask()
    _ = report(cy, low_bridge, "ab", 4000, Clock.now() - 1h)
    _ = report(cy, low_bridge, "ab", 4000)
    _ = report(cy, closure, "ab", 4000, Clock.now() - 1h)
    _ = vote(cy, id, "confirm", "ab", 4000)
    for outsider in [cy, di, boss, anonymous()] { _ = withdraw(outsider, done.text_at("id")) }
    worlds.also_get(["/roads/ab/notices?limit=1"])
  })
}
