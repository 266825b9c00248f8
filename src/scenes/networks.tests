// The road networks that the scenes are played on.
import json
import server/scenarios { TestClient, wait }
import /src/main { with_server }
import ./cab_unit { Unit }
import ./requests { closure, log_in, report, save_roads, sign_up }

pub const road_ab = `{"id":"ab","from":"a","to":"b","length_m":10000}`

// A road that's named for its ends.
pub fn plain_road(id: Str, length_m: Int = 10_000, has_signal: Bool = false) -> Text {
  ends = json.object().put("id", id).put("from", id[..1]).put("to", id[1..])
  ends.put("length_m", length_m).put("has_signal", has_signal).finish()
}

// A second road between two junctions.
pub fn side_road(ends: Str, length_km: Int) -> Text {
  plain_road(ends, length_km * 1000).replace("\"{ends}\"", "\"side-{ends}\"")
}

pub fn one_way(road: Str) -> Text { road.replace("}", `,"one_way":true}`) }

// Runs a scene on a network of one road, "ab".
pub fn with_road(scene: fn()) {
  with_server(() => {
    expect save_roads(log_in("boss"), [road_ab]).status() == 204
    scene()
  })
}

// Runs a scene at 14:10, with the id of a closure that ann saw at 9:00, and that day's midnight.
pub fn with_morning_closure(scene: fn(Text, Moment)) {
  with_road(() => {
    midnight = Clock.now() - 9h
    id = report(sign_up("ann"), closure, "ab", 4000, midnight + 9h).text_at("id")
    wait(5h + 10m)
    scene(id, midnight)
  })
}

// The route is a-b-c-d. There's a way from b to d under a bridge, and a longer one from a.
pub fn with_highway(scene: fn()) {
  with_server(() => {
    saved = save_roads(log_in("boss"), [
      road_ab,
      `{"id":"bc","from":"b","to":"c","length_m":10000}`,
      `{"id":"cd","from":"c","to":"d","length_m":10000}`,
      `{"id":"lane","from":"b","to":"d","length_m":25000,"clearance_cm":390}`,
      `{"id":"ring","from":"a","to":"d","length_m":60000}`,
    ])

    expect saved.status() == 204
    scene()
  })
}

// Runs a scene with a tall truck's unit. Each road of its `route` is 10 km long, unless `others`
// replaces it.
pub fn with_route(route: List<Text>, others: [Str], scene: fn(edit Unit)) {
  with_server(() => {
    (boss, driver) = (log_in("boss"), sign_up("ann"))
    for id in route { expect save_roads(boss, [plain_road(id)]).status() == 204 }
    for other in others { expect save_roads(boss, [other]).status() == 204 }
    var unit = Unit { driver, height_cm: 410, capacity: 20, from: route[0][..1], roads: route }
    scene(edit unit)
  })
}

// The route is a-b-c-d, with 100 km between junctions, and a ring of 150 km also joins c and d.
pub fn with_long_haul(scene: fn(TestClient, edit Unit)) {
  roads = ["ab", "bc", "cd"].map(id => plain_road(id, 100_000))
    + [`{"id":"ring","from":"c","to":"d","length_m":150000}`]

  with_route(
    ["ab", "bc", "cd"],
    roads.map(road => road[..]),
    unit => scene(log_in("boss"), edit unit),
  )
}

// The long haul's warning of an obstacle on cd.
pub const round_cd = "cd at bc 98000: take_detour c"
