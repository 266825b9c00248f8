// Entering and reading the road network.
import server/scenarios { anonymous }
import /src/main { with_server }
import ./networks { road_ab }
import ./requests { expect_refused, log_in, save_roads, sign_up }

test "only a moderator enters roads" with scenarios {
  with_server(() => {
    expect_refused(save_roads(anonymous(), [road_ab]), 401, "bad_key")
    expect_refused(save_roads(sign_up("ann"), [road_ab]), 403, "forbidden")
    expect save_roads(log_in("boss"), [road_ab]).status() == 204
  })
}

test "a road that makes no sense is refused" with scenarios {
  with_server(() => {
    boss = log_in("boss")
    expect_refused(save_roads(boss, [road_ab, road_ab]), 400, "repeated_road")
    for bad in [
      `{"id":"aa","from":"a","to":"a","length_m":1}`,
      `{"id":"ab","from":"a","to":"b","length_m":0}`,
      `{"id":"a/b","from":"a","to":"b","length_m":1}`,
      `{"id":"ab","from":"a","to":"b","length_m":1,"clearance_cm":-1}`,
    ] {
      expect_refused(save_roads(boss, [bad]), 400, "bad_request")
    }

    misspelled = `{"id":"ab","from":"a","to":"b","length_m":1,"clearance":380}`
    expect_refused(save_roads(boss, [misspelled]), 400, "unknown_name")
  })
}

test "drivers read the roads, and a moderator replaces or deletes one" with scenarios {
  with_server(() => {
    (boss, ann) = (log_in("boss"), sign_up("ann"))
    _ = save_roads(boss, [road_ab, `{"id":"bc","from":"b","to":"c","length_m":5,"limit_kg":7500}`])
    first = ann.get("/roads?limit=1")
    expect first.int_at("roads.size") == 1 and first.text_at("roads.0.id") == "ab"
    expect ann.get("/roads?from={first.text_at("next")}").int_at("roads.0.limit_kg") == 7500

    _ = save_roads(boss, [road_ab.replace("10000", "12000")])
    expect ann.get("/roads/ab").int_at("length_m") == 12_000

    expect_refused(ann.delete("/roads/ab"), 403, "forbidden")
    expect boss.delete("/roads/ab").status() == 204
    expect_refused(boss.delete("/roads/ab"), 404, "not_found")
    expect_refused(ann.get("/roads/ab"), 404, "not_found")
  })
}
