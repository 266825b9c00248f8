// These tests run the real server on a simulated network, disk and clock.
import server/scenarios { Reply, TestClient, anonymous, as_user }

fn with_server(scene: fn()) {
  scenarios.run(main, settings: ["ADMIN_NAME=boss", "ADMIN_PASSWORD=boss password"], scene)
}

fn sign_up(name: Str) -> TestClient {
  as_user(name).with_login(anonymous().post("/join", "name={name}&password={name}+password", :form))
}

fn log_in(name: Str) -> TestClient {
  as_user(name)
    .with_login(anonymous().post("/login", "name={name}&password={name}+password", :form))
}

fn save_roads(client: TestClient, roads: [Str]) -> Reply {
  client.post("/roads", "\{\"roads\":[{roads.join(",")}]}")
}

const road_ab = `{"id":"ab","from":"a","to":"b","length_m":10000}`

test "only a moderator enters roads" with scenarios {
  with_server(() => {
    expect save_roads(anonymous(), [road_ab]).status() == 401
    expect save_roads(sign_up("ann"), [road_ab]).status() == 403
    expect save_roads(log_in("boss"), [road_ab]).status() == 204
  })
}

test "a road that makes no sense is refused" with scenarios {
  with_server(() => {
    boss = log_in("boss")
    expect save_roads(boss, [road_ab, road_ab]).text_at("error") == "repeated_road"
    for bad in [
      `{"id":"aa","from":"a","to":"a","length_m":1}`,
      `{"id":"ab","from":"a","to":"b","length_m":0}`,
      `{"id":"a/b","from":"a","to":"b","length_m":1}`,
      `{"id":"ab","from":"a","to":"b","length_m":1,"clearance_cm":-1}`,
      `{"id":"ab","from":"a","to":"b","length_m":1,"clearance":380}`,
    ] {
      expect save_roads(boss, [bad]).status() == 400
    }
  })
}
