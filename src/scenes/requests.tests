// The requests that the scenes send, and how they read the replies.
import json
import server/scenarios { Reply, TestClient, anonymous, as_user, day }
import /src/times { Times }

pub fn sign_up(name: Str) -> TestClient {
  as_user(name).with_login(anonymous().post("/join", "name={name}&password={name}+password", :form))
}

pub fn log_in(name: Str) -> TestClient {
  as_user(name)
    .with_login(anonymous().post("/login", "name={name}&password={name}+password", :form))
}

pub fn save_roads(client: TestClient, roads: [Str]) -> Reply {
  client.post("/roads", "\{\"roads\":[{roads.join(",")}]}")
}

pub const closure = `{"kind":"closure"}`
pub const low_bridge = `{"kind":"low_bridge","clearance_cm":380}`
pub const parking_full = `{"kind":"parking_full"}`

pub fn sighting(road: Str, at_m: Int, seen_at: Moment?) -> Text {
  place = "\"road\":\"{road}\",\"at_m\":{at_m}"
  if seen_at is some(time) { "{place},\"seen_at\":\"{time}\"" } else { place }
}

pub fn report(
  driver: TestClient,
  hazard: Str,
  road: Str,
  at_m: Int,
  seen_at: Moment? = none,
  times: Times = Times {},
) -> Reply {
  bounds = json.encode(times).trim_prefix("\{").trim_suffix("}")
  fields = [sighting(road, at_m, seen_at), "\"hazard\":{hazard}", bounds]
  driver.post("/notices", "\{{fields.filter(field => field != "").join(",")}}")
}

// `road` and `at_m` are where the driver was.
pub fn vote(
  driver: TestClient,
  id: Str,
  verdict: Str,
  road: Str,
  at_m: Int,
  seen_at: Moment? = none,
) -> Reply {
  driver.put("/notices/{id}/vote", "\{{sighting(road, at_m, seen_at)},\"verdict\":\"{verdict}\"}")
}

pub fn withdraw(client: TestClient, id: Str) -> Reply { client.post("/notices/{id}/withdraw", "") }

pub fn set_times(client: TestClient, id: Str, times: Times) -> Reply {
  client.put("/notices/{id}/times", json.encode(times))
}

pub fn tomorrow(clock_time: Duration) -> Moment { Clock.now().round_down(day) + day + clock_time }

pub fn expect_refused(reply: Reply, status: Int, code: Str) {
  expect reply.status() == status and reply.text_at("error") == code
}

pub fn standing_of(reply: Reply) -> Text {
  "{reply.text_at("status")} {reply.int_at("confirms")}:{reply.int_at("disputes")}"
}

// The times in a notice or an entry. A time that's null fails the test.
pub fn times_in(shown: Str) -> Times {
  expect not shown.contains("null")
  json.decode<Times>(shown)
}
