// A cab unit for the scenes to check in with.
import json
import server/scenarios { Reply, TestClient }
import /src/memory { Held }
import /src/schedule { Timing }
import ./requests { tomorrow }

// A cab unit, which does as each reply says.
pub data Unit {
  driver: TestClient,
  height_cm: Int = 350,
  capacity: Int = 10,
  from: Text = "a",
  driven_m: Int = 0,
  roads: List<Text> = ["ab", "bc", "cd"],
  stored: List<Held> = [],
  timing: Timing? = none,
}

pub fn Unit.ask(self) -> Reply {
  var body = json
    .object()
    .object(
      "route",
      json.object().put("from", @from).put("roads", @roads).put("driven_m", @driven_m),
    )
    .object("truck", json.object().put("height_cm", @height_cm).put("weight_kg", 36_000))
    .put("capacity", @capacity)
    .put("stored", @stored)

  if @timing is some(timing) { body = body.put("timing", timing) }
  @driver.post("/check-in", body.finish())
}

pub fn Unit.check_in(edit self) -> Reply {
  reply = @ask()
  for i in 0..reply.int_at("remove.size") {
    @stored.retain(held => held.id != reply.text_at("remove.{i}.id"))
  }

  for i in 0..reply.int_at("add.size") {
    @stored.push(Held {
      id: reply.text_at("add.{i}.id"),
      version: reply.text_at("add.{i}.version"),
    })
  }

  expect @stored.size <= @capacity
  reply
}

// Each addition's road, where it's shown, and its advice.
pub fn Unit.warnings(self) -> List<Text> {
  reply = @ask()
  List.filled_by(reply.int_at("add.size"), i => {
    place = "{reply.text_at("add.{i}.warn_at.road")} {reply.int_at("add.{i}.warn_at.at_m")}"
    advice = reply.text_at("add.{i}.advice")
    turnoff = if advice == "take_detour" {
      " {reply.text_at("add.{i}.detour.turnoff")}"
    } else {
      ""
    }

    "{reply.text_at("add.{i}.spot.road")} at {place}: {advice}{turnoff}"
  })
}

// Each addition's spot, and how many hazards and tips were left out.
pub fn Unit.load_with_room_for(self, capacity: Int) -> Text {
  reply = Unit { ..self, capacity }.ask()
  spots = List.filled_by(reply.int_at("add.size"), i => {
    "{reply.text_at("add.{i}.spot.road")} {reply.int_at("add.{i}.spot.at_m")}"
  })

  "{spots.join(", ")}; {reply.int_at("left_out.hazards")} and {reply.int_at("left_out.tips")} out"
}

pub fn removal_of(id: Str, reason: Str) -> Text { "[\{\"id\":\"{id}\",\"reason\":\"{reason}\"}]" }

pub fn day_shift() -> Timing {
  Timing { leaves_at: tomorrow(8h), top_speed_kmh: 100, arrives_by: tomorrow(18h) }
}
