import tasks
import ./hazard { Truck, WeightLimit }
import ./notice { notice_at }
import ./plan { PlannedRoute }
import ./road { Road }

// A request has 256 MB. This gives it less, so that it takes fewer notices to fill.
test "notices off a truck's route don't use up its check-in's memory" {
  var state = State {}
  for id in ["ab", "lane", "ring"] {
    state.roads.put(id, Road { from: "a", to: "b", length_m: 9 })
  }

  state.notices.put("closed", notice_at("ab", 0, :closure))

  // Only the last 10,000 of these stop the truck.
  for i in 0..20_000 {
    limit = WeightLimit { limit_kg: 20_000 - i }
    state.notices.put(i.zero_pad(5), notice_at("lane", 0, :weight_limit(limit)))
  }

  unit = CheckIn {
    route: PlannedRoute { from: "a", roads: ["ab"] },
    truck: Truck { height_cm: 400, weight_kg: 10_001 },
    capacity: 10,
    stored: [],
  }

  reply = tasks.isolated(
    limits: tasks.Limits { memory: 1 << 20 },
    () => load(state, unit, Moment.epoch()),
  )
  expect reply.add.map(added => added.id) == ["closed"]
  expect reply.add[0].entry.value.detour?.roads == some(["ring"])
}
