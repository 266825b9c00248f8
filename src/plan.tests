import random
import ./hazard { Hazard }
import ./road { Spot }
import ./times { Times }

data Trip { state: State, roads: RoadIds }

// The route has up to 8 roads, with up to 3 notices on each, often at a junction. The ways round
// them overlap.
fn random_trip(edit rng: random.Rng) -> Trip {
  var state = State {}
  roads = List.filled_by(1 + rng.below(8), leg => Name("leg{leg}"))
  for leg, id in roads {
    has_signal = rng.below(5) == 0
    state.roads.put(id, Road { from: "j{leg}", to: "j{leg + 1}", length_m: 4000, has_signal })
    for i in 0..rng.below(4) {
      spot = Spot { road: id, at_m: 2000 * rng.below(3) }
      hazard: Hazard = if rng.below(3) == 0 { :parking_full } else { :closure }
      now = Moment.epoch()
      var notice = Notice { spot, hazard, reporter: "ann", reported_at: now, confirmed_at: now }
      if hazard is :closure and rng.below(3) == 0 { notice.times = random_times(edit rng) }
      state.notices.put("{id}-{i}", notice)
    }
  }

  for i in 0..rng.below(2 * roads.size) {
    from = rng.below(roads.size)
    to = min(from + 1 + rng.below(4), roads.size)
    length_m = 1000 * (1 + rng.below(20))
    state.roads.put("side{i}", Road { from: "j{from}", to: "j{to}", length_m })
  }

  Trip { state, roads }
}

// These fall on whole minutes, as a truck's times often do.
fn random_times(edit rng: random.Rng) -> Times {
  start = Moment.epoch() + 1m * rng.below(30)
  end = start + 1m * (1 + rng.below(10))
  match rng.below(3) {
    0 => Times { starts_at: start }
    1 => Times { ends_at: end }
    else => Times { starts_at: start, ends_at: end }
  }
}

fn Trip.plan(self, capacity: Capacity) -> Plan {
  route = PlannedRoute { from: "j0", roads: @roads }
  truck = Truck { height_cm: 410, weight_kg: 36_000 }
  Plan(@state, CheckIn { route, truck, capacity, stored: [] }, Moment.epoch())
}

// The hazards that a driver comes to, who finds the road open at each that has times, and takes
// each other one's detour, or else gets through.
fn hazards_met(plan: Plan) -> List<Warning> {
  var met = List<Warning>(), leg = 0
  while leg < plan.route.legs.size {
    var next = leg + 1
    for warning in plan.outlook.warnings.filter(it => it.leg == leg and not it.hazard.is_tip()) {
      met.push(warning)
      if warning.times != Times {} { continue }
      if warning.detour is some(index) { next = plan.outlook.detours[index].rejoin }
      break
    }

    leg = next
  }

  met
}

// This goes by where the truck is driven, and not by the rule for spares.
test "a driver meets no hazard unwarned while a slot holds what they could do without" (seed: u64) {
  set_time_limit(120s)
  var rng = random.new(seed)
  for _ in 0..10 {
    trip = random_trip(edit rng)
    plan = trip.plan(0)
    (needed, met) = (plan.outlook.warnings, hazards_met(plan))
    avoided = needed.filter(warning => not warning.hazard.is_tip() and not met.has(warning))
    by_worth = met + avoided + needed.filter(warning => warning.hazard.is_tip())
    for capacity in 0..=needed.size + 1 {
      expect trip.plan(capacity).chosen == by_worth.first_items(capacity)
    }
  }
}
