import random
import ./hazard { Hazard }
import ./notice { notice_at }
import ./times { Times }

data Trip { state: State, roads: RoadIds, driven_m: Offset = 0 }

// The route has up to 8 roads, with up to 3 notices on each, often at a junction. The ways round
// them overlap.
fn random_trip(edit rng: random.Rng) -> Trip {
  var state = State {}
  roads = List.filled_by(1 + rng.below(8), leg => Name("leg{leg}"))
  for leg, id in roads {
    has_signal = rng.below(5) == 0
    state.roads.put(id, Road { from: "j{leg}", to: "j{leg + 1}", length_m: 4000, has_signal })
    for i in 0..rng.below(4) {
      at_m = 2000 * rng.below(3)
      hazard: Hazard = if rng.below(3) == 0 { :parking_full } else { :closure }
      var notice = notice_at(id, at_m, hazard)
      if hazard is :closure and rng.below(3) == 0 { notice.times = random_times(edit rng) }
      state.notices.put("{id}-{i}", notice)
    }
  }

  for i in 0..rng.below(2 * roads.size) {
    from = rng.below(roads.size)
    to = min(from + 1 + rng.below(4), roads.size)
    length_m = 1000 * (1 + rng.below(20))
    state.roads.put("side{i}", Road { from: "j{from}", to: "j{to}", length_m })
  }

  Trip { state, roads }
}

// These fall on whole minutes, as a truck's times often do.
fn random_times(edit rng: random.Rng) -> Times {
  start = Moment.epoch() + 1m * rng.below(30)
  end = start + 1m * (1 + rng.below(10))
  match rng.below(3) {
    0 => Times { starts_at: start }
    1 => Times { ends_at: end }
    else => Times { starts_at: start, ends_at: end }
  }
}

fn Trip.plan(self, capacity: Capacity, timing: Timing? = none) -> Plan {
  route = PlannedRoute { from: "j0", roads: @roads, driven_m: @driven_m }
  truck = Truck { height_cm: 410, weight_kg: 36_000 }
  Plan(@state, CheckIn { route, truck, capacity, stored: [], timing }, Moment.epoch())
}

// The hazards that a driver comes to, who finds the road open at each that has times, and takes
// each other one's detour, or else gets through.
fn hazards_met(plan: Plan) -> List<Warning> {
  var met = List<Warning>(), leg = 0
  while leg < plan.route.legs.size {
    var next = leg + 1
    for warning in plan.outlook.warnings.filter(it => it.leg == leg and not it.hazard.is_tip()) {
      met.push(warning)
      if warning.times != Times {} { continue }
      if warning.detour is some(index) { next = plan.outlook.detours[index].rejoin }
      break
    }

    leg = next
  }

  met
}

// This goes by where the truck is driven, and not by the rule for spares.
test "a driver meets no hazard unwarned while a slot holds what they could do without" (seed: u64) {
  set_time_limit(120s)
  var rng = random.new(seed)
  for _ in 0..10 {
    trip = random_trip(edit rng)
    plan = trip.plan(0)
    (needed, met) = (plan.outlook.warnings, hazards_met(plan))
    avoided = needed.filter(warning => not warning.hazard.is_tip() and not met.has(warning))
    by_worth = met + avoided + needed.filter(warning => warning.hazard.is_tip())
    for capacity in 0..=needed.size + 1 {
      expect trip.plan(capacity).chosen == by_worth.first_items(capacity)
    }
  }
}

// Some of its side roads are closed for a while, and the truck may have set off.
fn random_timed_trip(edit rng: random.Rng) -> Trip {
  var trip = random_trip(edit rng)
  trip.driven_m = 1000 * rng.below(5)
  for id in trip.state.roads.all().with_prefix("side").keys() {
    for i in 0..rng.below(3) {
      trip.state.notices.put("{id}-{i}", notice_at(id, 0, :closure, random_times(edit rng)))
    }
  }

  trip
}

// The truck takes a minute for each kilometer.
fn random_timing(edit rng: random.Rng) -> Timing {
  leaves_at = Moment.epoch() + 1m * rng.below(10)
  Timing { leaves_at, top_speed_kmh: 60, arrives_by: leaves_at + 1m * (1 + rng.below(30)) }
}

// When the truck could first be on each road. No way has more roads than there are junctions.
fn Trip.earliest_times(self, leaves_at: Moment) -> Map<Name, Moment> {
  var at_junction = Map<Name, Moment>(), on_road = Map<Name, Moment>()
  at_junction["j0"] = leaves_at + 60ms * @driven_m
  at_junction["j1"] = leaves_at + 60ms * (4000 - @driven_m)
  on_road["leg0"] = leaves_at
  roads = @state.roads.all().to_list()
  for _ in 0..=@roads.size {
    for (id, road) in roads {
      for (here, there) in [(road.from, road.to), (road.to, road.from)] {
        entered = at_junction.get(here) else continue
        left = entered + 60ms * road.length_m
        on_road[id] = min(entered, on_road.get(id) else entered)
        at_junction[there] = min(left, at_junction.get(there) else left)
      }
    }
  }

  on_road
}

test "a timing gives the plan that there would be if the ignored hazards were gone" (seed: u64) {
  set_time_limit(120s)
  var rng = random.new(seed)
  for _ in 0..10 {
    (trip, timing) = (random_timed_trip(edit rng), random_timing(edit rng))
    earliest = trip.earliest_times(timing.leaves_at else panic("it says when it leaves"))
    var without = copy trip
    for (id, notice) in trip.state.notices.all().to_list() {
      is_over = notice.times.ends_at is some(end) and end <= earliest[notice.spot.road]
      is_later = notice.times.starts_at is some(start) and start > timing.arrives_by
      if is_over or is_later { without.state.notices.remove(id) }
    }

    capacity = rng.below(8)
    (timed, plain) = (trip.plan(capacity, timing), without.plan(capacity))
    expect timed.chosen == plain.chosen and timed.outlook.warnings == plain.outlook.warnings
    expect timed.outlook.detours.map(it => it.roads) == plain.outlook.detours.map(it => it.roads)
  }
}

// This goes by where and when the truck is driven, and not by the rule for earliest times.
test "a truck that keeps to its timing never meets a hazard that was ignored" (seed: u64) {
  set_time_limit(120s)
  var rng = random.new(seed)
  for _ in 0..10 {
    (trip, timing) = (random_timed_trip(edit rng), random_timing(edit rng))
    roads = trip.state.roads.all().to_list()
    schedule = Schedule(timing, trip.plan(0).route, roads, Moment.epoch())
    ignored = trip.state.notices.all().values().filter(notice => schedule.ignores(notice))

    // It wanders, and sometimes rests.
    var time = timing.leaves_at else panic("it says when it leaves")
    var road: Name = "leg0", heading_for: Name = "j1", meters = 4000 - trip.driven_m
    while time <= timing.arrives_by {
      left = time + 60ms * meters + if rng.below(4) == 0 { 1m } else { 0s }
      for notice in ignored.filter(it => it.spot.road == road) {
        first_met = max(time, notice.times.starts_at else time)
        expect first_met > min(left, timing.arrives_by) or not notice.times.include(first_met)
      }

      choices = roads.filter(((_, it)) => it.from == heading_for or it.to == heading_for)
      (id, next) = choices[rng.below(choices.size)]
      road = id
      heading_for = if next.from == heading_for { next.to } else { next.from }
      meters = next.length_m
      time = left
    }
  }
}
