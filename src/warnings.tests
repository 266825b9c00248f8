import random
import ./hazard { Clearance, Hazard }
import ./notice { notice_at }
import ./road { Offset }

const tall = Truck { height_cm: 410, weight_kg: 30_000 }
const low = Truck { height_cm: 350, weight_kg: 30_000 }
const bridge = Hazard.low_bridge(Clearance { clearance_cm: 380 })

// The route is a-b-c-d-e-f, with 10 km between junctions. Its last road is entered from its far
// end.
const main_line = ["ab", "bc", "cd", "de", "fe"]

// Each road is named for its ends.
fn network(others: [Str], with_signal: [Str] = []) -> List<(Name, Road)> {
  var roads = List<(Name, Road)>()
  for ids in [main_line[..], others] {
    for id in ids {
      has_signal = with_signal.has(id)
      roads.push((id, Road { from: id[..1], to: id[1..], length_m: 10_000, has_signal }))
    }
  }

  roads
}

fn at(road: Name, at_m: Offset, hazard: Hazard) -> (Text, Notice) {
  ("{road}@{at_m}", notice_at(road, at_m, hazard))
}

fn warned(
  truck: Truck,
  roads: [(Name, Road)],
  notices: [(Text, Notice)],
  driven_m: Offset = 0,
) -> List<Text> {
  seen = outlook(Route("a", roads[..main_line.size], driven_m), truck, roads, notices)
  seen.warnings.map(warning => {
    via = if warning.detour is some(index) {
      " via {seen.detours[index].roads.join(" ")}"
    } else {
      ""
    }

    "{warning.id} from {warning.warn_m}{via}"
  })
}

test "the warning moves back to the last detour that this truck can use" {
  roads = network(["cx", "xe", "be"])
  notices = [at("de", 500, :closure), at("xe", 1, bridge)]
  expect warned(low, roads, notices) == ["de@500 from 18000 via cx xe"]
  expect warned(tall, roads, notices) == ["de@500 from 8000 via be"]
  expect warned(tall, network(["cx", "xe"]), notices) == ["de@500 from 28000"]
}

test "a truck isn't warned of what it fits under, or has passed" {
  expect warned(low, network([]), [at("cd", 0, bridge)]).is_empty()
  notices = [at("ab", 4000, :closure), at("ab", 6000, bridge)]
  expect warned(tall, network(["ac"]), notices, driven_m: 5000) == ["ab@6000 from 5000"]
}

test "a posted limit is an obstacle, on the route or on a detour" {
  var roads = network(["ce", "be"])
  roads[3].1.clearance_cm = 410
  expect warned(low, roads, []).is_empty()
  expect warned(tall, roads, []) == ["clearance:de from 18000 via ce"]

  roads[5].1.limit_kg = 29_999
  roads[2].1.limit_kg = 29_999
  expect warned(tall, roads, []) == ["limit:cd from 8000 via be", "clearance:de from 8000 via be"]
}

test "warnings come in the order of travel, and a tip's is just before its spot" {
  notices = [
    at("fe", 1000, :parking_full),
    at("fe", 9000, :parking_full),
    at("ab", 500, :parking_full),
  ]
  expect warned(tall, network([]), notices)
    == ["ab@500 from 0", "fe@9000 from 39000", "fe@1000 from 47000"]
}

test "an obstacle beyond the next signal counts if its turnoff comes sooner" {
  notices = [at("fe", 0, :closure), at("de", 0, :parking_full)]
  expect warned(tall, network(["df"], with_signal: ["bc"]), notices).is_empty()
  expect warned(tall, network(["cf"], with_signal: ["bc"]), notices) == ["fe@0 from 18000 via cf"]
}

test "signal on a road that a detour skips can't be counted on" {
  notices = [at("bc", 0, :closure), at("fe", 0, :closure)]
  expect warned(tall, network(["bd", "ef"], with_signal: ["bc"]), notices)
    == ["bc@0 from 8000 via bd", "fe@0 from 38000 via ef"]
}

test "a warning that moves keeps its turn for memory" {
  notices = [at("ab", 500, bridge), at("cd", 500, bridge), at("fe", 500, bridge)]
  expect warned(tall, network(["ac", "ae", "bd"]), notices)
    == ["ab@500 from 0 via ae", "cd@500 from 18000 via ac ae", "fe@500 from 0"]
}

type LegIndex = Int where 0 <= it <= 4
type Meters = Int where 0 <= it <= 10_000
type Bypass = ac | ae | bd | ce | cf | df
data Sighting { leg: LegIndex, at_m: Meters, is_tip: Bool }

// This goes by what would hurt the driver, and not by how the outlook is worked out.
test "by its next signal, a truck has missed no warning" (
  sightings: List<Sighting>,
  bypasses: List<Bypass>,
  covered: List<LegIndex>,
  driven_m: Meters,
) {
  others = Set.of(bypasses.map(bypass => bypass.name)).keys()
  var notices = List<(Text, Notice)>()
  for i, seen in sightings {
    hazard = if seen.is_tip { Hazard.parking_full } else { bridge }
    notices.push(("{i}", notice_at(main_line[seen.leg], seen.at_m, hazard)))
  }

  // With no signal anywhere, it's told of all that's ahead, and of each in time.
  dark = network(others)
  route = Route("a", dark[..5], driven_m)
  unlit = outlook(route, tall, dark, notices)
  everything = unlit.warnings
  for i, seen in sightings {
    at_m = 10_000 * seen.leg + if seen.leg == 4 { 10_000 - seen.at_m } else { seen.at_m }
    in_time =
      everything.count(warning => warning.id == "{i}" and driven_m <= warning.warn_m <= at_m)
    expect in_time == if at_m >= driven_m { 1 } else { 0 }
  }

  // The nearest come first, so cutting the list keeps them. That's also the order in which hazards
  // call for action, apart from those whose warnings have moved off a skipped road.
  expect everything.map(warning => warning.at_m).is_sorted()
  expect everything
    .filter(warning => not warning.hazard.is_tip())
    .filter(warning => warning.warn_m == usual_warn_m(warning, route, unlit.detours))
    .map(warning => warning.warn_m)
    .is_sorted()

  lit = network(others, with_signal: covered.map(leg => main_line[leg]))
  now = outlook(Route("a", lit[..5], driven_m), tall, lit, notices)
  for warning in everything {
    expect now.warnings.has(warning) or warning.warn_m > now.next_signal_m
  }
}

// The rest drives trucks along random routes, whose roads are often shorter than a warning's lead
// and whose detours often overlap.

data Trip { route: Route, roads: List<(Name, Road)>, notices: List<(Text, Notice)> }

fn random_trip(edit rng: random.Rng) -> Trip {
  lengths = [1, 500, 1000, 1500, 1999, 2000, 2001, 10_000]
  leg_count = 1 + rng.below(10)
  var roads = List<(Name, Road)>(), notices = List<(Text, Notice)>()
  for i in 0..leg_count {
    length_m = lengths[rng.below(lengths.size)]
    roads.push(
      ("leg{i}", Road { from: "j{i}", to: "j{i + 1}", length_m, has_signal: rng.below(4) == 0 })
    )
    for hazard in [bridge, :parking_full] {
      if rng.below(2) == 0 { continue }
      notices.push(("{notices.size}", notice_at("leg{i}", length_m * rng.below(3) / 2, hazard)))
    }
  }

  for i in 0..rng.below(2 * leg_count) {
    from = rng.below(leg_count)
    to = min(from + 1 + rng.below(4), leg_count)
    length_m = lengths[rng.below(lengths.size)]
    roads.push(
      ("side{i}", Road { from: "j{from}", to: "j{to}", length_m, one_way: rng.below(2) == 0 })
    )
  }

  driven_m = roads[0].1.length_m * rng.below(3) / 2
  Trip { route: Route("j0", roads[..leg_count], driven_m), roads, notices }
}

// Ways back along the route, and few obstacles, make turnoffs that move back.
fn random_divided_trip(edit rng: random.Rng) -> Trip {
  var trip = random_trip(edit rng)
  leg_count = trip.route.legs.size
  for i in 0..leg_count {
    to = rng.below(leg_count)
    from = min(to + 2 + rng.below(3), leg_count)
    trip.roads.push(("back{i}", Road { from: "j{from}", to: "j{to}", length_m: 1, one_way: true }))
  }

  for edit named in trip.notices {
    if rng.below(2) == 0 { named.1.hazard = :parking_full }
  }

  trip
}

fn Trip.outlook(self) -> Outlook { outlook(@route, tall, @roads, @notices) }

// With no signal, the unit is told of all that's ahead.
fn Trip.in_the_dark(self) -> Trip {
  roads = @roads.map(((id, road)) => (id, Road { ..road, has_signal: false }))
  Trip { route: Route("j0", roads[..@route.legs.size], @route.driven_m), roads, notices: @notices }
}

// The legs that a driver is on, who takes each detour that they come to if it's among `taken`.
fn legs_driven(route: Route, taken: [Detour]) -> List<Int> {
  var driven = List<Int>(), next = 0
  while next < route.legs.size {
    if taken.first_where(detour => detour.turnoff == next) is some(detour) {
      next = detour.rejoin
    } else {
      driven.push(next)
      next += 1
    }
  }

  driven
}

// 2 km before the driver has to act, or at the truck if that's nearer.
fn usual_warn_m(warning: Warning, route: Route, found: [Detour]) -> Int {
  leg = if warning.detour is some(index) { found[index].turnoff } else { warning.leg }
  act_by_m = if warning.hazard.is_tip() { warning.at_m } else { route.legs[leg].start_m }
  max(act_by_m - 2000, route.driven_m)
}

fn expect_warned_in_time(route: Route, seen: Outlook, taken: [Detour]) {
  driven = legs_driven(route, taken)
  for warning in seen.warnings {
    // A driver who takes an obstacle's own detour has to have heard of it too.
    turnoff = warning.detour.map(index => seen.detours[index].turnoff)
    turns_off_for_it = turnoff is some(leg) and (leg == 0 or driven.has(leg - 1))
    if not driven.has(warning.leg) and not turns_off_for_it { continue }

    expect warning.warn_m == route.driven_m
      or driven.any(leg => route.legs[leg].start_m <= warning.warn_m < route.legs[leg].end_m())

    expect route.driven_m <= warning.warn_m <= usual_warn_m(warning, route, seen.detours)
  }
}

test "whichever detours a driver takes, they pass each warning for their way in time" (seed: u64) {
  set_time_limit(120s)
  var rng = random.new(seed)
  for round in 0..200 {
    trip = (if round < 100 {
      random_trip(edit rng)
    } else {
      random_divided_trip(edit rng)
    }).in_the_dark()

    seen = trip.outlook()
    expect seen.warnings.size == trip.notices.count(((_, notice)) => {
      notice.spot.road != "leg0" or notice.spot.at_m >= trip.route.driven_m
    })

    expect_warned_in_time(trip.route, seen, taken: seen.detours)
    expect_warned_in_time(trip.route, seen, taken: [])
    var some_of_them = List<Detour>()
    for detour in seen.detours {
      if rng.below(2) == 0 { some_of_them.push(detour) }
    }

    expect_warned_in_time(trip.route, seen, taken: some_of_them)
  }
}

// Moves a warning back one detour at a time.
fn model_warn_m(warning: Warning, route: Route, found: [Detour]) -> Int {
  var warn_m = usual_warn_m(warning, route, found)
  while warn_m != route.driven_m {
    road = route.spot_at(warn_m).road
    skipping = found.filter(detour => {
      detour.rejoin <= warning.leg
        and route.legs[detour.turnoff..detour.rejoin].any(leg => leg.id == road)
    })

    turnoff = skipping.map(detour => detour.turnoff).min() else break
    warn_m = max(route.legs[turnoff].start_m - 2000, route.driven_m)
  }

  warn_m
}

test "a warning's place agrees with the model, and decides whether it's needed" (seed: u64) {
  set_time_limit(120s)
  var rng = random.new(seed)
  for _ in 0..100 {
    trip = random_trip(edit rng)
    everything = trip.in_the_dark().outlook()
    for warning in everything.warnings {
      expect warning.warn_m == model_warn_m(warning, trip.route, everything.detours)
    }

    now = trip.outlook()
    expect now.warnings
      == everything.warnings.filter(warning => warning.warn_m <= now.next_signal_m)
  }
}
