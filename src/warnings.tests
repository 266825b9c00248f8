import ./road { Offset, Spot }

const tall = Truck { height_cm: 410, weight_kg: 30_000 }
const low = Truck { height_cm: 350, weight_kg: 30_000 }
const bridge = Hazard.low_bridge(Clearance { clearance_cm: 380 })

// The route is a-b-c-d-e-f, with 10 km between junctions. Its last road is entered from its far
// end.
const main_line = ["ab", "bc", "cd", "de", "fe"]

// Each road is named for its ends.
fn network(others: [Str], with_signal: [Str] = []) -> List<(Name, Road)> {
  var roads = List<(Name, Road)>()
  for ids in [main_line[..], others] {
    for id in ids {
      has_signal = with_signal.has(id)
      roads.push((id, Road { from: id[..1], to: id[1..], length_m: 10_000, has_signal }))
    }
  }

  roads
}

fn at(road: Name, at_m: Offset, hazard: Hazard) -> (Text, Notice) {
  now = Moment.epoch()
  spot = Spot { road, at_m }
  ("{road}@{at_m}", Notice { spot, hazard, reporter: "ann", reported_at: now, confirmed_at: now })
}

fn warned(
  truck: Truck,
  roads: [(Name, Road)],
  notices: [(Text, Notice)],
  driven_m: Offset = 0,
) -> List<Text> {
  seen = outlook(Route("a", roads[..main_line.size], driven_m), truck, roads, notices)
  seen.warnings.map(warning => {
    via = if warning.detour is some(index) {
      " via {seen.detours[index].roads.join(" ")}"
    } else {
      ""
    }

    "{warning.id} from {warning.warn_m}{via}"
  })
}

test "the warning moves back to the last detour that this truck can use" {
  roads = network(["cx", "xe", "be"])
  notices = [at("de", 500, :closure), at("xe", 1, bridge)]
  expect warned(low, roads, notices) == ["de@500 from 18000 via cx xe"]
  expect warned(tall, roads, notices) == ["de@500 from 8000 via be"]
  expect warned(tall, network(["cx", "xe"]), notices) == ["de@500 from 28000"]
}

test "a truck isn't warned of what it fits under, or has passed" {
  expect warned(low, network([]), [at("cd", 0, bridge)]).is_empty()
  notices = [at("ab", 4000, :closure), at("ab", 6000, bridge)]
  expect warned(tall, network(["ac"]), notices, driven_m: 5000) == ["ab@6000 from 5000"]
}

test "a posted limit is an obstacle, on the route or on a detour" {
  var roads = network(["ce", "be"])
  roads[3].1.clearance_cm = 410
  expect warned(low, roads, []).is_empty()
  expect warned(tall, roads, []) == ["clearance:de from 18000 via ce"]

  roads[5].1.limit_kg = 29_999
  roads[2].1.limit_kg = 29_999
  expect warned(tall, roads, []) == ["limit:cd from 8000 via be", "clearance:de from 8000 via be"]
}

test "warnings come in the order of travel, and a tip's is just before its spot" {
  notices = [
    at("fe", 1000, :parking_full),
    at("fe", 9000, :parking_full),
    at("ab", 500, :parking_full),
  ]
  expect warned(tall, network([]), notices)
    == ["ab@500 from 0", "fe@9000 from 39000", "fe@1000 from 47000"]
}

test "an obstacle beyond the next signal counts if its turnoff comes sooner" {
  notices = [at("fe", 0, :closure), at("de", 0, :parking_full)]
  expect warned(tall, network(["df"], with_signal: ["bc"]), notices).is_empty()
  expect warned(tall, network(["cf"], with_signal: ["bc"]), notices) == ["fe@0 from 18000 via cf"]
}

test "signal on a road that a detour skips can't be counted on" {
  notices = [at("bc", 0, :closure), at("fe", 0, :closure)]
  expect warned(tall, network(["bd", "ef"], with_signal: ["bc"]), notices)
    == ["bc@0 from 8000 via bd", "fe@0 from 38000 via ef"]
}

type LegIndex = Int where 0 <= it <= 4
type Meters = Int where 0 <= it <= 10_000
type Bypass = ac | ae | bd | ce | cf | df
data Sighting { leg: LegIndex, at_m: Meters, is_tip: Bool }

// This goes by what would hurt the driver, and not by how the outlook is worked out.
test "by its next signal, a truck has missed no warning" (
  sightings: List<Sighting>,
  bypasses: List<Bypass>,
  covered: List<LegIndex>,
  driven_m: Meters,
) {
  others = Set.of(bypasses.map(bypass => bypass.name)).keys()
  var notices = List<(Text, Notice)>()
  for i, seen in sightings {
    hazard = if seen.is_tip { Hazard.parking_full } else { bridge }
    notices.push(("{i}", at(main_line[seen.leg], seen.at_m, hazard).1))
  }

  // With no signal anywhere, it's told of all that's ahead, and of each in time.
  dark = network(others)
  everything = outlook(Route("a", dark[..5], driven_m), tall, dark, notices).warnings
  for i, seen in sightings {
    at_m = 10_000 * seen.leg + if seen.leg == 4 { 10_000 - seen.at_m } else { seen.at_m }
    in_time =
      everything.count(warning => warning.id == "{i}" and driven_m <= warning.warn_m <= at_m)
    expect in_time == if at_m >= driven_m { 1 } else { 0 }
  }

  // The first hazard is the first that calls for action, so cutting the list keeps the urgent ones.
  expect everything
    .filter(warning => not warning.hazard.is_tip())
    .map(warning => warning.warn_m)
    .is_sorted()

  lit = network(others, with_signal: covered.map(leg => main_line[leg]))
  now = outlook(Route("a", lit[..5], driven_m), tall, lit, notices)
  for warning in everything {
    expect now.warnings.has(warning) or warning.warn_m > now.next_signal_m
  }
}
