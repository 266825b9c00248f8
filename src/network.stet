// The roads that a truck can use, numbered for a search.
part proofs/network

import ./journey { Drive, Journey, Move }
import ./road { Name, Road }
import ./route { Route }

// An open road in one direction. `road` is its index among the open roads.
pub data Way {
  road: Size,
  from: Size,
  to: Size,
  length_m: u32,
  is_leg: Bool,
  move: ProofOnly<Move>,
}

// What the search counts. A leg is free, so that detours keep to the route.
pub fn Way.detour_m(self) -> Int {
  if @is_leg { 0 } else { @length_m }
}

pub data Junction { leaving: List<Size> = [], arriving: List<Size> = [] }

// The route's junctions are numbered first, so leg i runs from junction i to junction i + 1.
pub type Network {
  pub readonly ways: List<Way>,
  pub readonly junctions: List<Junction>,
  pub readonly legs: List<Size?>,  // Each leg's way, or none if it's blocked.
  pub readonly journey: ProofOnly<Journey>,
  names: ProofOnly<List<Name>>,  // Each junction's name.
}
  claim @journey.has_clear_ids() and @legs.size == @journey.route.legs.size
  claim are_numbered(@names, @journey) and @junctions.size == @names.size
  claim are_ways_of(@ways, @names, @journey)
  claim are_junctions_of(@junctions, @ways)
  claim are_legs_of(@legs, @ways)

pub fn Network.new(route: Route, open: [(Name, Road)]) -> Network {
  spec journey = Journey { route, open }
  proved require journey.has_clear_ids()
  claim identical(result.journey, journey)

  var numbers = Map<Name, Int>()
  _ = number_of(edit numbers, route.legs[0].from())
  for index, leg in route.legs {
    invariant is_numbering(numbers) and numbers.size == index + 1
    invariant every junction, name in numbers.keys() { journey.is_junction(name, junction) }

    _ = number_of(edit numbers, leg.to())
  }

  ways = ways_of(route, open, edit numbers)
  spec names = numbers.keys()
  proof legs_have_one_way(ways, names, journey)
  Network {
    junctions: junctions_of(ways, numbers.size),
    legs: legs_of(ways, route.legs.size),
    ways,
    journey: proof_only(journey),
    names: proof_only(names),
  }
}

pub spec fn Network.leads_to(self, way: Int, next: Int) -> Bool {
  0 <= way < @ways.size
    and 0 <= next < @ways.size
    and @ways[next].from == @ways[way].to
    and @ways[next].to != @ways[way].from
}

pub spec fn Network.is_exit(self, way: Int, junction: Int) -> Bool {
  0 <= way < @ways.size and @ways[way].from == junction and @ways[way].to != junction - 1
}

pub spec fn Network.can_take(self, start: Int, way: Int) -> Bool {
  opaque

  0 <= way < @ways.size and @journey.can_take(start, @ways[way].move)
}

pub spec fn Network.gets_to(self, way: Int, end: Int) -> Bool {
  opaque

  0 <= way < @ways.size and @journey.gets_to(@ways[way].move, end)
}

// The ways that a truck can take from one of the route's junctions, having come along the route.
pub fn Network.exits(self, junction: Int) -> List<Size> {
  claim every way: Size { result.has(way) == @is_exit(way, junction) }

  @junctions[junction].leaving.filter(way => @ways[way].to != junction - 1)
}

fn number_of(edit numbers: Map<Name, Int>, junction: Name) -> Size {
  proved require is_numbering(numbers)
  claim is_numbering(numbers) and result < numbers.size and numbers.keys()[result] == junction
  claim numbers.keys()
    == if (old numbers).keys().has(junction) {
      (old numbers).keys()
    } else {
      (old numbers).keys() + [junction]
    }

  next = numbers.size
  numbers.get_or_insert(junction, next)
}

fn ways_of(route: Route, open: [(Name, Road)], edit numbers: Map<Name, Int>) -> List<Way> {
  spec journey = Journey { route, open }
  proved require is_numbering(numbers) and are_numbered(numbers.keys(), journey)
  claim are_numbered(numbers.keys(), journey) and are_ways_of(result, numbers.keys(), journey)

  var ways = List<Way>()
  for index, (id, road) in open {
    // Each way so far is along one of the roads so far.
    invariant every way in ways { way.road < index and way.is_of(numbers.keys(), journey) }

    // Each move along the roads so far has its way.
    invariant every move: Move {
      every i in 0..index {
        if move.is_along(open[i].0, open[i].1) {
          any way in ways { way.move == move }
        }
      }
    }

    from = number_of(edit numbers, road.from)
    to = number_of(edit numbers, road.to)
    spec names = numbers.keys()
    prove names[from] == road.from and names[to] == road.to
    spec length_m = road.length_m
    spec there = Move { road: id, from: road.from, to: road.to, length_m }
    spec back = Move { road: id, from: road.to, to: road.from, length_m }
    ways.push(way_along(route, open, index, from, to, proof_only(there)))
    if not road.one_way {
      ways.push(way_along(route, open, index, to, from, proof_only(back)))
    }
  }

  ways
}

fn way_along(
  route: Route,
  open: [(Name, Road)],
  road: Size,
  from: Size,
  to: Size,
  move: ProofOnly<Move>,
) -> Way {
  is_leg = from < route.legs.size and route.legs[from].id == open[road].0
  Way { road, from, to, length_m: u32(open[road].1.length_m), is_leg, move }
}

fn junctions_of(ways: [Way], count: Size) -> List<Junction> {
  claim result.size == count and are_junctions_of(result, ways)

  var junctions = List.filled(count, Junction {})
  for index, way in ways {
    junctions[way.from].leaving.push(index)
    junctions[way.to].arriving.push(index)
  }

  junctions
}

fn legs_of(ways: [Way], count: Size) -> List<Size?> {
  proved require have_distinct_legs(ways)
  claim result.size == count and are_legs_of(result, ways)

  var legs: List<Size?> = List.filled(count, none)
  for index, way in ways {
    if way.is_leg { legs[way.from] = index }
  }

  legs
}

spec fn is_numbering(numbers: Map<Name, Int>) -> Bool {
  every i, entry in numbers.entry_list() { entry.value == i }
}

spec fn are_numbered(names: [Name], journey: Journey) -> Bool {
  names.all_distinct(name => name)
    and names.size > journey.route.legs.size
    and every i in 0..journey.route.legs.size + 1 { journey.is_junction(names[i], i) }
}

spec fn Way.is_of(self, names: [Name], journey: Journey) -> Bool {
  @from < names.size
    and @to < names.size
    and @road < journey.open.size
    and @move.from == names[@from]
    and @move.to == names[@to]
    and @move.length_m == @length_m
    and @move.is_along(journey.open[@road].0, journey.open[@road].1)
    and @is_leg == (@from < journey.route.legs.size and journey.route.legs[@from].id == @move.road)
}

// There is one way for each open road and direction.
spec fn are_ways_of(ways: [Way], names: [Name], journey: Journey) -> Bool {
  opaque

  (every way in ways { way.is_of(names, journey) })
    and ways.all_distinct(way => (way.road, way.from))
    and every move: Move {
      if journey.is_open(move) {
        any way in ways { way.move == move }
      }
    }
}

spec fn are_junctions_of(junctions: [Junction], ways: [Way]) -> Bool {
  opaque

  (every way in ways { way.from < junctions.size and way.to < junctions.size })
    and every at, junction in junctions {
      every i: Size {
        junction.leaving.has(i) == (i < ways.size and ways[i].from == at)
          and junction.arriving.has(i) == (i < ways.size and ways[i].to == at)
      }
    }
}

spec fn are_legs_of(legs: [Size?], ways: [Way]) -> Bool {
  opaque

  (every i, way in ways {
    not way.is_leg or (way.to == way.from + 1 and legs.get(way.from) == some(some(i)))
  })
    and every leg, found in legs {
      if found is some(i) { i < ways.size and ways[i].is_leg and ways[i].from == leg }
    }
}
