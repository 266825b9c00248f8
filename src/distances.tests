import random
import ./road { Length }

fn road(from: Name, to: Name, length_m: Length, one_way: Bool = false) -> (Name, Road) {
  ("{from}{to}", Road { from, to, length_m, one_way })
}

test "a road is as far as its nearer end, behind the truck or ahead of it" {
  own = each(road("a", "b", 100), road("b", "a", 100))
  roads = [own, road("b", "c", 100), road("c", "d", 100), road("z", "a", 5), road("x", "y", 1)]
  expect to_roads(Route("a", [own], 30), roads)
    == Map.of_pairs([(own.0, 0), ("bc", 70), ("cd", 170), ("za", 30)])
}

test "the way to a road may be back from the truck, and against a one-way road" {
  roads = [road("a", "b", 100), road("b", "c", 100), road("c", "a", 5, one_way: true)]
  expect to_roads(Route("a", roads[..2], 10), roads).get("bc") == 15
}

// Tries every road again until none gives a shorter way.
fn model(route: Route, roads: [(Name, Road)]) -> Map<Name, Int> {
  own = route.legs[0]
  var least =
    Map.of_pairs([(own.from(), route.driven_m + 0), (own.to(), own.end_m() - route.driven_m)])
  for _ in roads {
    for (_, road) in roads {
      for (here, there) in [(road.from, road.to), (road.to, road.from)] {
        meters = (least.get(here) else continue) + road.length_m
        least[there] = min(meters, least.get(there) else meters)
      }
    }
  }

  Map.of_pairs(roads.filter_map(((id, road)) => {
    (id, if id == own.id { 0 } else { min(try least.get(road.from), try least.get(road.to)) })
  }))
}

test "distances agree with the model on random networks" (seed: u64) {
  set_time_limit(120s)
  var rng = random.new(seed)
  for _ in 0..30 {
    roads: List<(Name, Road)> = List.filled_by(1 + rng.below(14), i => {
      from = rng.below(9)
      to = (from + 1 + rng.below(8)) % 9
      length_m = if rng.below(9) == 0 { 2_000_000 } else { 1 + rng.below(9) }
      ("r{i}", Road { from: "j{from}", to: "j{to}", length_m, one_way: rng.below(2) == 0 })
    })

    own = roads[rng.below(roads.size)]
    start = if own.1.one_way or rng.below(2) == 0 { own.1.from } else { own.1.to }
    route = Route(start, [own], rng.below(own.1.length_m + 1))
    expect to_roads(route, roads) == model(route, roads)
  }
}
