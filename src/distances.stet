// How far a truck is from each road, by the shortest way that it could possibly take. That's on any
// roads and in either direction, since a driver may find a closed road open, or turn round.
part proofs/distances

import graph
import ./road { Name, Road }
import ./route { Route }

// Returns the meters to each road's nearer end, and 0 for the truck's own. A road is left out if no
// way leads to it.
pub fn to_roads(route: Route, roads: [(Name, Road)]) -> Map<Name, Int> {
  proved require roads.all_distinct(named => named.0)
  claim every id: Name {
    every meters: Int {
      if meters < far_m and can_be_on(id, meters, route, roads) {
        result.get(id) is some(least) and least <= meters
      }
    }
  }

  var numbers = Map<Name, Int>()
  var edges = List<(Int, Int)>(), lengths_m = List<u32>()
  for index, (_, road) in roads {
    invariant edges.size == index and lengths_m.size == index
    invariant every i in 0..index { is_edge_of(roads[i].1, edges[i], lengths_m[i], numbers) }

    edges.push((node_of(edit numbers, road.from), node_of(edit numbers, road.to)))
    lengths_m.push(u32(road.length_m))
  }

  own = route.legs[0]
  edges.push((truck_node, node_of(edit numbers, own.from())))
  lengths_m.push(u32(route.driven_m))
  edges.push((truck_node, node_of(edit numbers, own.to())))
  lengths_m.push(u32(own.road.length_m - route.driven_m))

  paths = shortest_paths(numbers.size + 1, edges, lengths_m)
  var meters_to = Map<Name, Int>()
  for index, (id, _) in roads {
    invariant every i in 0..index {
      every meters: Int {
        if meters < far_m
            and (is_within(edges[i].0, meters, paths) or is_within(edges[i].1, meters, paths)) {
          meters_to.get(roads[i].0) is some(least) and least <= meters
        }
      }
    }

    (from, to) = edges[index]
    if paths.cost(from) is some(from_m) and paths.cost(to) is some(to_m) {
      meters_to[id] = min(from_m, to_m)
    }
  }

  prove every junction: Name {
    every meters: Int { is_found(junction, meters, route, roads, numbers, paths) }
  } by {
    no_way_is_shorter(junction, meters, route, roads, numbers, paths)
  }

  meters_to[own.id] = 0
  meters_to
}

// The library's claims don't say that its sums stay below the number that it uses for "no path", so
// ours stop here. No truck could drive this far in all the time that a Moment covers.
const far_m = 1 << 50

// The junctions are numbered after it.
const truck_node = 0

fn node_of(edit numbers: Map<Name, Int>, junction: Name) -> Int {
  next = numbers.size + 1
  numbers.get_or_insert(junction, next)
}

fn shortest_paths(node_count: Size, edges: [(Int, Int)], lengths_m: [u32]) -> graph.ShortestPaths {
  claim is_within(truck_node, 0, result)
  claim every i, (from, to) in edges { are_joined(from, to, lengths_m[i], result) }

  network = graph.Network.undirected(node_count, edges) else panic("each node is numbered")

  // allow(slow-guard): it loops over the starts, and there's only one.
  network.shortest_paths([truck_node], lengths_m)
}

// Whether a truck that has driven no more than `meters` could be on this road.
pub spec fn can_be_on(id: Name, meters: Int, route: Route, roads: [(Name, Road)]) -> Bool {
  (id == route.legs[0].id and meters >= 0) or any (other, road) in roads {
    other == id
      and (can_reach(road.from, meters, route, roads) or can_reach(road.to, meters, route, roads))
  }
}

// The same for a junction. It gets there along its own road, or along another from a junction that
// it reached earlier.
spec fn can_reach(junction: Name, meters: Int, route: Route, roads: [(Name, Road)]) -> Bool {
  decreases max(meters, 0)

  if meters < 0 { return false }
  own = route.legs[0]
  (junction == own.from() and meters >= route.driven_m)
    or (junction == own.to() and meters >= own.road.length_m - route.driven_m)
    or any (_, road) in roads {
      road.length_m <= meters
        and ((road.to == junction and can_reach(road.from, meters - road.length_m, route, roads))
          or (road.from == junction and can_reach(road.to, meters - road.length_m, route, roads)))
    }
}
