// How far a truck is from each road, by the shortest way that it could possibly take. That's on any
// roads and in either direction, since a driver may find a closed road open, or turn round.
import graph
import ./road { Name, Road }
import ./route { Route }

// Returns the meters to each road's nearer end, and 0 for the truck's own. A road is left out if no
// way leads to it.
pub fn to_roads(route: Route, roads: [(Name, Road)]) -> Map<Name, Int> {
  var numbers = Map<Name, Int>()
  var edges = List<(Int, Int)>(), lengths_m = List<u32>()
  for (_, road) in roads {
    edges.push((node_of(edit numbers, road.from), node_of(edit numbers, road.to)))
    lengths_m.push(u32(road.length_m))
  }

  own = route.legs[0]
  edges.push((truck_node, node_of(edit numbers, own.from())))
  lengths_m.push(u32(route.driven_m))
  edges.push((truck_node, node_of(edit numbers, own.to())))
  lengths_m.push(u32(own.road.length_m - route.driven_m))

  network = graph.Network.undirected(numbers.size + 1, edges) else panic("each node is numbered")
  paths = network.shortest_paths([truck_node], lengths_m)
  var meters_to = Map<Name, Int>()
  for index, (id, _) in roads {
    (from, to) = edges[index]
    if paths.cost(from) is some(from_m) and paths.cost(to) is some(to_m) {
      meters_to[id] = min(from_m, to_m)
    }
  }

  meters_to[own.id] = 0
  meters_to
}

// The junctions are numbered after it.
const truck_node = 0

fn node_of(edit numbers: Map<Name, Int>, junction: Name) -> Int {
  next = numbers.size + 1
  numbers.get_or_insert(junction, next)
}
