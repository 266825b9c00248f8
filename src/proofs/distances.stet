// Why no way to a junction is shorter than the one that the search found.
part of distances

spec fn is_within(node: Int, meters: Int, paths: graph.ShortestPaths) -> Bool {
  0 <= node < paths.node_count and paths.cost(node) is some(least) and least <= meters
}

spec fn is_edge_of(road: Road, edge: (Int, Int), length_m: Int, numbers: Map<Name, Int>) -> Bool {
  numbers.get(road.from) == some(edge.0)
    and numbers.get(road.to) == some(edge.1)
    and length_m == road.length_m
}

// Whether neither node is further from the truck than the other is, plus `length_m`.
spec fn are_joined(one: Int, other: Int, length_m: Int, paths: graph.ShortestPaths) -> Bool {
  leads_on(one, other, length_m, paths) and leads_on(other, one, length_m, paths)
}

spec fn leads_on(from: Int, to: Int, length_m: Int, paths: graph.ShortestPaths) -> Bool {
  if not (0 <= from < paths.node_count) { return false }
  from_m = paths.cost(from) else return true
  from_m >= far_m or is_within(to, from_m + length_m, paths)
}

proof fn no_way_is_shorter(
  junction: Name,
  meters: Int,
  route: Route,
  roads: [(Name, Road)],
  numbers: Map<Name, Int>,
  paths: graph.ShortestPaths,
) {
  spec own = route.legs[0]

  require numbers.get(own.from()) is some(behind) and is_within(behind, route.driven_m, paths)
  require numbers.get(own.to()) is some(ahead)
    and is_within(ahead, own.road.length_m - route.driven_m, paths)
  require every (_, road) in roads {
    numbers.get(road.from) is some(from)
      and numbers.get(road.to) is some(to)
      and are_joined(from, to, road.length_m, paths)
  }

  claim is_found(junction, meters, route, roads, numbers, paths)

  decreases max(meters + 1, 0)

  if meters < 0 { return }
  prove every (_, road) in roads {
    is_found(road.from, meters - road.length_m, route, roads, numbers, paths)
      and is_found(road.to, meters - road.length_m, route, roads, numbers, paths)
  } by {
    no_way_is_shorter(road.from, meters - road.length_m, route, roads, numbers, paths)
    no_way_is_shorter(road.to, meters - road.length_m, route, roads, numbers, paths)
  }
}

spec fn is_found(
  junction: Name,
  meters: Int,
  route: Route,
  roads: [(Name, Road)],
  numbers: Map<Name, Int>,
  paths: graph.ShortestPaths,
) -> Bool {
  meters >= far_m
    or not can_reach(junction, meters, route, roads)
    or (numbers.get(junction) is some(node) and is_within(node, meters, paths))
}
