// Why moving a warning once, to where a stretch sends it, is the same as moving it step by step.
part of placement

// The stretches are in order, and each sends warnings back to where they needn't move again.
spec fn are_settled(skipped: [Stretch], driven_m: Int) -> Bool {
  every j in 0..skipped.size {
    Stretch { from_m, to_m, instead_m } = skipped[j]
    back_m = max(from_m - lead_m, driven_m)
    instead_m == stepped_m(back_m, to_m, driven_m, skipped[..j])
      and driven_m <= instead_m <= back_m
      and every i in 0..j {
        skipped[i].from_m <= from_m
          and (instead_m == driven_m or not skipped[i].hides(instead_m, to_m))
      }
  }
}

spec fn spans(stretch: Stretch, detour: Detour, route: Route) -> Bool {
  0 <= detour.turnoff < route.legs.size
    and 0 < detour.rejoin <= route.legs.size
    and stretch.from_m == route.legs[detour.turnoff].start_m
    and stretch.to_m
      == route.legs[detour.rejoin - 1].start_m + route.legs[detour.rejoin - 1].road.length_m
}

// `moved_m`, going by the stretches.
spec fn stepped_m(warn_m: Int, road_m: Int, driven_m: Int, skipped: [Stretch]) -> Int {
  decreases max(warn_m - driven_m, 0)

  if warn_m <= driven_m { return warn_m }
  index = skipped.find_where(stretch => stretch.hides(warn_m, road_m)) else return warn_m
  stepped_m(max(skipped[index].from_m - 2000, driven_m), road_m, driven_m, skipped)
}

// Once stretch `first` has moved a warning, the road that it warns of makes no more difference.
proof fn moves_on_alike(warn_m: Int, road_m: Int, driven_m: Int, skipped: [Stretch], first: Int) {
  require 0 <= first < skipped.size and skipped[first].to_m <= road_m
  require warn_m <= driven_m or every i in first..skipped.size { warn_m < skipped[i].from_m }
  require every i in 0..first { not (skipped[first].to_m < skipped[i].to_m <= road_m) }
  claim stepped_m(warn_m, road_m, driven_m, skipped)
    == stepped_m(warn_m, skipped[first].to_m, driven_m, skipped[..first])
  decreases max(warn_m - driven_m, 0)

  if warn_m <= driven_m { return }
  found = skipped.find_where(stretch => stretch.hides(warn_m, road_m))
  if found is some(index) {
    moves_on_alike(max(skipped[index].from_m - 2000, driven_m), road_m, driven_m, skipped, first)
  }
}

proof fn stretches_move_as_detours_do(
  warn_m: Int,
  leg: Int,
  route: Route,
  found: [Detour],
  skipped: [Stretch],
) {
  require 0 <= leg < route.legs.size and skipped.size == found.size
  require every i in 0..found.size { spans(skipped[i], found[i], route) }
  claim stepped_m(warn_m, route.legs[leg].start_m, route.driven_m, skipped)
    == moved_m(warn_m, leg, route, found)
  decreases max(warn_m - route.driven_m, 0)

  if warn_m <= route.driven_m { return }
  road_m = route.legs[leg].start_m
  first = skipped.find_where(stretch => stretch.hides(warn_m, road_m))
  if first is some(index) {
    back_m = max(skipped[index].from_m - 2000, route.driven_m)
    stretches_move_as_detours_do(back_m, leg, route, found, skipped)
  }
}

proof fn stretches_hide_what_detours_bypass(
  warn_m: Int,
  leg: Int,
  route: Route,
  found: [Detour],
  skipped: [Stretch],
) {
  require 0 <= leg < route.legs.size and skipped.size == found.size
  require every i in 0..found.size { spans(skipped[i], found[i], route) }
  claim every i in 0..found.size {
    skipped[i].hides(warn_m, route.legs[leg].start_m) == bypasses(found[i], warn_m, leg, route)
  }
}
