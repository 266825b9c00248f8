// Why setting the spares apart loses no hazard, and keeps each kind in order.
part of memory

proof fn spares_split_the_hazards(needed: [Warning], found: [Detour]) {
  spec first = non_spares(needed, found)
  spec later = spares(needed, found)

  claim first.size + later.size + needed.count(warning => warning.hazard is :parking_full)
    == needed.size
  claim every warning in first { needed.has(warning) }
  claim every warning in later { needed.has(warning) and warning.hazard is not :parking_full }
  claim every warning in needed {
    warning.hazard is :parking_full or first.has(warning) or later.has(warning)
  }

  decreases needed.size

  if needed.size > 0 { spares_split_the_hazards(needed[..needed.size - 1], found) }
}

proof fn each_kind_is_nearest_first(needed: [Warning], found: [Detour]) {
  require are_nearest_first(needed)
  claim are_nearest_first(non_spares(needed, found)) and are_nearest_first(spares(needed, found))
  decreases needed.size

  if needed.size == 0 { return }
  each_kind_is_nearest_first(needed[..needed.size - 1], found)
}

proof fn only_spares_are_covered(needed: [Warning], found: [Detour]) {
  spec first = non_spares(needed, found)

  require are_nearest_first(needed)

  claim every j in 0..first.size {
    every i in 0..j { not covers(first[i], first[j].leg, found) }
  }

  claim every spare in spares(needed, found) {
    any nearer in first {
      nearer.at_m <= spare.at_m and covers(nearer, spare.leg, found)
    }
  }

  decreases needed.size

  if needed.size == 0 { return }
  spares_split_the_hazards(needed[..needed.size - 1], found)
  only_spares_are_covered(needed[..needed.size - 1], found)
}
