import ./hazard { Clearance }

const way_round = DetourView {
  turnoff: "b",
  roads: ["ring"],
  unlisted_roads: 0,
  rejoin: "d",
  length_m: 9,
}

const sample = Entry {
  hazard: :low_bridge(Clearance { clearance_cm: 380 }),
  times: format.Flat(Times {}),
  spot: Spot { road: "cd", at_m: 0 },
  warn_at: Spot { road: "ab", at_m: 0 },
  advice: :take_detour,
  detour: way_round,
}

// A unit keeps what it has if the version is the same, so a stale part would never be mended.
test "a change to any part of an entry changes its version" {
  entries = [
    sample,
    Entry { ..sample, hazard: :low_bridge(Clearance { clearance_cm: 379 }) },
    Entry { ..sample, times: format.Flat(Times { starts_at: Moment.epoch() }) },
    Entry { ..sample, times: format.Flat(Times { ends_at: Moment.epoch() }) },
    Entry { ..sample, times: format.Flat(Times { ends_at: Moment.epoch() + 1us }) },
    Entry { ..sample, spot: Spot { road: "cd", at_m: 1 } },
    Entry { ..sample, warn_at: Spot { road: "ab", at_m: 1 } },
    Entry { ..sample, warn_at: Spot { road: "bc", at_m: 0 } },
    Entry { ..sample, advice: :no_detour_known },
    Entry { ..sample, detour: none },
    Entry { ..sample, detour: DetourView { ..way_round, turnoff: "a" } },
    Entry { ..sample, detour: DetourView { ..way_round, roads: ["lane"] } },
    Entry { ..sample, detour: DetourView { ..way_round, unlisted_roads: 1 } },
    Entry { ..sample, detour: DetourView { ..way_round, rejoin: "e" } },
    Entry { ..sample, detour: DetourView { ..way_round, length_m: 10 } },
  ]

  expect Set.of(entries.map(entry => entry.version())).size == entries.size
}

// Otherwise every unit would be sent all that it holds again.
test "an entry without times has the version that it had before there were any" {
  expect sample.version() == "60747c88ddb949f8"
}
