import ./road { Name, Offset }

// For other modules' tests: a standing notice of what ann saw at the epoch.
pub fn notice_at(road: Name, at_m: Offset, hazard: Hazard, times: Times = Times {}) -> Notice {
  (spot, seen_at) = (Spot { road, at_m }, Moment.epoch())
  Notice { spot, hazard, reporter: "ann", reported_at: seen_at, confirmed_at: seen_at, times }
}
