// Why each obstacle gets the right detour.
part of warnings

proof fn blocks_its_leg(
  concern: Concern,
  route: Route,
  truck: Truck,
  roads: [(Name, Road)],
  notices: [(Text, Notice)],
) {
  require route.is_on(roads)
    and is_ahead(concern, route, truck, notices)
    and concern.hazard is not :parking_full
  claim journey_of(route, truck, roads, notices).is_blocked(concern.leg)
}

proof fn last_detour_is_from_last_turnoff(
  warning: Warning,
  route: Route,
  found: [Detour],
  journey: Journey,
) {
  require journey.is_blocked(warning.leg) and is_well_placed(warning, route, found)
  require detours.are_in_order(found) and detours.misses_no_turnoff(found, warning.leg, journey)
  require every detour in found {
    detours.has_usable_turnoffs(detour, journey) and detours.moves_over_open_legs(detour, journey)
  }

  claim has_last_detour(warning, found, journey)

  unfold detours.misses_no_turnoff(found, warning.leg, journey)
  prove warning.hazard is :parking_full or warning.detour == last_skipping(warning.leg, found)

  if journey.has_way_past(warning.leg) { journey.way_past_has_a_turnoff(warning.leg) }
}
