// Decides which roads are open to a truck.
import ./detours { Detour }
import ./hazard { Clearance, Hazard, Truck, WeightLimit }
import ./journey { Journey }
import ./notice { Notice }
import ./road { Name, Road }
import ./route { Route }

pub fn for_truck(
  truck: Truck,
  roads: [(Name, Road)],
  notices: [(Text, Notice)],
) -> List<(Name, Road)> {
  claim identical(result, roads.filter(((id, road)) => can_use(truck, id, road, notices)))
  claim if roads.all_distinct(named => named.0) { result.all_distinct(named => named.0) }
  claim every named in result {
    roads.has(named) and can_use(truck, named.0, named.1, notices)
  }

  claim every named in roads {
    if can_use(truck, named.0, named.1, notices) { result.has(named) }
  }

  var blocked = Set<Name>()
  for (_, notice) in notices {
    if notice.hazard.blocks(truck) { blocked.add(notice.spot.road) }
  }

  prove every (id, road) in roads {
    (fits(truck, road) and not blocked.has(id)) == can_use(truck, id, road, notices)
  }

  roads.filter(((id, road)) => fits(truck, road) and not blocked.has(id))
}

fn fits(truck: Truck, road: Road) -> Bool {
  is_too_low = road.clearance_cm is some(clearance_cm)
    and Hazard.low_bridge(Clearance { clearance_cm }).blocks(truck)

  is_too_weak =
    road.limit_kg is some(limit_kg) and Hazard.weight_limit(WeightLimit { limit_kg }).blocks(truck)

  not is_too_low and not is_too_weak
}

pub spec fn journey_of(
  route: Route,
  truck: Truck,
  roads: [(Name, Road)],
  notices: [(Text, Notice)],
) -> Journey {
  Journey { route, open: roads.filter(((id, road)) => can_use(truck, id, road, notices)) }
}

// These two say what's safe without `Hazard.blocks`, so that a slip there can't make them true.
pub spec fn is_safe(
  detour: Detour,
  truck: Truck,
  roads: [(Name, Road)],
  notices: [(Text, Notice)],
) -> Bool {
  every id in detour.roads {
    any named in roads { named.0 == id and can_use(truck, id, named.1, notices) }
  }
}

spec fn can_use(truck: Truck, id: Name, road: Road, notices: [(Text, Notice)]) -> Bool {
  (road.clearance_cm is none or road.clearance_cm is some(cm) and truck.height_cm < cm)
    and (road.limit_kg is none or road.limit_kg is some(kg) and truck.weight_kg <= kg)
    and every (_, notice) in notices { notice.spot.road != id or not notice.hazard.stops(truck) }
}
