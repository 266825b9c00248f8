// What drivers report, and which trucks it stops.
import json { Json }
import ./road { Centimeters, Kilograms }

pub data Truck is Json { height_cm: Centimeters, weight_kg: Kilograms }

pub data Clearance { clearance_cm: Centimeters }
pub data WeightLimit { limit_kg: Kilograms }

pub type Hazard = closure | low_bridge(Clearance) | weight_limit(WeightLimit) | parking_full
pub Hazard is Json { tag = :member("kind") }

// A tip is only a convenience, and stops nobody.
pub fn Hazard.is_tip(self) -> Bool {
  match self {
    :parking_full => true
    :closure | :low_bridge(_) | :weight_limit(_) => false
  }
}

// A truck has to be lower than a bridge, but may weigh just as much as a limit.
pub fn Hazard.blocks(self, truck: Truck) -> Bool {
  claim if @is_tip() { not result }

  match self {
    :closure => true
    :low_bridge(bridge) => truck.height_cm >= bridge.clearance_cm
    :weight_limit(limit) => truck.weight_kg > limit.limit_kg
    :parking_full => false
  }
}

// Claims use this in place of `blocks`, so that a slip there can't make them true.
pub spec fn Hazard.stops(self, truck: Truck) -> Bool {
  not match self {
    :closure => false
    :low_bridge(bridge) => truck.height_cm < bridge.clearance_cm
    :weight_limit(limit) => truck.weight_kg <= limit.limit_kg
    :parking_full => true
  }
}

// What stops a truck also stops any that's as tall and as heavy.
pub proof fn larger_trucks_are_blocked_too(hazard: Hazard, small: Truck, large: Truck) {
  require small.height_cm <= large.height_cm and small.weight_kg <= large.weight_kg
  claim if hazard.blocks(small) { hazard.blocks(large) }
}

test "a truck at a bridge's height is blocked, and one at a weight limit isn't" {
  truck = Truck { height_cm: 400, weight_kg: 36_000 }
  expect Hazard.low_bridge(Clearance { clearance_cm: 400 }).blocks(truck)
  expect not Hazard.low_bridge(Clearance { clearance_cm: 401 }).blocks(truck)
  expect Hazard.weight_limit(WeightLimit { limit_kg: 35_999 }).blocks(truck)
  expect not Hazard.weight_limit(WeightLimit { limit_kg: 36_000 }).blocks(truck)
  expect Hazard.closure.blocks(truck) and not Hazard.parking_full.blocks(truck)
}
