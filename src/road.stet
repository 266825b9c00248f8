// The roads that moderators enter. A junction is just a name that roads share.
import json { Json }

const name_bytes = ascii_set_where(c => c is 'a'..='z' | 'A'..='Z' | '0'..='9' | '-' | '_')

// The id of a road or a junction.
pub type Name = Text
  where 1 <= it.size <= 40 and it.bytes.all(byte => name_bytes.has(byte)),
    "must be 1 to 40 letters, digits, hyphens or underscores"

pub type Length = Int where 1 <= it <= 2_000_000
pub type Offset = Int where 0 <= it <= 2_000_000
pub type Centimeters = Int where 1 <= it <= 10_000
pub type Kilograms = Int where 1 <= it <= 10_000_000

// The stretch between two junctions, with no turnoff along it.
pub data Road {
  from: Name,
  to: Name,
  length_m: Length,
  one_way: Bool = false,
  has_signal: Bool = false,  // There is coverage along all of it.
  clearance_cm: Centimeters? = none,
  limit_kg: Kilograms? = none,
} where from != to, "a road must join two different junctions"

pub Road is Json

// A place on a road, measured from its `from` end whichever way a truck is going.
pub data Spot is Json { road: Name, at_m: Offset }

// Whether spots on one of these roads mean the same on the other.
pub fn Road.has_same_course(self, other: Road) -> Bool {
  @from == other.from and @to == other.to and @length_m == other.length_m
}

pub fn Spot.is_within(self, distance_m: Int, other: Spot) -> Bool {
  @road == other.road and (@at_m - other.at_m).abs() <= distance_m
}
