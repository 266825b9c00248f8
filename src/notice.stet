// A driver's report of something at a spot, and the votes that others cast on it.
import ./hazard { Hazard }
import ./road { Spot }

pub type Status = standing | retracted

// Times of sightings are when a driver was at the spot, which may be hours before they had signal.
pub data Notice {
  spot: Spot,
  hazard: Hazard,
  reporter: Text,
  reported_at: Moment,
  disputed_at: Moment? = none,  // The latest sighting that disputed it.
  status: Status = :standing,
}

pub type Verdict = confirm | dispute
pub data Vote { verdict: Verdict, seen_at: Moment }

// The reporter's own vote is among those that confirm.
pub data Tally { confirms: Int, disputes: Int }

pub fn Tally.disproves(self) -> Bool {
  // One driver can't overrule another.
  claim if result and @confirms >= 1 { @disputes >= 2 }

  @disputes > @confirms
}

// How far from a spot a driver may be, and still be passing it.
const passing_distance_m = 1000

pub fn Notice.is_passed_at(self, spot: Spot) -> Bool { @spot.is_within(passing_distance_m, spot) }

// How far apart two drivers may place the same thing.
const same_place_m = 200

pub fn Notice.is_about(self, spot: Spot, hazard: Hazard) -> Bool {
  @hazard == hazard and @spot.is_within(same_place_m, spot)
}

// Whether the notice has ended on evidence that's newer than a sighting of its hazard.
pub fn Notice.supersedes(self, seen_at: Moment) -> Bool {
  match @status {
    :standing => false
    :retracted => @disputed_at is some(disputed_at) and seen_at < disputed_at
  }
}
