// A driver's report of something at a spot, and the votes that others cast on it.
import error
import server/store
import ./hazard { Hazard }
import ./road { Spot }
import ./times { Times }

pub type Status = standing | retracted | removed | expired | withdrawn

// Times of sightings are when a driver was at the spot, which may be hours before they had signal.
pub data Notice {
  spot: Spot,
  hazard: Hazard,
  reporter: Text,
  reported_at: Moment,
  confirmed_at: Moment,  // The latest sighting that confirmed it.
  status: Status = :standing,
  ended_at: Moment? = none,
  times: Times = Times {},
}

pub Notice is store.Row { removed = ["disputed_at"] }

pub fn Notice.end(edit self, status: Status, now: Moment) {
  require status is not :standing

  @status = status
  @ended_at = now
}

const tip_lifetime = 12h

// Only a tip expires from age. Trucks that take a detour never confirm a hazard, however real it
// is.
pub fn Notice.expires_at(self) -> Moment? {
  if @status is not :standing { return none }
  if @hazard.is_tip() { @confirmed_at + tip_lifetime } else { @times.ends_at }
}

pub fn Notice.is_due_to_expire(self, now: Moment) -> Bool {
  claim if result and @hazard is :parking_full { now >= @confirmed_at + 12h }
  claim if result and @hazard is not :parking_full { @times.ends_at is some(end) and now >= end }

  @expires_at() is some(time) and time <= now
}

// An ended notice is kept for a while, to tell units why it's gone and to refuse late reports.
pub const kept_after_ending = 30 * 24h

pub fn Notice.forgotten_at(self) -> Moment? { (try @ended_at) + kept_after_ending }

pub type Verdict = confirm | dispute
pub data Vote { verdict: Verdict, seen_at: Moment }

// The reporter's own vote is among those that confirm.
pub data Tally { confirms: Int, disputes: Int }

// How far from a spot a driver may be, and still be passing it.
const passing_distance_m = 1000

pub fn Notice.is_passed_at(self, spot: Spot) -> Bool { @spot.is_within(passing_distance_m, spot) }

// How far apart two drivers may place the same thing.
const same_place_m = 200

// What a driver says that they saw, by a report or by a confirmation. A confirmation's has its
// notice's spot and hazard, and no times.
pub data Sighting { spot: Spot, hazard: Hazard, seen_at: Moment, times: Times = Times {} }

// A report just as its unit sent it.
pub data Report { spot: Spot, hazard: Hazard, seen_at: Moment?, times: Times = Times {} }

pub fn Report.sighting(self, now: Moment) -> Sighting {
  Sighting { spot: @spot, hazard: @hazard, seen_at: time_seen(@seen_at, now), times: @times }
}

// How far ahead of ours a unit's clock may be.
const clock_tolerance = 5m

pub fn check_clock(seen_at: Moment?, now: Moment) {
  claimed = seen_at else now
  error.check(claimed <= now + clock_tolerance, "seen_at is in the future.", code: "future_time")
}

// Returns when a driver was at a spot, given what their unit says.
pub fn time_seen(seen_at: Moment?, now: Moment) -> Moment { min(seen_at else now, now) }

pub fn Notice.is_about(self, sighting: Sighting) -> Bool {
  claim if result and sighting.times == Times {} { @times.are_in_force_at(sighting.seen_at) }
  claim if result and sighting.times != Times {} { @times == sighting.times }

  is_same_time = if sighting.times.are_set() {
    @times == sighting.times
  } else {
    @times.include(sighting.seen_at)
  }

  @hazard == sighting.hazard and @spot.is_within(same_place_m, sighting.spot) and is_same_time
}
