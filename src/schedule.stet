// When a truck could be on each road, and so which hazards it can't meet.
import json { Json }
import ./distances
import ./notice { Notice }
import ./road { Name, Road }
import ./route { Route }
import ./times { bad_times }

pub type Speed = Int where 1 <= it <= 200

// `arrives_by` is the latest that the truck will finish its route, with any rests and detours.
pub data Timing is Json { top_speed_kmh: Speed, arrives_by: Moment, leaves_at: Moment? = none }

pub type Schedule {
  leaves_at: Moment,
  arrives_by: Moment,
  top_speed_kmh: Speed,
  meters_to: Map<Name, Int>,
}

pub fn Schedule.new(timing: Timing, route: Route, roads: [(Name, Road)], now: Moment) -> Schedule {
  proved require roads.all_distinct(named => named.0)
  claim succeeds == (timing.arrives_by > now and timing.arrives_by > (timing.leaves_at else now))
  claim every notice: Notice {
    if succeeds and timing.could_meet(notice, route, roads, now) { not result.ignores(notice) }
  }

  Timing { top_speed_kmh, arrives_by, .. } = timing
  leaves_at = timing.leaves_at else now
  if arrives_by <= max(now, leaves_at) {
    fail bad_times("arrives_by has to be later than both now and leaves_at.")
  }

  Schedule { leaves_at, arrives_by, top_speed_kmh, meters_to: distances.to_roads(route, roads) }
}

// The microseconds that a meter takes at 1 km/h.
const micros_per_meter = 3_600_000

// Whether the notice starts after the truck has arrived, or ends by its road's earliest time.
pub fn Schedule.ignores(self, notice: Notice) -> Bool {
  if notice.times.starts_at is some(start) and start > @arrives_by { return true }
  end = notice.times.ends_at else return false

  // The truck never gets to a road that no way leads to.
  meters = @meters_to.get(notice.spot.road) else return true

  // This multiplies by the speed, since dividing would round.
  i128((end - @leaves_at).micros()) * @top_speed_kmh <= i128(meters) * micros_per_meter
}

// Whether a truck that leaves no earlier, drives no faster and arrives no later than it said could
// be on the notice's road at a time when it's in force.
pub spec fn Timing.could_meet(
  self,
  notice: Notice,
  route: Route,
  roads: [(Name, Road)],
  now: Moment,
) -> Bool {
  any time: Moment {
    any meters: Int {
      elapsed_us = time.micros() - (@leaves_at else now).micros()
      notice.times.are_in_force_at(time)
        and time <= @arrives_by
        and meters * 1h.micros() <= elapsed_us * @top_speed_kmh * 1000
        and distances.can_be_on(notice.spot.road, meters, route, roads)
    }
  }
}
