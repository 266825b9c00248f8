// When a hazard is in force.
import error
import json { Json }
import ./hazard { Hazard }

// A missing time sets no bound.
pub data Times is Json { starts_at: Moment? = none, ends_at: Moment? = none }

pub fn Times.are_set(self) -> Bool { @starts_at is not none or @ends_at is not none }

pub fn Times.include(self, time: Moment) -> Bool {
  (@starts_at else time) <= time and (@ends_at is none or @ends_at is some(end) and time < end)
}

// Claims use this in place of `include`, so that a slip there can't make them true.
pub spec fn Times.are_in_force_at(self, time: Moment) -> Bool {
  not (@starts_at is some(start) and time < start) and not (@ends_at is some(end) and time >= end)
}

// Refuses times that a notice of this hazard can't be given.
pub fn Times.check(self, hazard: Hazard, now: Moment) {
  claim if succeeds and hazard is :parking_full { self == Times {} }
  claim if succeeds and @ends_at is some(end) {
    end > now and not (@starts_at is some(start) and end <= start)
  }

  if @are_set() and hazard.is_tip() { fail bad_times("A tip can't have times.") }
  if @ends_at is some(end) and end <= max(now, @starts_at else now) {
    fail bad_times("ends_at has to be later than both now and starts_at.")
  }

  if not can_be_shown(@starts_at) or not can_be_shown(@ends_at) {
    fail bad_times("In UTC, a time has to be in the years 0 to 9999.")
  }
}

pub fn bad_times(why: error.Sentence) -> error.Error { error.bad_request(why, code: "bad_times") }

const year_0 = Moment.from_seconds(-62_167_219_200)
const year_10000 = Moment.from_seconds(253_402_300_800)

// An offset can put a time in a year that RFC 3339 can't write, and units couldn't read the reply.
fn can_be_shown(time: Moment?) -> Bool { year_0 <= (time else return true) < year_10000 }
