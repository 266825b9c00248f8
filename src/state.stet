// The stored tables and their indexes.
part state/rules, state/tally

import error
import server/saved_state { Tx }
import server/store
import ./notice { Notice, Report, Tally, Verdict, Vote }
import ./road { Name, Road, Spot }
import ./times { Times }

pub const moderator_role = 1
pub const admin_role = 2

pub data RoadIndexes { junction: store.Index<Text> }

pub RoadIndexes is store.Indexes<Name, Road> {
  fn add_keys(edit self, _id: Name, road: Road) {
    @junction.add(road.from)
    @junction.add(road.to)
  }
}

pub data Expiry {}

pub data NoticeIndexes {
  standing_on: store.Index<Text>,
  ended_on: store.Index<Text>,
  reporter: store.Index<Text>,
  expires: store.Due<Expiry>,
  forgotten: store.Due,
}

pub NoticeIndexes is store.Indexes<Text, Notice> {
  fn add_keys(edit self, _id: Text, notice: Notice) {
    road = notice.spot.road
    if notice.status is :standing { @standing_on.add(road) } else { @ended_on.add(road) }
    @reporter.add(notice.reporter)
    @expires.add(notice.expires_at())
    @forgotten.add(notice.forgotten_at())
  }
}

pub data VoteIndexes { confirming: store.Index<Text>, disputing: store.Index<Text> }

pub VoteIndexes is store.Indexes<(Text, Text), Vote> {
  fn add_keys(edit self, key: (Text, Text), vote: Vote) {
    match vote.verdict {
      :confirm => @confirming.add(key.0)
      :dispute => @disputing.add(key.0)
    }
  }
}

// A pass is a driver, a road and a `seen_at`.
pub data ReportIndexes { pass: store.Index<(Text, Text, Moment)> }

pub ReportIndexes is store.Indexes<(Text, Text), Report> {
  fn add_keys(edit self, key: (Text, Text), report: Report) {
    if report.seen_at is some(seen_at) { @pass.add((key.1, report.spot.road, seen_at)) }
  }
}

pub type State {
  pub roads: store.Table<Name, Road, store.InMemory, RoadIndexes> = store.Table(),
  pub notices: store.Table<Text, Notice, store.InMemory, NoticeIndexes> = store.Table(),

  // The key is the notice and the driver, so nobody has two votes on one notice.
  pub votes: store.Table<(Text, Text), Vote, store.InMemory, VoteIndexes> = store.Table(),

  // Each driver's last report of each notice, if it had a `seen_at`. The key is as for a vote.
  pub reports: store.Table<(Text, Text), Report, store.InMemory, ReportIndexes> = store.Table(),
}

pub State is store.Tables

pub const database = saved_state.Database<State>.new()

pub fn State.check_spot(self, spot: Spot) {
  road = @roads.get(spot.road)
    else fail error.bad_request("There is no such road.", code: "unknown_road")
  error.check(spot.at_m <= road.length_m, "at_m is past the end of the road.", code: "off_road")
}
