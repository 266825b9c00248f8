// The stored data, and the rules that every change to it follows.
import server/saved_state { Tx }
import server/store
import ./notice { Notice }
import ./road { Road }

pub const moderator_role = 1
pub const admin_role = 2

// These two quotas bound the search for detours.
const max_roads = 200_000
const max_roads_at_junction = 32

const max_notices_per_driver = 1000

pub data RoadIndexes { junction: store.Index<Text> }

pub RoadIndexes is store.Indexes<Text, Road> {
  fn add_keys(edit self, _id: Text, road: Road) {
    @junction.add(road.from)
    @junction.add(road.to)
  }
}

pub data NoticeIndexes { standing_on: store.Index<Text>, reporter: store.Index<Text> }

pub NoticeIndexes is store.Indexes<Text, Notice> {
  fn add_keys(edit self, _id: Text, notice: Notice) {
    @standing_on.add(notice.spot.road)
    @reporter.add(notice.reporter)
  }
}

pub type State {
  pub roads: store.Table<Text, Road, store.InMemory, RoadIndexes> = store.Table(),
  pub notices: store.Table<Text, Notice, store.InMemory, NoticeIndexes> = store.Table(),
}

pub State is store.Tables

pub const database = saved_state.Database<State>.new()

pub State is saved_state.Stored {
  keeps_members = true

  // A request may break a rule that has a message, and then gets 409.
  fn rules(before: State, after: State, edit tx: Tx) {
    State { roads: _, notices: _ } = after  // A new table won't compile until it's listed here.
    road_rules(before, after, edit tx)
    notice_rules(before, after, edit tx)
  }
}

fn road_rules(before: State, after: State, edit tx: Tx) {
  State { roads, notices, .. } = after

  by_moderator = roads.all_changes(before.roads, (_, _, _) => tx.role >= moderator_role)
  tx.guard_rule("only moderators change the road network", by_moderator)

  tx.guard_rule(
    "the network's size is limited",
    roads.size() <= max_roads,
    message: "The network can't have more than 200,000 roads.",
  )

  junctions_fit = roads.all_new_values(
    before.roads,
    road => (road.from, road.to),
    ((from, to)) => {
      roads.count_by(it => it.junction, from) <= max_roads_at_junction
        and roads.count_by(it => it.junction, to) <= max_roads_at_junction
    },
  )

  tx.guard_rule(
    "a junction's size is limited",
    junctions_fit,
    message: "A junction can't have more than 32 roads.",
  )

  spots_stay = roads.all_changes(before.roads, (id, old_road, new_road) => {
    (old_road is some(was) and new_road is some(now) and was.has_same_course(now))
      or notices.count_by(it => it.standing_on, id) == 0
  })

  tx.guard_rule(
    "a road isn't moved from under its notices",
    spots_stay,
    message: "Remove a road's notices before you delete it or change its ends or length.",
  )
}

fn notice_rules(before: State, after: State, edit tx: Tx) {
  State { roads, notices, .. } = after

  on_a_road = notices.all_new_values(
    before.notices,
    notice => notice.spot,
    spot => {
      roads.get(spot.road) is some(road) and spot.at_m <= road.length_m
    },
  )

  tx.guard_rule("a notice is on a road", on_a_road)

  within_quota = notices.all_new_values(
    before.notices,
    notice => notice.reporter,
    reporter => {
      notices.count_by(it => it.reporter, reporter) <= max_notices_per_driver
    },
  )

  tx.guard_rule(
    "a driver's notices are limited",
    within_quota,
    message: "A driver can't have more than 1,000 notices on file.",
  )
}
