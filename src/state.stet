// The stored data, and the rules that every change to it follows.
import server/saved_state { Tx }
import server/store
import ./road { Road }

pub const moderator_role = 1
pub const admin_role = 2

// These two quotas bound the search for detours.
const max_roads = 200_000
const max_roads_at_junction = 32

pub data RoadIndexes { junction: store.Index<Text> }

pub RoadIndexes is store.Indexes<Text, Road> {
  fn add_keys(edit self, _id: Text, road: Road) {
    @junction.add(road.from)
    @junction.add(road.to)
  }
}

pub type State { pub roads: store.Table<Text, Road, store.InMemory, RoadIndexes> = store.Table() }
pub State is store.Tables

pub const database = saved_state.Database<State>.new()

pub State is saved_state.Stored {
  keeps_members = true

  // A request may break a rule that has a message, and then gets 409.
  fn rules(before: State, after: State, edit tx: Tx) {
    State { roads } = after

    by_moderator = roads.all_changes(before.roads, (_, _, _) => tx.role >= moderator_role)
    tx.guard_rule("only moderators change the road network", by_moderator)

    tx.guard_rule(
      "the network's size is limited",
      roads.size() <= max_roads,
      message: "The network can't have more than 200,000 roads.",
    )

    junctions_fit = roads.all_new_values(
      before.roads,
      road => (road.from, road.to),
      ((from, to)) => {
        roads.count_by(it => it.junction, from) <= max_roads_at_junction
          and roads.count_by(it => it.junction, to) <= max_roads_at_junction
      },
    )

    tx.guard_rule(
      "a junction's size is limited",
      junctions_fit,
      message: "A junction can't have more than 32 roads.",
    )
  }
}
