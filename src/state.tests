// These tests break each rule in `State.rules` on purpose. The routes never do, so nothing else
// would notice if a rule were weakened or removed.

const main_street = Road { from: "a", to: "b", length_m: 1000 }

fn small_state() -> State {
  var state = State {}
  state.roads.put("ab", main_street)
  state
}

// Returns whether the rules let this member make this edit to `small_state`.
fn is_allowed(user_id: Str, role: Int, make_edit: fn(edit State)) -> Bool {
  before = small_state()
  var after = copy before, tx = saved_state.fake_tx(user_id, Moment.epoch(), role)
  make_edit(edit after)
  saved_state.run_rules(before, after, edit tx)
  tx.broken_rule is none
}

test "only moderators change the road network" {
  role = each(0, 1, 2)
  expect is_allowed("ann", role, state => state.roads.put("other", main_street)) == (role > 0)
  expect is_allowed("ann", role, state => state.roads.remove("ab")) == (role > 0)
}

test "a junction has at most 32 roads, whichever way they run" {
  (added, leads_in) = (each(31, 32), each(true, false))
  expect (added == 31) == is_allowed(
    "mo",
    1,
    state => for i in 0..added {
      (from, to) = if leads_in { ("j{i}", "a") } else { ("a", "j{i}") }
      state.roads.put("r{i}", Road { from, to, length_m: 1 })
    },
  )
}
