// These tests break each rule in `State.rules` on purpose. The routes never do, so nothing else
// would notice if a rule were weakened or removed.
import /src/notice { Status, Verdict, notice_at }
import /src/road { Spot }

const main_street = Road { from: "a", to: "b", length_m: 1000 }

fn put_vote(edit state: State, driver: Str, verdict: Verdict) {
  state.votes.put(("n", driver), Vote { verdict, seen_at: Moment.epoch() })
}

fn set_status(edit state: State, status: Status) {
  expect state.notices.update("n", notice => notice.status = status)
}

fn small_state() -> State {
  var state = State {}
  state.roads.put("ab", main_street)
  state.roads.put("closed", Road { from: "c", to: "d", length_m: 1000 })
  state.notices.put("n", notice_at("closed", 500, :closure))
  put_vote(edit state, "ann", :confirm)
  state
}

// Returns whether the rules let this member make this edit to `small_state`.
fn is_allowed(user_id: Str, role: Int, make_edit: fn(edit State)) -> Bool {
  is_allowed_from(small_state(), user_id, role, make_edit)
}

fn is_allowed_from(before: State, user_id: Str, role: Int, make_edit: fn(edit State)) -> Bool {
  var after = copy before, tx = saved_state.fake_tx(user_id, Moment.epoch(), role)
  make_edit(edit after)
  saved_state.run_rules(before, after, edit tx)
  tx.broken_rule is none
}

test "only moderators change the road network" {
  role = each(0, 1, 2)
  expect is_allowed("ann", role, state => state.roads.put("other", main_street)) == (role > 0)
  expect is_allowed("ann", role, state => state.roads.remove("ab")) == (role > 0)
}

test "a junction has at most 32 roads, whichever way they run" {
  (added, leads_in) = (each(31, 32), each(true, false))
  expect (added == 31) == is_allowed(
    "mo",
    1,
    state => for i in 0..added {
      (from, to) = if leads_in { ("j{i}", "a") } else { ("a", "j{i}") }
      state.roads.put("r{i}", Road { from, to, length_m: 1 })
    },
  )
}

test "a road isn't moved from under its notices" {
  expect not is_allowed("mo", 1, state => state.roads.remove("closed"))
  expect not is_allowed("mo", 1, state => _ = state.roads.update("closed", road => road.to = "e"))
  expect not is_allowed(
    "mo",
    1,
    state => _ = state.roads.update("closed", road => road.length_m = 9),
  )
  expect is_allowed("mo", 1, state => _ = state.roads.update("closed", road => road.limit_kg = 9))
}

test "a notice is on a road" {
  expect is_allowed("ann", 0, state => state.notices.put("new", notice_at("ab", 1000, :closure)))
  expect not is_allowed(
    "ann",
    0,
    state => state.notices.put("new", notice_at("ab", 1001, :closure)),
  )
  expect not is_allowed(
    "ann",
    0,
    state => state.notices.put("new", notice_at("nowhere", 0, :closure)),
  )
}

test "a driver has at most 1,000 notices" {
  added = each(999, 1000)
  expect (added == 999) == is_allowed("ann", 0, state => {
    for i in 0..added { state.notices.put("{i}", notice_at("ab", 0, :closure)) }
  })
}

test "a driver casts only their own vote" {
  expect is_allowed("bo", 0, state => put_vote(edit state, "bo", :confirm))
  expect not is_allowed("bo", 2, state => put_vote(edit state, "cy", :confirm))
  expect not is_allowed("bo", 2, state => state.votes.remove(("n", "ann")))
}

test "a driver replaces only their own report" {
  report = Report {
    spot: Spot { road: "closed", at_m: 500 },
    hazard: :closure,
    seen_at: Moment.epoch(),
  }

  user_id = each("ann", "bo", "")
  may_put = is_allowed(user_id, 2, state => state.reports.put(("n", "ann"), report))

  var before = small_state()
  before.reports.put(("n", "ann"), report)
  may_remove = is_allowed_from(before, user_id, 2, state => state.reports.remove(("n", "ann")))
  expect may_put == (user_id == "ann") and may_remove == may_put
}

test "a notice is retracted just when it's disproved" {
  expect not is_allowed("ann", 0, state => put_vote(edit state, "ann", :dispute))
  expect not is_allowed("ann", 0, state => set_status(edit state, :retracted))
  expect not is_allowed("ann", 0, state => state.notices.remove("n"))
  expect is_allowed("ann", 0, state => {
    put_vote(edit state, "ann", :dispute)
    set_status(edit state, :retracted)
  })
}

test "a notice that someone confirms is only retracted by two disputes from no earlier" {
  cy_passed = each(-1s, 0s)
  var before = small_state()
  before.votes.put(("n", "cy"), Vote { verdict: :dispute, seen_at: Moment.epoch() + cy_passed })
  status = each(Status.standing, Status.retracted)
  may_be_saved = is_allowed_from(before, "bo", 0, state => {
    put_vote(edit state, "bo", :dispute)
    set_status(edit state, status)
  })

  expect may_be_saved == ((status is :retracted) == (cy_passed == 0s))
}

test "a notice that has ended doesn't come back" {
  var ended = small_state()
  set_status(edit ended, each(Status.retracted, Status.withdrawn))
  expect not is_allowed_from(
    ended,
    each("mo", "ann"),
    2,
    state => set_status(edit state, :standing),
  )
}

test "only its reporter withdraws a notice" {
  (user_id, role) = (each("ann", "bo", ""), each(0, 1, 2))
  var before = small_state()
  put_vote(edit before, "ann", each(Verdict.all))
  may_withdraw = is_allowed_from(before, user_id, role, state => set_status(edit state, :withdrawn))
  expect may_withdraw == (user_id == "ann")
}

test "a notice's reporter is whoever made it" {
  expect not is_allowed("bo", 2, state => state.notices.put("new", notice_at("ab", 0, :closure)))
  expect not is_allowed("bo", 2, state => _ = state.notices.update("n", it => it.reporter = "bo"))
}

test "a notice that another driver confirms isn't withdrawn" {
  verdict = each(Verdict.all)
  var before = small_state()
  put_vote(edit before, "bo", verdict)
  may_withdraw = is_allowed_from(before, "ann", 0, state => set_status(edit state, :withdrawn))
  expect may_withdraw == (verdict is :dispute)
}

test "only a moderator removes a notice" {
  role = each(0, 1)
  expect is_allowed("ann", role, state => set_status(edit state, :removed)) == (role == 1)
}

test "without times, only an old tip expires" {
  (is_tip, age) = (each(true, false), each(11h, 12h))
  var before = small_state()
  expect before.notices.update("n", notice => {
    notice.confirmed_at = Moment.epoch() - age
    if is_tip { notice.hazard = :parking_full }
  })

  may_expire = is_allowed_from(before, "", 0, state => set_status(edit state, :expired))
  expect may_expire == (is_tip and age == 12h)
}

test "a hazard doesn't expire before its end" {
  time_left = each(0s, 1us)
  var before = small_state()
  expect before.notices.update("n", notice => notice.times.ends_at = Moment.epoch() + time_left)
  may_expire = is_allowed_from(before, "", 0, state => set_status(edit state, :expired))
  expect may_expire == (time_left == 0s)
}

test "only a moderator sets, changes or clears a notice's times" {
  role = each(0, 1)
  tonight = Times { starts_at: Moment.epoch() + 9h, ends_at: Moment.epoch() + 17h }
  var timed = small_state()
  timed.notices.put("n", notice_at("closed", 500, :closure, tonight))

  (before, id, times) = each(
    (small_state(), "new", tonight),
    (small_state(), "n", tonight),
    (timed, "n", Times { ..tonight, starts_at: Moment.epoch() }),
    (timed, "n", Times {}),
  )

  expect (role == 1) == is_allowed_from(before, "ann", role, state => {
    state.notices.put(id, notice_at("closed", 500, :closure, times))
  })
}
