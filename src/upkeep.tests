import ./notice { Report }
import ./reporting
import ./road { Road, Spot }
import ./voting

test "nothing is kept of a forgotten notice" {
  now = Moment.epoch()
  var state = State {}, tx = saved_state.fake_tx("", now, 0)
  state.roads.put("ab", Road { from: "a", to: "b", length_m: 1000 })
  report = Report { spot: Spot { road: "ab", at_m: 0 }, hazard: :closure, seen_at: now }
  id = reporting.take_report(edit state, "n", "ann", report, now)
  voting.withdraw(edit state, id, "ann", now)
  forget(edit state, edit tx, id)
  expect (state.notices.size(), state.votes.size(), state.reports.size()) == (0, 0, 0)
}
