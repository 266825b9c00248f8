import ./reporting
import ./road { Road }

type Driver = ann | bo | cy | di | ed
type Minute = Int where 0 <= it <= 3
data Pass { driver: Driver, verdict: Verdict, minute: Minute }

test "the tally is of each driver's latest pass, until the notice is disproved" (
  passes: List<Pass>,
) {
  var state = State {}
  state.roads.put("ab", Road { from: "a", to: "b", length_m: 1000 })
  report = Report { spot: Spot { road: "ab", at_m: 0 }, hazard: :closure, seen_at: Moment.epoch() }
  _ = reporting.take_report(edit state, "n", "ann", report, Moment.epoch())

  var history: List<Pass> = [Pass { driver: :ann, verdict: :confirm, minute: 0 }]
  for pass in passes {
    seen_at = Moment.epoch() + 1m * pass.minute
    cast(edit state, "n", pass.driver.name, Vote { verdict: pass.verdict, seen_at }, seen_at)
    history.push(pass)

    in_order = history.sorted_by(past => past.minute)
    counted = Driver.all.filter_map(driver => {
      copy (try in_order.last_where(past => past.driver == driver))
    })

    confirms = counted.filter(past => past.verdict is :confirm).map(past => past.minute)
    disputes = counted.filter(past => past.verdict is :dispute).map(past => past.minute)
    expect state.tally("n").confirms == confirms.size and state.tally("n").disputes == disputes.size

    is_disproved = disputes.size > confirms.size and match confirms.max() {
      some(latest) => disputes.count(minute => minute >= latest) >= 2
      none => true
    }

    expect (state.notices.get("n")?.status == some(:retracted)) == is_disproved
    if is_disproved { return }
  }
}
