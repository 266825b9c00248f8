import ./notice { Verdict }

type Driver = ann | bo | cy | di
type Minute = Int where 0 <= it <= 3
data Pass { driver: Driver, verdict: Verdict, minute: Minute }

test "the tally is of each driver's latest pass, until the disputes outnumber the rest" (
  passes: List<Pass>,
) {
  var state = State {}
  sent = Report { spot: Spot { road: "ab", at_m: 0 }, hazard: :closure, seen_at: Moment.epoch() }
  _ = report(edit state, "n", "ann", sent, Moment.epoch())

  var history: List<Pass> = [Pass { driver: :ann, verdict: :confirm, minute: 0 }]
  for pass in passes {
    seen_at = Moment.epoch() + 1m * pass.minute
    cast(edit state, "n", pass.driver.name, Vote { verdict: pass.verdict, seen_at }, seen_at)
    history.push(pass)

    in_order = history.sorted_by(past => past.minute)
    verdicts = Driver.all.filter_map(driver => {
      in_order.last_where(past => past.driver == driver)?.verdict
    })

    confirms = verdicts.count(verdict => verdict is :confirm)
    disputes = verdicts.size - confirms
    expect state.tally("n").confirms == confirms and state.tally("n").disputes == disputes
    expect (state.notices.get("n")?.status == some(:retracted)) == (disputes > confirms)
    if disputes > confirms { return }
  }
}
