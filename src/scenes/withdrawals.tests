// Taking back a report.
import tasks
import server/scenarios { TestClient, anonymous, day, power_loss, start, wait }
import /src/times { Times }
import ./cab_unit { Unit, removal_of }
import ./networks { round_cd, with_long_haul }
import ./requests {
  closure, expect_refused, log_in, parking_full, report, sign_up, standing_of, tomorrow, vote,
  withdraw,
}

// Runs a scene on the long haul, with the id of a closure on cd that ann has just reported.
fn with_anns_closure(scene: fn(TestClient, Text, edit Unit)) {
  with_long_haul((_, unit) => {
    ann = copy unit.driver
    scene(ann, report(ann, closure, "cd", 50_000).text_at("id"), edit unit)
  })
}

test "a withdrawn notice leaves the unit and the list, for good" with scenarios {
  with_anns_closure((ann, id, unit) => {
    expect unit.check_in().text_at("add.0.id") == id
    withdrawn = withdraw(ann, id)
    expect withdrawn.status() == 200 and withdrawn.text_at("status") == "withdrawn"

    told = unit.check_in()
    expect told.json_at("remove") == removal_of(id, "withdrawn") and told.int_at("add.size") == 0
    expect ann.get("/roads/cd/notices").int_at("notices.size") == 0

    power_loss()
    start([])
    expect ann.get("/notices/{id}").body == withdrawn.body
    expect unit.warnings().is_empty()
  })
}

test "a withdrawn closure opens its road to detours" with scenarios {
  with_long_haul((_, unit) => {
    anns = report(unit.driver, closure, "ring", 50_000).text_at("id")
    bobs = report(sign_up("bob"), closure, "cd", 50_000).text_at("id")
    expect unit.check_in().text_at("add.0.advice") == "no_detour_known"

    expect withdraw(unit.driver, anns).status() == 200
    told = unit.check_in()
    expect told.json_at("remove") == removal_of(bobs, "changed")
      and told.text_at("add.0.id") == bobs
    expect told.json_at("add.0.warn_at") == `{"road":"bc","at_m":98000}`
    expect told.text_at("add.0.detour.turnoff") == "c"
    expect told.json_at("add.0.detour.roads") == `["ring"]`
  })
}

test "a withdrawn hazard gives its slot to a tip, which can be withdrawn too" with scenarios {
  with_anns_closure((ann, id, unit) => {
    bob = sign_up("bob")
    tip = report(bob, parking_full, "bc", 50_000).text_at("id")
    unit.capacity = 1
    full = unit.check_in()
    expect full.text_at("add.0.id") == id and full.json_at("left_out") == `{"hazards":0,"tips":1}`

    expect withdraw(ann, id).status() == 200
    told = unit.check_in()
    expect told.json_at("remove") == removal_of(id, "withdrawn") and told.text_at("add.0.id") == tip
    expect told.json_at("left_out") == `{"hazards":0,"tips":0}`

    expect withdraw(bob, tip).status() == 200
    expect unit.check_in().json_at("remove") == removal_of(tip, "withdrawn")
  })
}

test "only its reporter withdraws a notice, and only while it stands" with scenarios {
  with_anns_closure((ann, id, _) => {
    (bob, boss) = (sign_up("bob"), log_in("boss"))
    for other in [bob, boss] { expect_refused(withdraw(other, id), 403, "forbidden") }
    expect_refused(withdraw(anonymous(), id), 401, "bad_key")
    expect_refused(withdraw(ann, "nothing"), 404, "not_found")
    expect standing_of(ann.get("/notices/{id}")) == "standing 1:0"

    expect withdraw(ann, id).status() == 200
    expect_refused(withdraw(ann, id), 409, "ended")
    expect_refused(vote(bob, id, "dispute", "cd", 50_000), 409, "ended")
    expect_refused(boss.delete("/notices/{id}"), 409, "ended")
    for other in [bob, boss] { expect_refused(withdraw(other, id), 403, "forbidden") }
    expect standing_of(ann.get("/notices/{id}")) == "withdrawn 1:0"
  })
}

test "a disputed notice can be withdrawn" with scenarios {
  with_anns_closure((ann, id, _) => {
    expect standing_of(vote(sign_up("bob"), id, "dispute", "cd", 50_000)) == "standing 1:1"
    withdrawn = withdraw(ann, id)
    expect withdrawn.status() == 200 and standing_of(withdrawn) == "withdrawn 1:1"
  })
}

test "a notice can't be withdrawn while another driver stands by it" with scenarios {
  with_anns_closure((ann, id, unit) => {
    bob = sign_up("bob")
    confirmed = if each(true, false) {
      vote(bob, id, "confirm", "cd", 50_000)
    } else {
      report(bob, closure, "cd", 50_100)
    }

    expect standing_of(confirmed) == "standing 2:0"
    expect_refused(withdraw(ann, id), 409, "confirmed")
    expect_refused(withdraw(bob, id), 403, "forbidden")
    expect bob.get("/notices/{id}").body == confirmed.body and unit.warnings() == [round_cd]

    expect standing_of(vote(bob, id, "dispute", "cd", 50_000)) == "standing 1:1"
    expect standing_of(withdraw(ann, id)) == "withdrawn 1:1"
  })
}

test "a notice isn't withdrawn if its only confirmation is another driver's" with scenarios {
  with_anns_closure((ann, id, _) => {
    _ = vote(sign_up("bob"), id, "confirm", "cd", 50_000)
    expect standing_of(vote(ann, id, "dispute", "cd", 50_000)) == "standing 1:1"
    expect_refused(withdraw(ann, id), 409, "confirmed")
  })
}

test "a withdrawn notice is kept for 30 days" with scenarios {
  with_long_haul((boss, _) => {
    id = report(boss, closure, "cd", 50_000, times: Times { ends_at: tomorrow(9h) }).text_at("id")
    wait(1h)
    expect withdraw(boss, id).status() == 200
    wait(30 * day - 1m)
    expect log_in("ann").get("/notices/{id}").text_at("status") == "withdrawn"
    wait(2m)
    expect_refused(withdraw(log_in("boss"), id), 404, "not_found")
  })
}

test "a withdrawal that races another driver's report never loses that report" with scenarios {
  with_anns_closure((ann, id, unit) => {
    (bob, seen_at) = (sign_up("bob"), Clock.now() - 1m)
    replies = simulate(only: [], () => tasks.map_index(2, i => {
      if i == 0 { withdraw(ann, id) } else { report(bob, closure, "cd", 50_000, seen_at) }
    }))

    expect (replies[0].status(), replies[1].status()) is (200, 201) | (409, 200)
    expect unit.warnings() == [round_cd]
    expect unit.ask().text_at("add.0.id") == replies[1].text_at("id")
  })
}

test "whatever fails, an acknowledged withdrawal is kept, and a retry is safe" with scenarios {
  with_anns_closure((ann, id, unit) => {
    reply = simulate(() => withdraw(ann, id))
    again = withdraw(ann, id)
    if reply.end is :status(200) or again.status() != 200 { expect_refused(again, 409, "ended") }
    expect standing_of(ann.get("/notices/{id}")) == "withdrawn 1:0" and unit.warnings().is_empty()
  })
}
