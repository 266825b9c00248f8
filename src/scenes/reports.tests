// Making a notice, and merging reports of the same thing.
import tasks
import server/scenarios { anonymous }
import /src/times { Times }
import ./networks { with_long_haul, with_road }
import ./requests {
  closure, expect_refused, log_in, low_bridge, parking_full, report, sign_up, standing_of,
}

test "a driver's report is shown to others" with scenarios {
  with_road(() => {
    (ann, bo) = (sign_up("ann"), sign_up("bo"))
    made = report(ann, low_bridge, "ab", 4000)
    expect made.status() == 201
    expect bo.get("/notices/{made.text_at("id")}").json_at("hazard") == low_bridge
    expect bo.get("/roads/ab/notices").int_at("notices.0.at_m") == 4000
    expect_refused(anonymous().get("/roads/ab/notices"), 401, "bad_key")
    expect_refused(log_in("boss").delete("/roads/ab"), 409, "conflict")
  })
}

test "a report has to be of a real place, time and hazard" with scenarios {
  with_road(() => {
    ann = sign_up("ann")
    expect_refused(report(ann, closure, "zz", 0), 400, "unknown_road")
    expect_refused(report(ann, closure, "ab", 10_001), 400, "off_road")
    expect_refused(report(ann, closure, "ab", 0, Clock.now() + 1h), 400, "future_time")
    expect_refused(report(ann, `{"kind":"low_bridge"}`, "ab", 0), 400, "bad_request")
    expect report(ann, parking_full, "ab", 10_000, Clock.now() + 1m).status() == 201
  })
}

test "a report with several faults is refused for the first" with scenarios {
  with_long_haul((boss, unit) => {
    (ahead, over) = (Clock.now() + 1h, Times { ends_at: Clock.now() - 1h })
    expect_refused(report(unit.driver, closure, "zz", 10_000, ahead, over), 403, "forbidden")
    expect_refused(report(boss, closure, "zz", 10_000, ahead, over), 400, "unknown_road")
    expect_refused(report(boss, closure, "cd", 100_001, ahead, over), 400, "off_road")
    expect_refused(report(boss, closure, "cd", 10_000, ahead, over), 400, "bad_times")
    expect_refused(report(boss, closure, "cd", 10_000, ahead), 400, "future_time")
  })
}

test "a second report of the same thing confirms the first" with scenarios {
  with_road(() => {
    (ann, bo) = (sign_up("ann"), sign_up("bo"))
    id = report(ann, low_bridge, "ab", 4000).text_at("id")
    expect standing_of(report(ann, low_bridge, "ab", 3900)) == "standing 1:0"

    again = report(bo, low_bridge, "ab", 4200)
    expect again.status() == 200 and again.text_at("id") == id
    expect standing_of(again) == "standing 2:0"

    expect report(bo, low_bridge, "ab", 4201).status() == 201
    expect report(bo, low_bridge.replace("380", "370"), "ab", 4000).status() == 201
  })
}

// That's so whichever was seen first, and whichever comes first along the road.
test "a report between two notices confirms the one that the service got first" with scenarios {
  (ann_m, bob_m, cyd_m) = each((3000, 3300, 3190), (3300, 3000, 3110))
  bob_delay = each(0s, 1h)
  with_road(() => {
    first = report(sign_up("ann"), closure, "ab", ann_m)
    second = report(sign_up("bob"), closure, "ab", bob_m, Clock.now() - bob_delay)
    expect first.status() == 201 and second.status() == 201

    between = report(sign_up("cyd"), closure, "ab", cyd_m)
    expect between.status() == 200 and between.text_at("id") == first.text_at("id")
  })
}

// This runs many times, with a crash, a power loss or a failing disk at each write in turn.
test "whatever fails, an acknowledged report is kept, and a retry counts once" with scenarios {
  with_road(() => {
    drivers = [sign_up("ann"), sign_up("bo")]
    replies = simulate(() => tasks.map_index(2, i => report(drivers[i], closure, "ab", 4000)))
    for reply in replies {
      if reply.end is :status(200 | 201) {
        expect drivers[0].get("/notices/{reply.text_at("id")}").int_at("confirms")
          >= reply.int_at("confirms")
      }
    }

    for driver in drivers {
      expect report(driver, closure, "ab", 4000).status() is 200 | 201
    }

    saved = drivers[0].get("/roads/ab/notices")
    expect saved.int_at("notices.size") == 1 and saved.int_at("notices.0.confirms") == 2
  })
}
