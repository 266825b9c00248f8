// Sends reports again in random scenes, and checks the answers against a list of what was sent.
import random
import server/scenarios { Reply, TestClient, wait }
import /src/times { Times }
import ./networks { with_road }
import ./requests {
  closure, expect_refused, log_in, parking_full, report, set_times, sign_up, vote, withdraw,
}

data Filed { driver: Int, hazard: Text, at_m: Int, seen_at: Moment?, times: Times }

fn Filed.send(self, drivers: [TestClient]) -> Reply {
  report(drivers[@driver], @hazard, "ab", @at_m, @seen_at, times: @times)
}

// Reports often differ in just one field, and a clock may be fast. Driver 0 is a moderator.
fn random_report(edit rng: random.Rng) -> Filed {
  (driver, minute) = (rng.below(3), Clock.now().round_down(1m))
  Filed {
    driver,
    hazard: if rng.below(4) == 0 { parking_full } else { closure },
    at_m: 4000 + 150 * rng.below(3),
    seen_at: if rng.below(6) == 0 { none } else { minute + 2m * (rng.below(3) - 1) },
    times: if driver == 0 and rng.below(3) == 0 { Times { starts_at: minute } } else { Times {} },
  }
}

// Does something to the notice that a report made or confirmed, or lets a tip expire.
fn Filed.follow_up(self, id: Str, drivers: [TestClient], edit rng: random.Rng) {
  match rng.below(12) {
    0 | 1 => _ = withdraw(drivers[@driver], id)
    2 => _ = drivers[0].delete("/notices/{id}")
    3 | 4 => _ = set_times(drivers[0], id, Times { starts_at: Clock.now() + 1h })
    5 => _ = set_times(drivers[0], id, Times { ends_at: Clock.now() + 500ms })
    6 => wait(12h)
    else => _ = vote(drivers[rng.below(3)], id, "dispute", "ab", 4000, @seen_at)
  }
}

test "whatever has happened since a report, its copy changes nothing" (seed: u64) with scenarios {
  set_time_limit(120s)
  with_road(() => {
    drivers = [log_in("boss"), sign_up("ann"), sign_up("bob")]
    var rng = random.new(seed)
    var last_reports = List<(Text, Filed)>()  // Each driver's last of each notice.
    for _ in 0..60 {
      wait(1s)
      var filed = random_report(edit rng)
      if not last_reports.is_empty() and rng.below(2) == 0 {
        (id, earlier) = last_reports[rng.below(last_reports.size)]
        earlier.follow_up(id, drivers, edit rng)
        wait(1s)
        filed = earlier
      }

      standing = drivers[0].get("/roads/ab/notices").body
      reply = filed.send(drivers)
      if filed.seen_at is not none
          and last_reports.first_where(it => it.1 == filed) is some((id, _)) {
        expect drivers[0].get("/roads/ab/notices").body == standing
        if standing.contains(id) {
          expect reply.status() == 200 and reply.text_at("id") == id
        } else {
          expect_refused(reply, 409, "outdated")
        }
      } else if reply.status() is 200 | 201 {
        last_reports.retain(it => it.0 != reply.text_at("id") or it.1.driver != filed.driver)
        last_reports.push((reply.text_at("id"), filed))
      }
    }
  })
}
