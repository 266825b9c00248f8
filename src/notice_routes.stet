// The routes for notices.
import error
import format
import json { Json }
import server/http { Request, Response, SignedIn, Staff }
import server/verbs { Verbs }
import ./hazard { Hazard }
import ./notice { Notice, Report, Status, Tally, Verdict, Vote, time_seen }
import ./outdated
import ./road { Name, Offset, Spot }
import ./road_routes { Paging }
import ./state { database, moderator_role, State }
import ./times { Times }
import ./voting { standing_notice }

pub fn add_routes(edit router: http.Router<Text>) {
  router.write("POST /notices", post_report)
  router.write("PUT /notices/:id/vote", put_vote)
  router.write("PUT /notices/:id/times", set_times)
  router.write("POST /notices/:id/withdraw", withdraw)
  router.write("DELETE /notices/:id", remove)
  router.read("GET /notices/:id", show)
  router.read("GET /roads/:id/notices", list)
}

// This leaves out who reported it, which would tell others where that driver was.
pub data NoticeView is Json {
  id: Text,
  road: Name,
  at_m: Offset,
  hazard: Hazard,
  times: format.Flat<Times>,
  reported_at: Moment,
  status: Status,
  confirms: Int,
  disputes: Int,
}

pub fn view(state: State, id: Str) -> NoticeView {
  Notice { spot, hazard, times, reported_at, status, .. } = error.found(state.notices.get(id))
  Tally { confirms, disputes } = state.tally(id)
  NoticeView {
    id,
    road: spot.road,
    at_m: spot.at_m,
    hazard,
    times: format.Flat(times),
    reported_at,
    status,
    confirms,
    disputes,
  }
}

// How far ahead of ours a unit's clock may be.
const clock_tolerance = 5m

fn check_clock(seen_at: Moment?, now: Moment) {
  claimed = seen_at else now
  error.check(claimed <= now + clock_tolerance, "seen_at is in the future.", code: "future_time")
}

fn check_spot(state: State, spot: Spot) {
  road = state.roads.get(spot.road)
    else fail error.bad_request("There is no such road.", code: "unknown_road")
  error.check(spot.at_m <= road.length_m, "at_m is past the end of the road.", code: "off_road")
}

data NewReport is Json {
  road: Name,
  at_m: Offset,
  hazard: Hazard,
  seen_at: Moment? = none,
  times: format.Flat<Times>,
}

fn post_report(caller: SignedIn<Text>, request: Request, new: NewReport) -> Response {
  database.write(request, caller, (state, tx) => {
    times = new.times.value
    if times.are_set() and tx.role < moderator_role {
      fail error.forbidden("Only a moderator sets a notice's times.")
    }

    spot = Spot { road: new.road, at_m: new.at_m }
    report = Report { spot, hazard: new.hazard, seen_at: new.seen_at, times }
    answer_report(edit state, tx.new_id(), tx.user_id, report, tx.now)
  })
}

fn answer_report(
  edit state: State,
  new_id: Str,
  driver: Str,
  report: Report,
  now: Moment,
) -> Response {
  check_spot(state, report.spot)
  report.times.check(report.hazard, now)
  check_clock(report.seen_at, now)
  id = voting.take_report(edit state, new_id, driver, report, now)
  http.json_of(if id == new_id { 201 } else { 200 }, view(state, id))
}

// `road` and `at_m` are where the driver was.
data NewVote is Json { verdict: Verdict, road: Name, at_m: Offset, seen_at: Moment? = none }

fn put_vote(caller: SignedIn<Text>, request: Request, id: Str, new: NewVote) -> Response {
  database.write(request, caller, (state, tx) => {
    vote = Vote { verdict: new.verdict, seen_at: time_seen(new.seen_at, tx.now) }
    notice = voting.notice_to_vote_on(state, id, vote)
    spot = Spot { road: new.road, at_m: new.at_m }
    check_spot(state, spot)
    check_clock(new.seen_at, tx.now)
    voting.check_at_spot(notice, spot)
    as_report = Report { spot: notice.spot, hazard: notice.hazard, seen_at: new.seen_at }
    if vote.verdict is :confirm {
      sighting = as_report.sighting(tx.now)
      outdated.refuse_too_old(sighting, tx.now)
      outdated.refuse_cleared(state, tx.user_id, sighting)
    } else {
      outdated.refuse_early_dispute(notice, vote.seen_at, own: state.votes.get((id, tx.user_id)))
    }

    voting.check_in_force(notice, vote)
    if notice.status is :retracted {
      return answer_report(edit state, tx.new_id(), tx.user_id, as_report, tx.now)
    }

    voting.cast(edit state, id, tx.user_id, vote, tx.now)
    http.json_of(200, view(state, id))
  })
}

fn set_times(caller: Staff<Text>, request: Request, id: Str, times: Times) -> Response {
  database.write(request, caller, (state, tx) => {
    notice = standing_notice(state, id)
    times.check(notice.hazard, tx.now)
    state.notices.put(id, Notice { ..notice, times })
    http.json_of(200, view(state, id))
  })
}

fn withdraw(caller: SignedIn<Text>, request: Request, id: Str) -> Response {
  database.write(request, caller, (state, tx) => {
    voting.withdraw(edit state, id, tx.user_id, tx.now)
    http.json_of(200, view(state, id))
  })
}

fn remove(caller: Staff<Text>, request: Request, id: Str) -> Response {
  database.write(request, caller, (state, tx) => {
    var notice = standing_notice(state, id)
    notice.end(:removed, tx.now)
    state.notices.put(id, notice)
    http.empty(204)
  })
}

fn show(_: SignedIn<Text>, id: Str) -> NoticeView { view(database.state(), id) }

data NoticePage { notices: List<NoticeView>, next: Text? }
NoticePage is Json { writes_null = true }

fn list(_: SignedIn<Text>, request: Request, id: Name, paging: Paging) -> NoticePage {
  database.read(request, state => {
    if not state.roads.has(id) { fail error.not_found() }
    rows = state.notices.all_with_key(it => it.standing_on, id)
    page = rows.page(paging.from, paging.limit, (notice_id, _) => view(state, notice_id))
    NoticePage { notices: page.items, next: page.next }
  })
}
