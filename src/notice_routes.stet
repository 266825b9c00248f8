// The routes for notices.
import error
import format
import json { Json }
import server/http { Request, Response, SignedIn, Staff }
import server/verbs { Verbs }
import ./hazard { Hazard }
import ./notice { Notice, Report, Status, Tally, Verdict }
import ./reporting
import ./road { Name, Offset, Spot }
import ./road_routes { Paging }
import ./state { database, moderator_role, State }
import ./times { Times }
import ./voting { Ballot, standing_notice }

pub fn add_routes(edit router: http.Router<Text>) {
  router.write("POST /notices", post_report)
  router.write("PUT /notices/:id/vote", put_vote)
  router.write("PUT /notices/:id/times", set_times)
  router.write("POST /notices/:id/withdraw", withdraw)
  router.write("DELETE /notices/:id", remove)
  router.read("GET /notices/:id", show)
  router.read("GET /roads/:id/notices", list)
}

// This leaves out who reported it, which would tell others where that driver was.
pub data NoticeView is Json {
  id: Text,
  road: Name,
  at_m: Offset,
  hazard: Hazard,
  times: format.Flat<Times>,
  reported_at: Moment,
  status: Status,
  confirms: Int,
  disputes: Int,
}

pub fn view(state: State, id: Str) -> NoticeView {
  Notice { spot, hazard, times, reported_at, status, .. } = error.found(state.notices.get(id))
  Tally { confirms, disputes } = state.tally(id)
  NoticeView {
    id,
    road: spot.road,
    at_m: spot.at_m,
    hazard,
    times: format.Flat(times),
    reported_at,
    status,
    confirms,
    disputes,
  }
}

fn reply_with(state: State, id: Str, is_new: Bool = false) -> Response {
  http.json_of(if is_new { 201 } else { 200 }, view(state, id))
}

data NewReport is Json {
  road: Name,
  at_m: Offset,
  hazard: Hazard,
  seen_at: Moment? = none,
  times: format.Flat<Times>,
}

fn post_report(caller: SignedIn<Text>, request: Request, new: NewReport) -> Response {
  database.write(request, caller, (state, tx) => {
    times = new.times.value
    if times.are_set() and tx.role < moderator_role {
      fail error.forbidden("Only a moderator sets a notice's times.")
    }

    spot = Spot { road: new.road, at_m: new.at_m }
    report = Report { spot, hazard: new.hazard, seen_at: new.seen_at, times }
    new_id = tx.new_id()
    id = reporting.take_report(edit state, new_id, tx.user_id, report, tx.now)
    reply_with(state, id, is_new: id == new_id)
  })
}

// `road` and `at_m` are where the driver was.
data NewVote is Json { verdict: Verdict, road: Name, at_m: Offset, seen_at: Moment? = none }

fn put_vote(caller: SignedIn<Text>, request: Request, id: Str, new: NewVote) -> Response {
  database.write(request, caller, (state, tx) => {
    spot = Spot { road: new.road, at_m: new.at_m }
    ballot = Ballot { verdict: new.verdict, spot, seen_at: new.seen_at }
    match voting.judge(state, id, tx.user_id, ballot, tx.now) {
      :vote(vote) => {
        voting.cast(edit state, id, tx.user_id, vote, tx.now)
        reply_with(state, id)
      }
      :report(report) => {
        new_id = tx.new_id()
        other_id = reporting.take_late_confirmation(edit state, new_id, tx.user_id, report, tx.now)
        reply_with(state, other_id, is_new: other_id == new_id)
      }
    }
  })
}

fn set_times(caller: Staff<Text>, request: Request, id: Str, times: Times) -> Response {
  database.write(request, caller, (state, tx) => {
    notice = standing_notice(state, id)
    times.check(notice.hazard, tx.now)
    state.notices.put(id, Notice { ..notice, times })
    reply_with(state, id)
  })
}

fn withdraw(caller: SignedIn<Text>, request: Request, id: Str) -> Response {
  database.write(request, caller, (state, tx) => {
    voting.withdraw(edit state, id, tx.user_id, tx.now)
    reply_with(state, id)
  })
}

fn remove(caller: Staff<Text>, request: Request, id: Str) -> Response {
  database.write(request, caller, (state, tx) => {
    var notice = standing_notice(state, id)
    notice.end(:removed, tx.now)
    state.notices.put(id, notice)
    http.empty(204)
  })
}

fn show(_: SignedIn<Text>, id: Str) -> NoticeView { view(database.state(), id) }

data NoticePage { notices: List<NoticeView>, next: Text? }
NoticePage is Json { writes_null = true }

fn list(_: SignedIn<Text>, request: Request, id: Name, paging: Paging) -> NoticePage {
  database.read(request, state => {
    if not state.roads.has(id) { fail error.not_found() }
    rows = state.notices.all_with_key(it => it.standing_on, id)
    page = rows.page(paging.from, paging.limit, (notice_id, _) => view(state, notice_id))
    NoticePage { notices: page.items, next: page.next }
  })
}
