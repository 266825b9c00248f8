// Expires old tips and hazards whose end has come, and forgets notices that ended long ago.
import server/http
import server/jobs
import server/saved_state { Tx }
import ./state { database, State }

pub fn add_jobs(edit router: http.Router<Text>) {
  router.background(() => {
    jobs.when_due(database, state => state.notices.times(it => it.expires), expire)
  })

  router.background(() => {
    jobs.when_due(database, state => state.notices.times(it => it.forgotten), forget)
  })
}

fn expire(edit state: State, edit tx: Tx, id: Str) {
  var notice = state.notices.get(id) else panic("a row that's due is there")
  if not notice.is_due_to_expire(tx.now) {
    panic("only a notice whose time is up is due to expire")
  }

  notice.end(:expired, tx.now)
  state.notices.put(id, notice)
}

fn forget(edit state: State, edit _tx: Tx, id: Str) {
  if state.notices.get(id)?.status == some(:standing) { panic("a standing notice isn't due") }
  state.notices.remove(id)
  _ = state.votes.remove_range(:under(id))
  _ = state.reports.remove_range(:under(id))
}
