// Proves that what a reply says of a notice doesn't depend on who reported it or voted on it.
// Nothing calls this code. main.tests checks the same of every route, on the whole server.
import error
import ./notice_routes { NoticeView }
import ./state { State }

type Outcome = shown(NoticeView) | refused(error.Error)

fn outcome(state: State, id: Str) -> Outcome {
  :shown(notice_routes.view(state, id) catch refusal { return :refused(refusal) })
}

pub fn reporter_is_hidden(edit state: State, asked_id: Str, id: Str, other: Text) -> ProofOnly<Bool>
    fails nothing {
  claim result

  before = outcome(state, asked_id)
  _ = state.notices.update(id, notice => notice.reporter = other)
  after = outcome(state, asked_id)
  proof_only(identical(before, after))
}

// The same vote is cast by another driver instead.
pub fn voter_is_hidden(
  edit state: State,
  asked_id: Str,
  id: Str,
  voter: Str,
  other: Str,
) -> ProofOnly<Bool> fails nothing {
  claim result

  vote = state.votes.get((id, voter)) else return proof_only(true)
  if state.votes.has((id, other)) { return proof_only(true) }
  before = outcome(state, asked_id)
  state.votes.remove((id, voter))
  state.votes.put((id, other), vote)
  after = outcome(state, asked_id)
  proof_only(identical(before, after))
}
