// How reports and votes change the stored notices.
import ./hazard { Hazard }
import ./notice { Notice, Vote }
import ./road { Spot }
import ./state { State }

// Files a notice under `id`, with its reporter's vote to confirm it.
pub fn report(
  edit state: State,
  id: Str,
  driver: Str,
  spot: Spot,
  hazard: Hazard,
  seen_at: Moment,
) {
  state.notices.insert(id, Notice { spot, hazard, reporter: driver, reported_at: seen_at })
  cast(edit state, id, driver, Vote { verdict: :confirm, seen_at })
}

// Records a driver's vote on a standing notice, and retracts the notice if that disproves it. Of a
// driver's votes, only the one from their latest pass counts, in whatever order they arrive.
pub fn cast(edit state: State, id: Str, driver: Str, vote: Vote) {
  require state.notices.get(id)?.status == some(:standing)
  claim state.votes.differs_only_at(old state.votes, (id, driver))

  if state.votes.get((id, driver)) is some(earlier) and earlier.seen_at > vote.seen_at { return }
  state.votes.put((id, driver), vote)

  is_disproved = state.tally(id).disproves()
  _ = state.notices.update(id, notice => {
    if vote.verdict is :dispute {
      notice.disputed_at = max(notice.disputed_at else vote.seen_at, vote.seen_at)
    }

    if is_disproved { notice.status = :retracted }
  })
}
