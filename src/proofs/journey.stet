// How drives are put together.
part of journey

pub proof fn Journey.leads_to_itself(self, move: Move) {
  require @is_open(move)
  claim @leads(move, move)

  prove @joins(Drive { moves: [move] }, move, move)
}

pub proof fn Journey.takes_next(self, start: Int, move: Move, next: Move) {
  require @can_take(start, move) and @is_open(next) and next.follows(move)
  claim @can_take(start, next)

  prove every first: Move {
    if @leads(first, move) { @leads(first, next) }
  } by {
    prove every drive: Drive {
      if @joins(drive, first, move) { @leads(first, next) }
    } by {
      prove @joins(drive.then(next), first, next)
    }
  }
}
