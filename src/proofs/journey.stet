// How drives are put together.
part of journey

pub proof fn Journey.leads_to_itself(self, move: Move) {
  require @is_open(move)
  claim @leads(move, move)

  prove @joins(Drive { moves: [move] }, move, move)
}

pub proof fn Journey.takes_next(self, start: Int, move: Move, next: Move) {
  require @can_take(start, move) and @is_open(next) and next.follows(move)
  claim @can_take(start, next)

  prove every first: Move {
    if @leads(first, move) { @leads(first, next) }
  } by {
    prove every drive: Drive {
      if @joins(drive, first, move) { @leads(first, next) }
    } by {
      prove @joins(drive.then(next), first, next)
    }
  }
}

// Whether some drive begins with `first` and ends at the route's junction `end`.
pub spec fn Journey.gets_to(self, first: Move, end: Int) -> Bool {
  any last: Move { @leads(first, last) and @is_junction(last.to, end) }
}

pub proof fn Journey.gets_there_from_before(self, before: Move, move: Move, end: Int) {
  require @gets_to(move, end) and @is_open(before) and move.follows(before)
  claim @gets_to(before, end)

  prove every last: Move {
    if @leads(move, last) { @leads(before, last) }
  } by {
    prove every drive: Drive {
      if @joins(drive, move, last) { @leads(before, last) }
    } by {
      prove @joins(Drive { moves: [before] + drive.moves }, before, last)
    }
  }
}

pub proof fn Journey.stage_lasts_to_its_goal(self, start: Int, leg: Int) {
  require @next_junction() <= start and @stage_start(start) == start
  require start <= leg <= @furthest(start) + 1
  claim every i in start..leg + 1 {
    @stage_start(i) == if i <= @furthest(start) { start } else { i }
  }

  decreases leg - start

  if leg > start { @stage_lasts_to_its_goal(start, leg - 1) }
}

pub proof fn Journey.way_past_has_a_turnoff(self, obstacle: Int) {
  require @has_way_past(obstacle)
  claim @is_usable(@stage_start(obstacle), obstacle)

  if obstacle < @furthest(@next_junction()) { @stage_lasts_to_its_goal(@next_junction(), obstacle) }
}
