// How drives are put together.
part of journey

pub proof fn Journey.leads_to_itself(self, move: Move) {
  require @is_open(move)
  claim @leads(move, move)

  prove @joins(Drive { moves: [move] }, move, move)
}

pub proof fn Journey.takes_next(self, start: Int, move: Move, next: Move) {
  require @can_take(start, move) and @is_open(next) and next.follows(move)
  claim @can_take(start, next)

  prove every first: Move {
    if @leads(first, move) { @leads(first, next) }
  } by {
    prove every drive: Drive {
      if @joins(drive, first, move) { @leads(first, next) }
    } by {
      prove @joins(drive.then(next), first, next)
    }
  }
}

// Whether some drive begins with `first` and ends at the route's junction `end`.
pub spec fn Journey.gets_to(self, first: Move, end: Int) -> Bool {
  any last: Move { @leads(first, last) and @is_junction(last.to, end) }
}

pub proof fn Journey.gets_there_from_before(self, before: Move, move: Move, end: Int) {
  require @gets_to(move, end) and @is_open(before) and move.follows(before)
  claim @gets_to(before, end)

  prove every last: Move {
    if @leads(move, last) { @leads(before, last) }
  } by {
    prove every drive: Drive {
      if @joins(drive, move, last) { @leads(before, last) }
    } by {
      prove @joins(Drive { moves: [before] + drive.moves }, before, last)
    }
  }
}

pub proof fn Journey.stage_lasts_to_its_goal(self, start: Int, leg: Int) {
  require @next_junction() <= start and @stage_start(start) == start
  require start <= leg <= @furthest(start) + 1
  claim every i in start..leg + 1 {
    @stage_start(i) == if i <= @furthest(start) { start } else { i }
  }

  decreases leg - start

  if leg > start { @stage_lasts_to_its_goal(start, leg - 1) }
}

pub proof fn Journey.way_past_has_a_turnoff(self, obstacle: Int) {
  require @has_way_past(obstacle)
  claim @is_usable(@stage_start(obstacle), obstacle)

  if obstacle < @furthest(@next_junction()) { @stage_lasts_to_its_goal(@next_junction(), obstacle) }
}

spec fn Journey.along(self, leg: Int) -> Move {
  own = @route.legs[leg.clamp(0, @route.legs.size - 1)]
  Move { road: own.id, from: own.from(), to: own.to(), length_m: own.road.length_m }
}

proof fn Journey.drives_open_leg(self, leg: Int) {
  require @has_clear_ids() and 0 <= leg < @route.legs.size and not @is_blocked(leg)

  spec move = @along(leg)
  claim @is_open(move)
    and @is_leg(move, leg)
    and @leaves(move, leg)
    and @is_junction(move.to, leg + 1)
  claim @leads(move, move)

  @leads_to_itself(move)
}

spec fn Journey.arrives(self, start: Int, junction: Int) -> Bool {
  junction == start or any move: Move { @is_leg(move, junction - 1) and @can_take(start, move) }
}

proof fn Journey.arrives_by_open_legs(self, start: Int, from: Int, to: Int) {
  require @has_clear_ids() and 0 <= from <= to <= @route.legs.size and @arrives(start, from)
  require every leg in from..to { not @is_blocked(leg) }
  claim @arrives(start, to)
  decreases to - from

  if from == to { return }
  @drives_open_leg(from)
  prove every move: Move {
    if @is_leg(move, from - 1) and @can_take(start, move) { @can_take(start, @along(from)) }
  } by {
    @takes_next(start, move, @along(from))
  }

  @arrives_by_open_legs(start, from + 1, to)
}

proof fn Journey.reaches_by_open_legs(self, from: Int, to: Int, end: Int) {
  require @has_clear_ids() and 0 <= from <= to <= @route.legs.size and @can_reach(to, end)
  require every leg in from..to { not @is_blocked(leg) }
  claim @can_reach(from, end)
  decreases to - from

  if from == to { return }
  @reaches_by_open_legs(from + 1, to, end)
  @drives_open_leg(from)
  prove every move: Move {
    if @leaves(move, from + 1) and @gets_to(move, end) { @gets_to(@along(from), end) }
  } by {
    @gets_there_from_before(@along(from), move, end)
  }
}

// Along open legs, each junction between two usable turnoffs is one too.
pub proof fn Journey.turns_off_between(self, start: Int, from: Int, junction: Int, to: Int) {
  require @has_clear_ids() and 0 <= from <= junction <= to
  require @can_turn_off(start, from) and @can_turn_off(start, to)
  require every leg in from..to { not @is_blocked(leg) }
  claim @can_turn_off(start, junction)

  @arrives_by_open_legs(start, from, junction)
  @reaches_by_open_legs(junction, to, @furthest(start))
}

// If the next leg were open, the truck could take it, unless it had just come from that leg's end.
pub proof fn Journey.stops_at_blocked_leg(self, start: Int) {
  require @has_clear_ids() and 0 <= start < @route.legs.size

  spec goal = @furthest(start)
  claim goal == @route.legs.size or @is_blocked(goal)

  if goal == @route.legs.size or @is_blocked(goal) { return }
  @drives_open_leg(goal)
  prove every last: Move {
    if @can_take(start, last) and @is_junction(last.to, goal) { @can_reach(start, goal + 1) }
  } by {
    if @along(goal).follows(last) {
      @takes_next(start, last, @along(goal))
    } else {
      @has_come_through(start, last, goal + 1)
    }
  }
}

proof fn Journey.has_come_through(self, start: Int, last: Move, junction: Int) {
  require @can_take(start, last) and @is_junction(last.from, junction) and junction != start
  claim @can_reach(start, junction)

  prove every first: Move {
    if @leaves(first, start) and @leads(first, last) { @can_reach(start, junction) }
  } by {
    prove every drive: Drive {
      if @joins(drive, first, last) { @can_reach(start, junction) }
    } by {
      before = drive.moves[drive.moves.size - 2]
      prove @joins(Drive { moves: drive.moves[..drive.moves.size - 1] }, first, before)
      prove @leads(first, before)  // That move ends at the junction.
    }
  }
}
