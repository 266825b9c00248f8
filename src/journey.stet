// What a truck can drive, in the terms of README.md. Only claims use this, and it knows nothing of
// how detours are searched for.
part proofs/journey

import ./road { Name, Road }
import ./route { Route }

// `open` is all the roads that the truck can use. The route's junctions are known by number.
pub spec data Journey { route: Route, open: List<(Name, Road)> }

// Whether each id means just one road, whether it's open or on the route.
pub spec fn Journey.has_clear_ids(self) -> Bool {
  @open.all_distinct(named => named.0) and every leg in @route.legs {
    every (id, road) in @open { id != leg.id or road == leg.road }
  }
}

pub spec fn Journey.is_blocked(self, leg: Int) -> Bool {
  0 <= leg < @route.legs.size and every (id, _) in @open { id != @route.legs[leg].id }
}

pub spec fn Journey.is_junction(self, name: Name, junction: Int) -> Bool {
  @route.is_junction(name, junction)
}

// Driving one road from end to end.
pub data Move { road: Name, from: Name, to: Name, length_m: Int }

pub spec fn Move.is_along(self, id: Name, road: Road) -> Bool {
  @road == id
    and @length_m == road.length_m
    and ((@from == road.from and @to == road.to)
      or (@from == road.to and @to == road.from and not road.one_way))
}

pub spec fn Journey.is_open(self, move: Move) -> Bool {
  any (id, road) in @open { move.is_along(id, road) }
}

pub spec fn Journey.is_leg(self, move: Move, leg: Int) -> Bool {
  0 <= leg < @route.legs.size and move.road == @route.legs[leg].id and @is_junction(move.from, leg)
}

// A truck can't make a U-turn, so it never heads straight back to the junction that it came from.
pub spec fn Move.follows(self, before: Move) -> Bool { @from == before.to and @to != before.from }

// Whether a truck that has come along the route to `junction` can make this move next.
pub spec fn Journey.leaves(self, move: Move, junction: Int) -> Bool {
  @is_junction(move.from, junction) and not @is_junction(move.to, junction - 1)
}

pub spec data Drive { moves: List<Move> }

pub spec fn Journey.joins(self, drive: Drive, first: Move, last: Move) -> Bool {
  moves = drive.moves
  moves.size > 0
    and moves[0] == first
    and moves[moves.size - 1] == last
    and (every move in moves { @is_open(move) })
    and every i in 1..moves.size { moves[i].follows(moves[i - 1]) }
}

pub spec fn Drive.then(self, move: Move) -> Drive { Drive { moves: @moves + [move] } }

pub spec fn Drive.ends_with(self, rest: Drive) -> Bool {
  skipped = @moves.size - rest.moves.size
  skipped >= 0 and every i, move in rest.moves { move == @moves[skipped + i] }
}

// Whether some drive begins with `first` and ends with `last`.
pub spec fn Journey.leads(self, first: Move, last: Move) -> Bool {
  opaque

  claim if result { @is_open(first) and @is_open(last) }

  any drive: Drive { @joins(drive, first, last) }
}

// Whether a truck that has come along the route to junction `start` can go on to make this move.
pub spec fn Journey.can_take(self, start: Int, move: Move) -> Bool {
  any first: Move { @leaves(first, start) and @leads(first, move) }
}

pub spec fn Journey.can_reach(self, start: Int, end: Int) -> Bool {
  any last: Move { @can_take(start, last) and @is_junction(last.to, end) }
}

// The last of the route's junctions that a truck can get to from `start`.
pub spec fn Journey.furthest(self, start: Int) -> Int {
  opaque

  claim result == start or (start < result <= @route.legs.size and @can_reach(start, result))
  claim every end in result + 1..@route.legs.size + 1 { not @can_reach(start, end) }

  var furthest = start
  for end in start + 1..@route.legs.size + 1 {
    if @can_reach(start, end) { furthest = end }
  }

  furthest
}

// Whether a truck from `start` can come to `junction` along the route, and get from there as far as
// it could from anywhere.
pub spec fn Journey.can_turn_off(self, start: Int, junction: Int) -> Bool {
  opaque

  claim if result { start <= junction < @furthest(start) }

  start <= junction < @furthest(start)
    and @can_reach(junction, @furthest(start))
    and (junction == start
      or any move: Move { @is_leg(move, junction - 1) and @can_take(start, move) })
}

// A truck that has entered its first road has passed that turnoff.
pub spec fn Journey.next_junction(self) -> Int {
  if @route.driven_m > 0 { 1 } else { 0 }
}

// The junction from which a leg is planned. That's the truck's next, until a leg that no drive gets
// past, and then it's as if the truck had got through.
pub spec fn Journey.stage_start(self, leg: Int) -> Int {
  claim @next_junction() <= result <= max(leg, @next_junction())
  decreases max(leg, 0)

  if leg <= @next_junction() { return @next_junction() }
  start = @stage_start(leg - 1)
  if @furthest(start) < leg { leg } else { start }
}

// Whether the truck can use `turnoff` to get past the leg `obstacle`.
pub spec fn Journey.is_usable(self, turnoff: Int, obstacle: Int) -> Bool {
  start = @stage_start(obstacle)
  turnoff <= obstacle < @furthest(start) and @can_turn_off(start, turnoff)
}

// Whether any drive at all takes the truck from before the leg `obstacle` to a junction after it.
pub spec fn Journey.has_way_past(self, obstacle: Int) -> Bool {
  @next_junction() <= obstacle and any end in obstacle + 1..@route.legs.size + 1 {
    @can_reach(@next_junction(), end) or @can_reach(@stage_start(obstacle), end)
  }
}
