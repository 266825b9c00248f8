// How a network's ways and junctions stand for a journey's moves.
part of network

spec fn have_distinct_legs(ways: [Way]) -> Bool {
  every j, way in ways {
    if way.is_leg {
      way.to == way.from + 1 and every i in 0..j { not ways[i].is_leg or ways[i].from != way.from }
    }
  }
}

proof fn legs_have_one_way(ways: [Way], names: [Name], journey: Journey) {
  require journey.has_clear_ids()
    and are_numbered(names, journey)
    and are_ways_of(ways, names, journey)
  claim have_distinct_legs(ways)

  prove every way in ways {
    if way.is_leg { way.to == way.from + 1 }
  }
}

pub proof fn Network.ways_are_moves(self, way: Int) {
  require 0 <= way < @ways.size

  spec move = @ways[way].move
  claim @ways[way].road < @journey.open.size and @journey.is_open(move)
  claim @ways[way].length_m == move.length_m
  claim move.is_along(@journey.open[@ways[way].road].0, @journey.open[@ways[way].road].1)
  claim every next in 0..@ways.size { @leads_to(way, next) == @ways[next].move.follows(move) }
  claim every junction in 0..@legs.size + 1 {
    @journey.is_junction(move.to, junction) == (@ways[way].to == junction)
      and @journey.leaves(move, junction) == @is_exit(way, junction)
  }
}

pub proof fn Network.lists_its_ways(self, junction: Int) {
  require 0 <= junction < @junctions.size
  claim every way: Size {
    @junctions[junction].leaving.has(way) == (way < @ways.size and @ways[way].from == junction)
      and @junctions[junction].arriving.has(way) == (way < @ways.size and @ways[way].to == junction)
  }
}

pub spec fn Network.way_of(self, move: Move) -> Int {
  @ways.find_where(way => way.move == move) else -1
}

pub proof fn Network.has_way(self, move: Move) {
  require @journey.is_open(move)
  claim 0 <= @way_of(move) < @ways.size and @ways[@way_of(move)].move == move
}

// `group` has a flag for each way.
pub spec fn Network.is_among(self, move: Move, group: [Bool]) -> Bool {
  any way in 0..min(@ways.size, group.size) { group[way] and @ways[way].move == move }
}

pub spec fn Network.is_closed(self, group: [Bool]) -> Bool {
  group.size == @ways.size and every way in 0..@ways.size {
    every next in 0..@ways.size {
      if group[way] and @leads_to(way, next) { group[next] }
    }
  }
}

// No drive leaves a group of ways that has all that they lead to.
pub proof fn Network.stays_among(self, group: [Bool], way: Int, last: Move) {
  require @is_closed(group) and 0 <= way < @ways.size and group[way]
  require @journey.leads(@ways[way].move, last)
  claim @is_among(last, group)

  prove every drive: Drive {
    if @journey.joins(drive, @ways[way].move, last) { @is_among(last, group) }
  } by {
    @drives_among(group, way, drive, last, drive.moves.size - 1)
  }
}

proof fn Network.drives_among(self, group: [Bool], way: Int, drive: Drive, last: Move, step: Int) {
  require @is_closed(group) and 0 <= way < @ways.size and group[way]
  require @journey.joins(drive, @ways[way].move, last) and 0 <= step < drive.moves.size
  claim @is_among(drive.moves[step], group)
  decreases step

  if step == 0 { return }
  @drives_among(group, way, drive, last, step - 1)
}

pub proof fn Network.legs_are_moves(self, leg: Int) {
  require 0 <= leg < @legs.size
  claim (@legs[leg] is none) == @journey.is_blocked(leg)
  claim if @legs[leg] is some(way) {
    way < @ways.size and @ways[way].from == leg and @ways[way].to == leg + 1
  }

  claim every way in 0..@ways.size {
    (@legs[leg] == some(way)) == @journey.is_leg(@ways[way].move, leg)
      and (@legs[leg] == some(way)) == (@ways[way].is_leg and @ways[way].from == leg)
  }

  prove every way in @ways { way.is_of(@names, @journey) }
  prove every way in @ways {
    @journey.is_leg(way.move, leg) == (way.is_leg and way.from == leg)
  }

  own = @journey.route.legs[leg]
  if not @journey.is_blocked(leg) {
    move = Move { road: own.id, from: own.from(), to: own.to(), length_m: own.road.length_m }
    prove move.is_along(own.id, own.road) and @journey.is_leg(move, leg)
    @has_way(move)
  }
}
