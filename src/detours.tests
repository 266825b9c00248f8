import random
import ./road { Offset }

// A road is written as the junctions that it joins: "ab" runs both ways, and "a>b" one way. It's as
// many kilometers long as it has dots after that, plus one.
fn parse(written: Str) -> (Name, Road) {
  ends = written.trim_chars(".")
  (
    written.replace(">", "-").replace(".", "_"),
    Road {
      from: ends[..1],
      to: ends[ends.size - 1..],
      length_m: 1000 * (1 + written.count(".")),
      one_way: written.contains(">"),
    },
  )
}

// The route starts at "a", and a leg that begins with ! is blocked.
fn detours_on(legs: Str, others: Str, driven_m: Offset = 0) -> List<Text> {
  route = Route("a", legs.words().map(leg => parse(leg.trim_prefix("!"))), driven_m)
  open = "{legs} {others}".words().filter(road => not road.starts_with("!")).map(parse)
  find(route, open).map(detour => {
    roads = detour.roads.join(" ").replace("-", ">").replace("_", ".")
    "{detour.turnoff}-{detour.rejoin}: {roads}"
  })
}

test "the last turnoff wins, even if an earlier one is shorter" {
  expect detours_on("ab bc !cd de", "ad bx... xd") == ["1-3: bx... xd"]
}

test "a dead end, a wrong-way road and a U-turn aren't detours" {
  expect detours_on("ab bc !cd", "ad cx d>b") == ["0-3: ad"]
  expect detours_on("a>b !b>c", "b>a ac") == ["0-2: ac"]
  expect detours_on("ab !bc", "bx").is_empty()
}

test "a truck that has passed the turnoff can only get back to it by a loop" {
  expect detours_on("ab !bc", "ac", driven_m: 1).is_empty()
  expect detours_on("ab !bc", "ac bx xy yb", driven_m: 1) == ["1-2: bx xy yb ab ac"]
}

test "a detour is the shortest, and rejoins the route instead of replacing it" {
  expect detours_on("ab !bc cd... de...", "bx xc by. yc be...") == ["1-2: bx xc"]
}

test "a way round one obstacle doesn't count if it leads into a trap" {
  expect detours_on("a>b !b>c c>d d>e !e>f", "b>e c>f a>f") == ["0-5: a>f"]
}

test "obstacles on both sides of an impassable one still get their detours" {
  expect detours_on("!ab bc !cd de !ef", "ab. ef.") == ["0-1: ab.", "4-5: ef."]
}

test "a turnoff doesn't move back to where it would be a U-turn" {
  expect detours_on("ab bc cd !de", "d>b a>e", driven_m: 1) == ["3-4: d>b ab a>e"]
  expect detours_on("ab bc cd !de", "d>b a>e") == ["0-4: a>e"]
}

test "a turnoff doesn't move back over or to the end of a blocked or skipped leg" {
  expect detours_on("!a>b b>c c>d !d>e", "d>b b>e", driven_m: 1) == ["3-4: d>b b>e"]
  expect detours_on("!a>b b>c c>d !d>e", "d>b b>e") == ["3-4: d>b b>e"]
  expect detours_on("!a>b b>c c>d d>e !e>f", "a>c e>c c>f").last() == some("4-5: e>c c>f")
  expect detours_on("a>b !b>c c>d !d>e", "b>c. d>a a>e").last() == some("3-4: d>a a>e")
}

test "each of two turnoffs moves back, unless the first's detour skips the leg before the second" {
  legs = "a>b b>c !c>d d>e e>f f>g !g>h"
  expect detours_on(legs, "c>a a>d g>e e>h") == ["0-3: a>d", "4-7: e>h"]
  expect detours_on(legs, "c>a a>d. a>e g>e e>h") == ["0-7: a>e e>h", "6-7: g>e e>h"]
}

test "a turnoff moves back to a junction that's beyond the listed roads" {
  legs = [parse("a>b"), parse("b>c")]
  open: List<(Name, Road)> = [legs[0], parse("a>c")] + List.filled_by(600, i => {
    (from, to) = (if i == 0 { "b" } else { "j{i}" }, if i == 599 { "a" } else { "j{i + 1}" })
    (Name("r{i}"), Road { from, to, length_m: 10, one_way: true })
  })

  detour = find(Route("a", legs, 0), open)[0]
  expect detour.turnoff == 0 and detour.roads == ["a-c"]
  expect detour.unlisted_roads == 0 and detour.length_m == 1000
}

test "a very long detour lists its first 500 roads, and counts the rest" {
  open: List<(Name, Road)> =
    List.filled_by(503, i => ("r{i}", Road { from: "j{i}", to: "j{i + 1}", length_m: 10 }))
  route = Route("j0", [("direct", Road { from: "j0", to: "j503", length_m: 1 })], 0)
  detour = find(route, open)[0]
  expect detour.roads.size == 500 and detour.roads[499] == "r499" and detour.unlisted_roads == 3
  expect detour.rejoin == 1 and detour.length_m == 5030
}

// The rest compares `find` with a slow model, on small networks.

type Place = Int where 0 <= it <= 7
type Surface = two_way | one_way | blocked
data Extra { from: Place, to: Place, is_one_way: Bool, km: Place }

// Where a truck is, and where it came from.
data Heading { at: Text, came_from: Text }

fn moves(heading: Heading, road: Road) -> Heading? {
  to = if road.from == heading.at {
    road.to
  } else if road.to == heading.at and not road.one_way {
    road.from
  } else {
    return none
  }

  if to == heading.came_from { none } else { Heading { at: to, came_from: heading.at } }
}

fn on_route(junction: Int) -> Heading {
  Heading { at: "j{junction}", came_from: "j{junction - 1}" }
}

// Tries every move from every heading, until nothing new turns up.
fn headings_from(junction: Int, open: [(Name, Road)]) -> List<Heading> {
  var found: List<Heading> = [on_route(junction)], done = 0
  while done < found.size {
    for (_, road) in open {
      if moves(found[done], road) is some(next) { found.push_unique(next) }
    }

    done += 1
  }

  found
}

fn furthest_from(junction: Int, leg_count: Int, open: [(Name, Road)]) -> Int {
  found = headings_from(junction, open)
  for far in reverse 0..leg_count + 1 {
    if found.any(heading => heading.at == "j{far}") { return far }
  }

  panic("the truck is at a junction of the route")
}

fn model_turnoff(obstacle: Int, start: Int, legs: [Surface], open: [(Name, Road)]) -> Int? {
  if obstacle < start { return none }
  best = furthest_from(start, legs.size, open)
  if best <= obstacle { return model_turnoff(obstacle, best + 1, legs, open) }
  for junction in reverse start..obstacle + 1 {
    can_arrive = junction == start
      or (legs[junction - 1] is not :blocked and headings_from(start, open).has(on_route(junction)))

    if can_arrive and furthest_from(junction, legs.size, open) == best { return junction }
  }

  panic("the start is a usable turnoff")
}

// The least driving off the route from a heading to each other. It tries every move again until
// none is an improvement.
fn least_to_each_m(start: Heading, open: [(Name, Road)]) -> Map<Heading, Int> {
  var least = Map.of_pairs([(start, 0)]), pending: List<Heading> = [start]
  while pending.pop() is some(heading) {
    for (id, road) in open {
      next = moves(heading, road) else continue
      meters = least[heading] + off_route_m(heading, id, road)
      if least.get(next) is some(known) and known <= meters { continue }
      least[next] = meters
      pending.push(next)
    }
  }

  least
}

fn least_off_route_m(start: Heading, goal: Int, open: [(Name, Road)]) -> Int? {
  least = least_to_each_m(start, open)
  least.filter_map((heading, meters) => if heading.at == "j{goal}" { meters } else { none }).min()
}

fn off_route_m(heading: Heading, id: Name, road: Road) -> Int {
  if id.starts_with("leg") and heading.at == road.from { 0 } else { road.length_m }
}

// The detour has to be a best way from the last usable turnoff, or the end of one.
fn expect_drivable_and_shortest(detour: Detour, last: Int, goal: Int, open: [(Name, Road)]) {
  var heading = on_route(detour.turnoff), meters = 0, meters_off_route = 0
  for id in detour.roads {
    (_, road) = open.first_where(named => named.0 == id) else panic("{id} isn't open")
    meters_off_route += off_route_m(heading, id, road)
    heading = moves(heading, road) else panic("{id} can't be entered")
    meters += road.length_m
  }

  expect heading.at == "j{detour.rejoin}" and meters == detour.length_m
  if detour.turnoff != last { meters_off_route += way_back_m(detour, last, open) }
  expect least_off_route_m(heading, goal, open).map(rest_m => meters_off_route + rest_m)
    == least_off_route_m(on_route(last), goal, open)
}

// The least driving off the route from junction `last` to where the truck can begin the detour.
fn way_back_m(detour: Detour, last: Int, open: [(Name, Road)]) -> Int {
  (_, road) = open.first_where(named => named.0 == detour.roads[0]) else panic("it isn't open")
  var least = least_to_each_m(on_route(last), open)
  least.retain(
    (heading, _) => heading.at == "j{detour.turnoff}" and moves(heading, road) is not none
  )
  least.values().min() else panic("no way leads back to the turnoff")
}

// The truck is never taken past a junction on clear legs, only to be brought back to it.
fn expect_no_doubling_back(
  detour: Detour,
  last: Int,
  start: Int,
  are_clear: [Bool],
  open: [(Name, Road)],
) {
  var heading = on_route(detour.turnoff)
  for step, id in detour.roads {
    (_, road) = open.first_where(named => named.0 == id) else panic("{id} isn't open")
    for junction in start..last {
      if step > 0 and heading.at == "j{junction}" and moves(on_route(junction), road) is not none {
        expect are_clear[max(junction - 1, 0)..last].has(false)
      }
    }

    heading = moves(heading, road) else panic("{id} can't be entered")
  }
}

fn check_network(legs: [Surface], extras: [Extra], has_set_off: Bool) {
  var roads = List<(Name, Road)>(), open = List<(Name, Road)>()
  for i, surface in legs {
    road = Road { from: "j{i}", to: "j{i + 1}", length_m: 1000, one_way: surface is :one_way }
    roads.push(("leg{i}", road))
    if surface is not :blocked { open.push(("leg{i}", road)) }
  }

  for i, extra in extras {
    if extra.from == extra.to { continue }
    (from, to, length_m) = ("j{extra.from}", "j{extra.to}", 1 + 1000 * extra.km)
    open.push(("extra{i}", Road { from, to, length_m, one_way: extra.is_one_way }))
  }

  start = if has_set_off { 1 } else { 0 }
  detours = find(Route("j0", roads, start), open)

  // Each detour's turnoff before any move is the last usable one for all the obstacles that it's
  // for.
  var last_usable = Map<Int, Int>()
  for i, surface in legs {
    if surface is not :blocked { continue }
    (index, last) =
      (detours.find_last_where(detour => detour.skips(i)), model_turnoff(i, start, legs, open))
    expect (index is none) == (last is none)
    if index is some(found) and last is some(junction) {
      expect last_usable.get_or_insert(found, junction) == junction
    }
  }

  var are_clear = legs.map(surface => surface is not :blocked)
  for i, detour in detours {
    for leg in last_usable[i]..detour.rejoin { are_clear[leg] = false }
  }

  for i, detour in detours {
    last = last_usable[i]
    expect start <= detour.turnoff <= last
    expect detour.turnoff == last or not are_clear[max(detour.turnoff - 1, 0)..last].has(false)
    expect_no_doubling_back(detour, last, start, are_clear, open)
    expect_drivable_and_shortest(detour, last, furthest_from(last, legs.size, open), open)
  }

  // A driver who takes each detour that they come to gets as far as any driver could.
  var at = start
  while at < legs.size {
    if detours.first_where(detour => detour.turnoff == at) is some(detour) {
      at = detour.rejoin
    } else if legs[at] is :blocked {
      break
    } else {
      at += 1
    }
  }

  expect at == furthest_from(start, legs.size, open)
}

test "turnoffs agree with the model" (legs: [Surface; 5], extras: List<Extra>, has_set_off: Bool) {
  check_network(legs, extras.first_items(12), has_set_off)
}

// Generated lists are mostly short, so this adds networks that are dense enough to have choices.
test "turnoffs agree with the model on thousands of busy networks" {
  set_time_limit(120s)
  var rng = random.new(1)
  for _ in 0..5000 {
    legs = List.filled_by(1 + rng.below(7), _ => Surface.all[rng.below(3)])
    extras = List.filled_by(rng.below(9), _ => Extra {
      from: rng.below(8),
      to: rng.below(8),
      is_one_way: rng.below(2) == 0,
      km: rng.below(8),
    })

    check_network(legs, extras, rng.below(2) == 0)
  }
}
