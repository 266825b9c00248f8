fn road(from: Name, to: Name, one_way: Bool = false, has_signal: Bool = false) -> (Name, Road) {
  ("{from}{to}", Road { from, to, length_m: 1000, one_way, has_signal })
}

test "a route follows roads in either direction" {
  route = Route("a", [road("a", "b"), road("c", "b")], 0)
  expect route.legs.map(leg => leg.to()) == ["b", "c"]
  expect route.spot_at(300) == Spot { road: "ab", at_m: 300 }
  expect route.spot_at(1000) == Spot { road: "cb", at_m: 1000 }
  expect route.spot_at(1300) == Spot { road: "cb", at_m: 700 }
  expect route.spot_at(2000) == Spot { road: "cb", at_m: 0 }
}

fn refusal(roads: [(Name, Road)], driven_m: Offset = 0) -> Text {
  _ = Route("a", roads, driven_m) catch e { return e.text() }
  ""
}

test "a route that can't be driven is refused" {
  expect refusal([road("b", "c")]).contains("roads[0] can't be entered")
  expect refusal([road("a", "b"), road("c", "b", one_way: true)]).contains("roads[1] can't be")
  expect refusal([road("a", "b"), road("b", "c"), road("c", "a")]).contains("roads[2] returns")
  expect refusal([road("a", "b")], 1001).contains("past the first road")
  expect refusal([road("a", "b")], 1000) == ""
}

// Each character is a kilometer: + has signal, - has none, and ? has signal but may be skipped.
fn next_signal_km(coverage: Str) -> Int {
  var roads = List<(Name, Road)>()
  for i, mark in coverage.bytes {
    roads.push(road("j{i}", "j{i + 1}", has_signal: mark != '-'))
  }

  Route("j0", roads, 0).next_signal_m(index => coverage[index] == '?') / 1000
}

test "the next signal is the first that's sure to come after a gap" {
  expect next_signal_km("-+-+") == 2
  expect next_signal_km("++--++-") == 5
  expect next_signal_km("-?-+-") == 4
  expect next_signal_km("+++") == 3 and next_signal_km("+--") == 3
}
