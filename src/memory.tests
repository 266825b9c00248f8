import ./hazard { Hazard }

// Each letter is a warning's id, and the capitals are hazards.
fn chosen(needed: Str, capacity: Capacity) -> Text {
  var all = List<Warning>()
  for i in 0..needed.size {
    hazard: Hazard = if needed[i] is 'A'..='Z' { :closure } else { :parking_full }
    all.push(Warning { id: needed[i..i + 1], hazard, leg: i, at_m: i, warn_m: i, detour: none })
  }

  choose(all, [], capacity).map(warning => warning.id).join("")
}

test "hazards take memory first, and then the nearest tips" {
  expect chosen("aBcD", 0) == ""
  expect chosen("aBcD", 1) == "B"
  expect chosen("aBcD", 3) == "BDa"
  expect chosen("aBcD", 9) == "BDac"
}

test "a notice that has changed is removed and added again" {
  (kept, gone) = (Held { id: "kept", version: "1" }, Held { id: "gone", version: "1" })
  (before, after) = (Held { id: "moved", version: "1" }, Held { id: "moved", version: "2" })
  expect changes([kept, before, gone], [after, kept])
    == Changes { remove: [before, gone], add: [after] }
}
