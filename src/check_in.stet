// The route by which a cab unit checks in. It saves nothing, so a unit can always ask again.
part proofs/check_in

import error
import json { Json }
import server/http { Request, SignedIn }
import server/verbs { Verbs }
import ./concerns { is_limit_id }
import ./entry { Addition }
import ./memory { Held, Label }
import ./placement { Warning }
import ./plan { CheckIn, Plan }
import ./road { Spot }
import ./state { database, State }

pub fn add_routes(edit router: http.Router<Text>) {
  // A search for detours may cover the whole network.
  router.with(http.Options { cpu: 5s }, group => group.read("POST /check-in", check_in))
}

type Reason = retracted | removed | expired | withdrawn | changed | no_room | not_needed
data Removal { id: Label, reason: Reason }

// How many were needed and didn't fit.
data LeftOut { hazards: Int, tips: Int }

// The unit makes the removals first.
data Load is Json {
  remove: List<Removal>,
  add: List<Addition>,
  next_signal: Spot,
  left_out: LeftOut,
}

fn check_in(_: SignedIn<Text>, request: Request, unit: CheckIn) -> Load {
  now = Clock.now()
  database.read(request, state => load(state, unit, now))
}

fn load(state: State, unit: CheckIn, now: Moment) -> Load {
  claim if succeeds {
    plan = Plan(state, unit, now)
    result.leaves_holding(entry.additions(plan), unit.stored)
      and plan.route.is_at(result.next_signal, plan.outlook.next_signal_m)
      and result.left_out.counts(plan.outlook.warnings, plan.chosen)
  }

  // The unit is never told to hold more than it has room for.
  claim if succeeds { result.applied_to(unit.stored).size <= unit.capacity }

  // A notice that has been disproved leaves the unit, which is told why.
  claim every id: Text {
    if succeeds and state.notices.row(id)?.status == some(:retracted) and not is_limit_id(id) {
      result.takes_out(id, :retracted, unit.stored)
    }
  }

  // So does one that has been withdrawn.
  claim every id: Text {
    if succeeds and state.notices.row(id)?.status == some(:withdrawn) and not is_limit_id(id) {
      result.takes_out(id, :withdrawn, unit.stored)
    }
  }

  refuse_repeats(unit.stored)
  load_for(Plan(state, unit, now), state, unit.stored)
}

fn refuse_repeats(stored: [Held]) {
  claim succeeds == stored.all_distinct(held => held.id)

  var ids = Set<Text>()
  for index, held in stored {
    invariant every id: Text {
      ids.has(id) == any i in 0..index { stored[i].id == id }
    }

    error.check(not ids.has(held.id), "A notice is listed twice.", code: "repeated_notice")
    ids.add(held.id)
  }
}

fn load_for(plan: Plan, state: State, stored: [Held]) -> Load {
  proved require stored.all_distinct(held => held.id)
  proved require every warning in plan.chosen { plan.outlook.warnings.has(warning) }
  claim result.leaves_holding(entry.additions(plan), stored)
  claim plan.route.is_at(result.next_signal, plan.outlook.next_signal_m)
  claim result.left_out.counts(plan.outlook.warnings, plan.chosen)
  claim result.applied_to(stored).size <= plan.chosen.size
  claim every id: Text {
    status = state.notices.row(id)?.status
    if not plan.outlook.warnings.any(warning => warning.id == id) {
      (status != some(:retracted) or result.takes_out(id, :retracted, stored))
        and (status != some(:withdrawn) or result.takes_out(id, :withdrawn, stored))
    }
  }

  Plan { route, outlook, chosen } = plan
  wanted = entry.additions(plan)
  wanted_held = wanted.map(each_one => each_one.held())
  changes = memory.changes(stored, wanted_held)
  needed = Set.of(outlook.warnings.map(warning => warning.id))
  reply = Load {
    remove: changes.remove.map(held => Removal {
      id: held.id,
      reason: why_removed(state, held.id, chosen, needed),
    }),
    add: wanted.filter(each_one => changes.add.has(each_one.held())),
    next_signal: route.spot_at(outlook.next_signal_m),
    left_out: left_out(outlook.warnings, chosen),
  }

  prove every held in stored { reply.removes(held.id) == not wanted_held.has(held) }
  prove every each_one in wanted {
    changes.add.has(each_one.held()) == not stored.has(each_one.held())
  }

  proof brings_about(reply, wanted, stored)
  reply
}

fn why_removed(state: State, id: Str, chosen: [Warning], needed: Set<Text>) -> Reason {
  if chosen.any(warning => warning.id == id) { return :changed }
  if needed.has(id) { return :no_room }
  match state.notices.get(id)?.status {
    some(:retracted) => :retracted
    some(:removed) => :removed
    some(:expired) => :expired
    some(:withdrawn) => :withdrawn
    some(:standing) | none => :not_needed
  }
}

fn left_out(needed: [Warning], chosen: [Warning]) -> LeftOut {
  claim result.counts(needed, chosen)

  tips = count_tips(needed) - count_tips(chosen)
  LeftOut { hazards: needed.size - chosen.size - tips, tips }
}

fn count_tips(all: [Warning]) -> Int { all.count(warning => warning.hazard.is_tip()) }

// What a unit holds once it has done as it's told.
spec fn Load.applied_to(self, stored: [Held]) -> [Held] {
  stored.filter(held => not @removes(held.id)) + @add.map(added => added.held())
}

spec fn Load.removes(self, id: Text) -> Bool {
  any removal in @remove { removal.id == id }
}

// Whether the unit ends up with what's wanted and nothing else, and is sent only what it lacks.
spec fn Load.leaves_holding(self, wanted: [Addition], stored: [Held]) -> Bool {
  opaque

  (every added in @add { wanted.has(added) and not stored.has(added.held()) })
    and every held: Held {
      @applied_to(stored).has(held) == any each_one in wanted { each_one.held() == held }
    }
}

spec fn Load.takes_out(self, id: Text, reason: Reason, stored: [Held]) -> Bool {
  (every added in @add { added.id != id }) and every held in stored {
    held.id != id or any removal in @remove { removal.id == id and removal.reason == reason }
  }
}

spec fn LeftOut.counts(self, needed: [Warning], chosen: [Warning]) -> Bool {
  @tips + chosen.count(warning => warning.hazard is :parking_full)
      == needed.count(warning => warning.hazard is :parking_full)
    and @hazards + @tips + chosen.size == needed.size
}
