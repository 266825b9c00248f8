// The route by which a cab unit checks in. It saves nothing, so a unit can always ask again.
import error
import json { Json }
import server/http { Request, SignedIn }
import server/verbs { Verbs }
import ./entry { Addition }
import ./memory { Held, Label }
import ./plan { CheckIn, Plan }
import ./road { Spot }
import ./state { database, State }
import ./warnings { Warning }

pub fn add_routes(edit router: http.Router<Text>) {
  // A search for detours may cover the whole network.
  router.with(http.Options { cpu: 5s }, group => group.read("POST /check-in", check_in))
}

type Reason = retracted | removed | expired | changed | no_room | not_needed
data Removal { id: Label, reason: Reason }

// How many were needed and didn't fit.
data LeftOut { hazards: Int, tips: Int }

// The unit makes the removals first.
data Load is Json {
  remove: List<Removal>,
  add: List<Addition>,
  next_signal: Spot,
  left_out: LeftOut,
}

fn check_in(_: SignedIn<Text>, request: Request, unit: CheckIn) -> Load {
  ids = Set.of(unit.stored.map(held => held.id))
  error.check(ids.size == unit.stored.size, "A notice is listed twice.", code: "repeated_notice")
  database.read(request, state => load(state, unit))
}

fn load(state: State, unit: CheckIn) -> Load {
  plan = Plan(state, unit)
  Plan { route, outlook, chosen } = plan
  wanted = entry.additions(plan)
  changes = memory.changes(unit.stored, wanted.map(each_one => each_one.held()))
  needed = Set.of(outlook.warnings.map(warning => warning.id))
  Load {
    remove: changes.remove.map(held => Removal {
      id: held.id,
      reason: why_removed(state, held.id, chosen, needed),
    }),
    add: wanted.filter(each_one => changes.add.has(each_one.held())),
    next_signal: route.spot_at(outlook.next_signal_m),
    left_out: left_out(outlook.warnings, chosen),
  }
}

fn why_removed(state: State, id: Str, chosen: [Warning], needed: Set<Text>) -> Reason {
  if chosen.any(warning => warning.id == id) { return :changed }
  if needed.has(id) { return :no_room }
  match state.notices.get(id)?.status {
    some(:retracted) => :retracted
    some(:removed) => :removed
    some(:expired) => :expired
    some(:standing) | none => :not_needed
  }
}

fn left_out(needed: [Warning], chosen: [Warning]) -> LeftOut {
  tips = count_tips(needed) - count_tips(chosen)
  LeftOut { hazards: needed.size - chosen.size - tips, tips }
}

fn count_tips(all: [Warning]) -> Int { all.count(warning => warning.hazard.is_tip()) }
