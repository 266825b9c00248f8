// The route by which a cab unit checks in. It saves nothing, so a unit can always ask again.
import codec
import error
import format
import json { Json }
import sha256
import server/http { Request, SignedIn }
import server/verbs { Verbs }
import ./hazard { Hazard }
import ./memory { Held, Label }
import ./plan { CheckIn, Plan }
import ./road { Name, Spot }
import ./route { Route }
import ./state { database, State }
import ./warnings { Outlook, Warning }

pub fn add_routes(edit router: http.Router<Text>) {
  // A search for detours may cover the whole network.
  router.with(http.Options { cpu: 5s }, group => group.read("POST /check-in", check_in))
}

type Advice = take_detour | no_detour_known | tip

data DetourView {
  turnoff: Name,
  roads: List<Name>,
  unlisted_roads: Int,
  rejoin: Name,
  length_m: Int,
}

// What a unit keeps of a notice. Its places are on roads, so they don't change as the truck drives.
data Entry is Json {
  hazard: Hazard,
  spot: Spot,
  warn_at: Spot,
  advice: Advice,
  detour: DetourView?,
}

data Addition { id: Label, version: Label, entry: format.Flat<Entry> }

type Reason = retracted | removed | expired | changed | no_room | not_needed
data Removal { id: Label, reason: Reason }

// How many were needed and didn't fit.
data LeftOut { hazards: Int, tips: Int }

// The unit makes the removals first.
data Load is Json {
  remove: List<Removal>,
  add: List<Addition>,
  next_signal: Spot,
  left_out: LeftOut,
}

fn check_in(_: SignedIn<Text>, request: Request, unit: CheckIn) -> Load {
  ids = Set.of(unit.stored.map(held => held.id))
  error.check(ids.size == unit.stored.size, "A notice is listed twice.", code: "repeated_notice")
  database.read(request, state => load(state, unit))
}

fn load(state: State, unit: CheckIn) -> Load {
  Plan { route, outlook, chosen } = Plan(state, unit)
  wanted = chosen.map(warning => addition(warning, route, outlook))
  changes = memory.changes(unit.stored, wanted.map(each_one => each_one.held()))
  needed = Set.of(outlook.warnings.map(warning => warning.id))
  Load {
    remove: changes.remove.map(held => Removal {
      id: held.id,
      reason: why_removed(state, held.id, chosen, needed),
    }),
    add: wanted.filter(each_one => changes.add.has(each_one.held())),
    next_signal: route.spot_at(outlook.next_signal_m),
    left_out: left_out(outlook.warnings, chosen),
  }
}

fn addition(warning: Warning, route: Route, outlook: Outlook) -> Addition {
  detour = warning.detour.map(index => {
    found = outlook.detours[index]
    DetourView {
      turnoff: route.legs[found.turnoff].from(),
      roads: found.roads,
      unlisted_roads: found.unlisted_roads,
      rejoin: route.legs[found.rejoin - 1].to(),
      length_m: found.length_m,
    }
  })

  leg = route.legs[warning.leg]
  entry = Entry {
    hazard: warning.hazard,
    spot: Spot { road: leg.id, at_m: leg.oriented(warning.at_m - leg.start_m) },
    warn_at: route.spot_at(warning.warn_m),
    advice: advice(is_tip: warning.hazard.is_tip(), has_detour: detour is not none),
    detour,
  }

  version = codec.hex(sha256.sha256(json.encode(entry))[..8])
  Addition { id: warning.id, version, entry: format.Flat(entry) }
}

table advice(is_tip: Bool, has_detour: Bool) -> Advice {
  true  | _     => :tip
  false | true  => :take_detour
  false | false => :no_detour_known
}

fn Addition.held(self) -> Held { Held { id: @id, version: @version } }

fn why_removed(state: State, id: Str, chosen: [Warning], needed: Set<Text>) -> Reason {
  if chosen.any(warning => warning.id == id) { return :changed }
  if needed.has(id) { return :no_room }
  match state.notices.get(id)?.status {
    some(:retracted) => :retracted
    some(:removed) => :removed
    some(:expired) => :expired
    some(:standing) | none => :not_needed
  }
}

fn left_out(needed: [Warning], chosen: [Warning]) -> LeftOut {
  tips = count_tips(needed) - count_tips(chosen)
  LeftOut { hazards: needed.size - chosen.size - tips, tips }
}

fn count_tips(all: [Warning]) -> Int { all.count(warning => warning.hazard.is_tip()) }
