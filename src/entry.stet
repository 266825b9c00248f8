// How a warning is written for a unit.
import codec
import format
import json { Json }
import sha256
import ./detours { Detour }
import ./hazard { Hazard }
import ./memory { Held, Label }
import ./placement { Warning }
import ./plan { Plan }
import ./road { Name, Spot }
import ./route { Route }
import ./times { Times }
import ./warnings { Outlook }

pub type Advice = take_detour | no_detour_known | tip

pub data DetourView {
  turnoff: Name,
  roads: List<Name>,
  unlisted_roads: Int,
  rejoin: Name,
  length_m: Int,
}

// What a unit keeps of a notice. Its places are on roads, so they don't change as the truck drives.
pub data Entry is Json {
  hazard: Hazard,
  times: format.Flat<Times>,
  spot: Spot,
  warn_at: Spot,
  advice: Advice,
  detour: DetourView?,
}

pub data Addition { id: Label, version: Label, entry: format.Flat<Entry> }

pub fn Addition.held(self) -> Held {
  // The check-in's claims use this too, so they wouldn't notice a slip in it.
  claim result.id == @id and result.version == @version

  Held { id: @id, version: @version }
}

// All that the plan has the unit hold.
pub fn additions(plan: Plan) -> List<Addition> {
  claim result.size == plan.chosen.size and every i, warning in plan.chosen {
    result[i].id == warning.id and result[i].entry.value.tells_of(warning, plan.route, plan.outlook)
  }

  plan.chosen.map(warning => {
    entry = Entry(warning, plan.route, plan.outlook)
    Addition { id: warning.id, version: entry.version(), entry: format.Flat(entry) }
  })
}

fn Entry.new(warning: Warning, route: Route, outlook: Outlook) -> Entry {
  claim result.tells_of(warning, route, outlook)

  detour = warning.detour.map(index => {
    found = outlook.detours[index]
    DetourView {
      turnoff: route.legs[found.turnoff].from(),
      roads: found.roads,
      unlisted_roads: found.unlisted_roads,
      rejoin: route.legs[found.rejoin - 1].to(),
      length_m: found.length_m,
    }
  })

  leg = route.legs[warning.leg]
  Entry {
    hazard: warning.hazard,
    times: format.Flat(warning.times),
    spot: Spot { road: leg.id, at_m: leg.oriented(warning.at_m - leg.start_m) },
    warn_at: route.spot_at(warning.warn_m),
    advice: advice(is_tip: warning.hazard.is_tip(), has_detour: detour is not none),
    detour,
  }
}

table advice(is_tip: Bool, has_detour: Bool) -> Advice {
  true  | _     => :tip
  false | true  => :take_detour
  false | false => :no_detour_known
}

fn Entry.version(self) -> Label { codec.hex(sha256.sha256(json.encode(self))[..8]) }

spec fn Entry.tells_of(self, warning: Warning, route: Route, outlook: Outlook) -> Bool {
  leg = route.legs.get(warning.leg) else return false
  @hazard == warning.hazard
    and @times.value == warning.times
    and @spot.road == leg.id
    and leg.position_of(@spot.at_m) == warning.at_m
    and route.is_at(@warn_at, warning.warn_m)
    and (@advice is :tip) == (warning.hazard is :parking_full)
    and match (@detour, warning.detour) {
      (some(view), some(index)) => @advice is not :no_detour_known
        and outlook.detours.get(index) is some(detour)
        and view.shows(detour, route)
      (none, none) => @advice is not :take_detour
      else => false
    }
}

spec fn DetourView.shows(self, detour: Detour, route: Route) -> Bool {
  route.is_junction(@turnoff, detour.turnoff)
    and route.is_junction(@rejoin, detour.rejoin)
    and @roads == detour.roads
    and @unlisted_roads == detour.unlisted_roads
    and @length_m == detour.length_m
}
