// The routes for the road network.
import error
import format
import json { Json }
import server/http { Request, Response, SignedIn, Staff }
import server/verbs { Verbs }
import ./road { Name, Road }
import ./state { database }

pub fn add_routes(edit router: http.Router<Text>) {
  // allow(mass-assignment): a moderator sets every field of a road.
  router.write("POST /roads", save)
  router.read("GET /roads", list)
  router.read("GET /roads/:id", show)
  router.write("DELETE /roads/:id", delete)
}

data NamedRoad is Json { id: Name, road: format.Flat<Road> }

type Batch = List<NamedRoad> where 1 <= it.size <= 1000, "must have 1 to 1,000 roads"
data NewRoads is Json { roads: Batch }

// Adds or replaces each road. If one is refused, none is saved.
fn save(caller: Staff<Text>, request: Request, new: NewRoads) -> Response {
  ids = Set.of(new.roads.map(named => named.id))
  error.check(ids.size == new.roads.size, "A road is listed twice.", code: "repeated_road")
  database.write(request, caller, (state, _) => {
    for named in new.roads { state.roads.put(named.id, named.road.value) }
    http.empty(204)
  })
}

pub type PageSize = Int where 1 <= it <= 1000
pub data Paging is http.Query { from: Text = "", limit: PageSize = 100 }

data RoadPage { roads: List<NamedRoad>, next: Text? }
RoadPage is Json { writes_null = true }

fn list(_: SignedIn<Text>, request: Request, paging: Paging) -> RoadPage {
  database.read(request, state => {
    page = state.roads.all()
      .page(paging.from, paging.limit, (id, road) => { NamedRoad { id, road: format.Flat(road) } })

    RoadPage { roads: page.items, next: page.next }
  })
}

fn show(_: SignedIn<Text>, id: Name) -> NamedRoad {
  NamedRoad { id, road: format.Flat(error.found(database.state().roads.get(id))) }
}

fn delete(caller: Staff<Text>, request: Request, id: Name) -> Response {
  database.write(request, caller, (state, _) => {
    if not state.roads.has(id) { fail error.not_found() }
    state.roads.remove(id)
    http.empty(204)
  })
}
