// The routes for the road network.
import error
import format
import json { Json }
import server/http { Request, Response, Staff }
import server/verbs { Verbs }
import ./road { Name, Road }
import ./state { database }

pub fn add_routes(edit router: http.Router<Text>) { router.write("POST /roads", save) }

// allow(mass-assignment): a moderator sets every field of a road.
data NamedRoad is Json { id: Name, road: format.Flat<Road> }

type Batch = List<NamedRoad> where 1 <= it.size <= 1000, "must have 1 to 1,000 roads"
data NewRoads is Json { roads: Batch }

// Adds or replaces each road. If one is refused, none is saved.
fn save(caller: Staff<Text>, request: Request, new: NewRoads) -> Response {
  ids = Set.of(new.roads.map(named => named.id))
  error.check(ids.size == new.roads.size, "A road is listed twice.", code: "repeated_road")
  database.write(request, caller, (state, _) => {
    for named in new.roads { state.roads.put(named.id, named.road.value) }
    http.empty(204)
  })
}
