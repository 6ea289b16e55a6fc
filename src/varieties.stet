// The routes for the catalog of varieties.
import error
import format
import json { Json }
import server/http { Created, Request, Response, Staff }
import server/verbs { Verbs }
import ./seed { Variety }
import ./state { database, State }

pub fn add_routes(edit router: http.Router<Text>) { router.write("POST /varieties", add) }

data VarietyView is Json { id: Text, variety: format.Flat<Variety> }

fn add(caller: Staff<Text>, request: Request, variety: Variety) -> Response {
  database.write(request, caller, (state, tx) => {
    id = tx.new_id()
    check_name_is_free(state, id, variety)
    state.varieties.insert(id, variety)
    Created(VarietyView { id, variety: format.Flat(variety) }).respond()
  })
}

fn check_name_is_free(state: State, id: Str, variety: Variety) {
  if state.varieties.has_conflict(id, variety) {
    fail error.conflict("Another variety has that name.", code: "name_taken")
  }
}
