// The routes for a team's wagon types.
import json { Json }
import server/http { Created, Reply, Request, Response, SignedIn }
import server/private_rows { Private }
import server/verbs { Verbs }
import ./access
import ./figures { Axles, LengthMm, Name, TareKg, Wagon }
import ./paging { Page, Wanted }
import ./state { database, WagonType }

pub fn add_key_routes(edit router: http.Router<Text>) {
  router.read("GET /teams/:team/wagon-types", list)
  router.read("GET /teams/:team/wagon-types/:id", show)
}

pub fn add_routes(edit router: http.Router<Text>) {
  router.write("POST /teams/:team/wagon-types", create)
  router.write("PUT /teams/:team/wagon-types/:id", replace_one)
  router.write("DELETE /teams/:team/wagon-types/:id", delete)
}

data WagonTypeBody is Json { name: Name, tare_kg: TareKg, axles: Axles, length_mm: LengthMm }

fn WagonTypeBody.row(self) -> WagonType {
  WagonType {
    name: @name,
    wagon: Wagon { tare_kg: @tare_kg, axles: @axles, length_mm: @length_mm },
  }
}

data WagonTypeResponse is Json { id: Text, name: Text, tare_kg: Int, axles: Int, length_mm: Int }

fn response_for(id: Str, row: WagonType) -> WagonTypeResponse {
  Wagon { tare_kg, axles, length_mm } = row.wagon
  WagonTypeResponse { id, name: row.name, tare_kg, axles, length_mm }
}

fn list(
  caller: SignedIn<Text>,
  request: Request,
  team: Str,
  wanted: Wanted,
) -> Page<WagonTypeResponse> {
  accounts = database.members()
  database.read(request, state => {
    viewer = access.planner_for(state, accounts, caller, team)
    rows = state.wagon_types.all().under(viewer.team())
    paging.reply(rows.page(wanted.from, wanted.limit, ((_, id), stored) => {
      response_for(id, try viewer.read_wagon_type(stored))
    }))
  })
}

fn show(caller: SignedIn<Text>, team: Str, id: Str) -> WagonTypeResponse {
  state = database.state()
  viewer = access.planner_for(state, database.members(), caller, team)
  response_for(id, viewer.wagon_type(state, id))
}

fn create(caller: SignedIn<Text>, request: Request, team: Str, body: WagonTypeBody) -> Response {
  database.write(request, caller, (state, tx) => {
    viewer = access.writer_for(state, tx, team, :record)
    id = tx.new_id()
    state.wagon_types.insert(viewer.key(id), Private(viewer.team(), body.row()))
    Created(response_for(id, body.row())).respond()
  })
}

fn replace_one(
  caller: SignedIn<Text>,
  request: Request,
  team: Str,
  id: Str,
  body: WagonTypeBody,
) -> Response {
  database.write(request, caller, (state, tx) => {
    viewer = access.writer_for(state, tx, team, :record)
    _ = viewer.wagon_type(state, id)  // This fails unless the team has such a wagon type.
    state.wagon_types.put(viewer.key(id), Private(viewer.team(), body.row()))
    http.json_of(200, response_for(id, body.row()))
  })
}

fn delete(caller: SignedIn<Text>, request: Request, team: Str, id: Str) -> Response {
  database.write(request, caller, (state, tx) => {
    viewer = access.writer_for(state, tx, team, :record)
    _ = viewer.wagon_type(state, id)
    state.wagon_types.remove(viewer.key(id))
    http.empty(204)
  })
}
