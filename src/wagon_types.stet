// The endpoints for a team's wagon types.
import error
import format
import json { Json }
import server/http { Created, Reply, Request, Response, SignedIn }
import server/members { Members }
import server/private_rows { Private }
import server/saved_state { Tx }
import server/verbs { Verbs }
import ./access
import ./figures { Axles, LengthMm, Name, TareKg, Wagon }
import ./paging { Page, Wanted }
import ./room { Room }
import ./state { database, SeenRevision, State, WagonType }

pub fn add_endpoints_open_to_keys(edit router: http.Router<Text>) {
  router.read("GET /teams/:team/wagon-types", list)
  router.read("GET /teams/:team/wagon-types/:id", show)
}

pub fn add_endpoints(edit router: http.Router<Text>) {
  router.write("POST /teams/:team/wagon-types", create)
  router.write("PUT /teams/:team/wagon-types/:id", replace_one)
  router.write("DELETE /teams/:team/wagon-types/:id", delete)
}

pub data WagonTypeBody is Json { name: Name, tare_kg: TareKg, axles: Axles, length_mm: LengthMm }

fn WagonTypeBody.wagon(self) -> Wagon {
  Wagon { tare_kg: @tare_kg, axles: @axles, length_mm: @length_mm }
}

// A missing revision is refused by `overwrite`, after it has checked who is asking.
pub data Replacement is Json { revision: SeenRevision?, body: format.Flat<WagonTypeBody> }

pub data WagonTypeResponse is Json {
  id: Text,
  name: Text,
  tare_kg: Int,
  axles: Int,
  length_mm: Int,
  revision: Int,
}

fn response_for(id: Str, row: WagonType) -> WagonTypeResponse {
  Wagon { tare_kg, axles, length_mm } = row.wagon
  WagonTypeResponse { id, name: row.name, tare_kg, axles, length_mm, revision: row.revision }
}

// Each handler only passes its inputs to the function below it. src/privacy.stet's proofs are about
// those functions, so put any new logic there.

fn list(
  caller: SignedIn<Text>,
  request: Request,
  team: Str,
  wanted: Wanted,
) -> Page<WagonTypeResponse> {
  accounts = database.members()
  database.read(request, state => page(state, accounts, caller, team, wanted))
}

pub fn page(
  state: State,
  accounts: Members,
  caller: SignedIn<Text>,
  team: Str,
  wanted: Wanted,
) -> Page<WagonTypeResponse> {
  // Each item is one of that team's own wagon types.
  claim if succeeds {
    every item in result.items {
      state.wagon_types.row((team, item.id)) is some(stored)
        and stored.read(private_rows.read_as(team)) is some(row)
        and item == response_for(item.id, row)
    }
  }

  planner = access.planner_for(state, accounts, caller, team)
  rows = state.wagon_types.all().under(planner.team())
  paging.reply(rows.page(wanted.from, wanted.limit, ((_, id), stored) => {
    response_for(id, try planner.read_wagon_type(stored))
  }))
}

fn show(caller: SignedIn<Text>, team: Str, id: Str) -> WagonTypeResponse {
  find(database.state(), database.members(), caller, team, id)
}

pub fn find(
  state: State,
  accounts: Members,
  caller: SignedIn<Text>,
  team: Str,
  id: Str,
) -> WagonTypeResponse {
  planner = access.planner_for(state, accounts, caller, team)
  response_for(id, planner.wagon_type(state, id))
}

fn create(caller: SignedIn<Text>, request: Request, team: Str, body: WagonTypeBody) -> Response {
  room_left = room.left()
  database.write(request, caller, (state, tx) => {
    id = tx.new_id()
    Created(add(edit state, tx, room_left, team, id, body)).respond()
  })
}

pub fn add(
  edit state: State,
  tx: Tx,
  room_left: Room,
  team: Str,
  id: Str,
  body: WagonTypeBody,
) -> WagonTypeResponse {
  writer = access.writer_for(state, tx, team, :record)
  room_left.check_addition()

  row = WagonType(body.name, body.wagon())
  state.wagon_types.insert(writer.row_id(id), Private(writer.team(), row))
  response_for(id, row)
}

fn replace_one(
  caller: SignedIn<Text>,
  request: Request,
  team: Str,
  id: Str,
  new: Replacement,
) -> Response {
  room_left = room.left()
  editor = room_left.drop_idempotency_key_if_full(caller)
  database.write(request, editor, (state, tx) => {
    http.json_of(200, overwrite(edit state, tx, room_left, team, id, new))
  })
}

pub fn overwrite(
  edit state: State,
  tx: Tx,
  room_left: Room,
  team: Str,
  id: Str,
  new: Replacement,
) -> WagonTypeResponse {
  writer = access.writer_for(state, tx, team, :record)
  current = writer.wagon_type(state, id)
  seen = error.check_field("revision", new.revision, "is needed")
  seen.check_is(current.revision)

  row = current.revised(seen, new.body.value.name, new.body.value.wagon())
  room_left.check_wagon_type(current, row)
  state.wagon_types.put(writer.row_id(id), Private(writer.team(), row))
  response_for(id, row)
}

fn delete(caller: SignedIn<Text>, request: Request, team: Str, id: Str) -> Response {
  database.write(request, caller, (state, tx) => {
    remove(edit state, tx, team, id)
    http.empty(204)
  })
}

pub fn remove(edit state: State, tx: Tx, team: Str, id: Str) {
  writer = access.writer_for(state, tx, team, :record)
  _ = writer.wagon_type(state, id)
  state.wagon_types.remove(writer.row_id(id))
}
