// The endpoints for routes, which track owners record and everyone reads.
import error
import format
import json { Json }
import server/http { Created, Reply, Request, Response, SignedIn }
import server/verbs { Verbs }
import ./access
import ./figures { Bands, LimitKg, Name, Section, Sections }
import ./paging { Page, Wanted }
import ./room
import ./state { database, Route, SeenRevision, State }
import ./track_owners { TrackOwner }

pub fn add_endpoints_open_to_keys(edit router: http.Router<Text>) {
  router.read("GET /routes", list)
  router.read("GET /routes/:id", show)
}

pub fn add_endpoints(edit router: http.Router<Text>) {
  router.write("PUT /teams/:team/routes/:id/sections/:name*", set_limits)
  router.write("DELETE /teams/:team/routes/:id", delete)

  // These take all of a route's sections at once.
  router.with(http.Options { max_body: 4_000_000 }, group => {
    group.write("POST /teams/:team/routes", create)
    group.write("PUT /teams/:team/routes/:id", replace_one)
  })
}

data Summary is Json { id: Text, name: Text, owner: TrackOwner, revision: Int }

fn summary(state: State, id: Str, route: Route) -> Summary {
  owner = track_owners.describe(state, route.owner)
  Summary { id, name: route.name, owner, revision: route.revision }
}

fn list(_: SignedIn<Text>, request: Request, wanted: Wanted) -> Page<Summary> {
  database.read(request, state => {
    paging.reply(state.routes.all().page(wanted.from, wanted.limit, (id, route) => {
      if access.is_published(state, route) { summary(state, id, route) } else { none }
    }))
  })
}

data RouteResponse is Json { summary: format.Flat<Summary>, sections: Sections }

fn show(_: SignedIn<Text>, id: Str) -> RouteResponse {
  state = database.state()
  route = access.published_route(state, id)
  RouteResponse { summary: format.Flat(summary(state, id, route)), sections: route.sections }
}

// A section's limits are changed by a path that ends in its name, and the server refuses some
// paths. This isn't part of `Sections`, because a stored route may have such a name, and has to be
// readable.
type NewSections = Sections
  where it.all(section => fits_in_path(section.name)),
    "must have no name with a control character, with . or .. between /, \\ or ;, or of just U+FFFD"

const path_separators = ascii_set("/\\;")

fn fits_in_path(name: Str) -> Bool {
  name.bytes.all(byte => byte >= ' ' and byte != 0x7f)
    and name.split_in(path_separators).all(part => part != "." and part != "..")
    and name != "\u{fffd}"
}

data NewRoute is Json { name: Name, sections: NewSections }

fn create(caller: SignedIn<Text>, request: Request, team: Str, new: NewRoute) -> Response {
  room_left = room.left()
  database.write(request, caller, (state, tx) => {
    owner = access.track_owner_for(state, tx, team)
    room_left.check_addition()

    id = tx.new_id()
    route = Route(owner.team, new.name, new.sections)
    state.routes.insert(id, route)
    Created(summary(state, id, route)).respond()
  })
}

data Replacement is Json { revision: SeenRevision, name: Name, sections: NewSections }

fn replace_one(
  caller: SignedIn<Text>,
  request: Request,
  team: Str,
  id: Str,
  body: Replacement,
) -> Response {
  room_left = room.left()
  editor = room_left.drop_idempotency_key_if_full(caller)
  database.write(request, editor, (state, tx) => {
    current = access.track_owner_for(state, tx, team).route(state, id)
    body.revision.check_is(current.revision)

    route = current.revised(body.revision, body.name, body.sections)
    room_left.check_route(current, route)
    state.routes.put(id, route)
    http.json_of(200, summary(state, id, route))
  })
}

data Limits is Json { revision: SeenRevision, bands: Bands, max_kg_per_metre: LimitKg }

// Changes the limits of one section, and leaves the others as they are. A full server always takes
// this, as src/room.stet explains.
fn set_limits(
  caller: SignedIn<Text>,
  request: Request,
  team: Str,
  id: Str,
  name: http.WithSlashes,
  limits: Limits,
) -> Response {
  editor = room.left().drop_idempotency_key_if_full(caller)
  database.write(request, editor, (state, tx) => {
    current = access.track_owner_for(state, tx, team).route(state, id)
    limits.revision.check_is(current.revision)

    var sections: List<Section> = copy current.sections[..]
    edit section = sections.first_where(it => it.name == name.text) else fail error.not_found()
    section.bands = limits.bands
    section.max_kg_per_metre = limits.max_kg_per_metre

    route = current.revised(limits.revision, current.name, sections)
    state.routes.put(id, route)
    http.json_of(200, summary(state, id, route))
  })
}

fn delete(caller: SignedIn<Text>, request: Request, team: Str, id: Str) -> Response {
  database.write(request, caller, (state, tx) => {
    _ = access.track_owner_for(state, tx, team).route(state, id)
    state.routes.remove(id)
    http.empty(204)
  })
}
