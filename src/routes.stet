// The handlers for rail routes, which track owners record and everyone reads.
import format
import json { Json }
import server/http { Created, Reply, Request, Response, SignedIn }
import server/verbs { Verbs }
import ./access
import ./figures { Name, Sections }
import ./paging { Page, Wanted }
import ./state { database, Route, State }
import ./track_owners { TrackOwner }

pub fn add_routes(edit router: http.Router<Text>) {
  router.read("GET /routes", list)
  router.read("GET /routes/:id", show)
  router.write("DELETE /teams/:team/routes/:id", delete)

  // These take all of a route's sections at once.
  router.with(http.Options { max_body: 4_000_000 }, group => {
    group.write("POST /teams/:team/routes", create)
  })
}

data Summary is Json { id: Text, name: Text, owner: TrackOwner, revision: Int }

fn summary(state: State, id: Str, route: Route) -> Summary {
  owner = track_owners.describe(state, route.owner)
  Summary { id, name: route.name, owner, revision: route.revision }
}

fn list(_: SignedIn<Text>, request: Request, wanted: Wanted) -> Page<Summary> {
  database.read(request, state => {
    paging.reply(state.routes.all().page(wanted.from, wanted.limit, (id, route) => {
      if access.is_published(state, route) { summary(state, id, route) } else { none }
    }))
  })
}

data RouteResponse is Json { summary: format.Flat<Summary>, sections: Sections }

fn show(_: SignedIn<Text>, id: Str) -> RouteResponse {
  state = database.state()
  route = access.published_route(state, id)
  RouteResponse { summary: format.Flat(summary(state, id, route)), sections: route.sections }
}

data NewRoute is Json { name: Name, sections: Sections }

fn create(caller: SignedIn<Text>, request: Request, team: Str, new: NewRoute) -> Response {
  database.write(request, caller, (state, tx) => {
    owner = access.track_owner_for(state, tx, team)
    id = tx.new_id()
    route = Route {
      owner: owner.team,
      name: new.name,
      revision: 1,
      sections: Frozen.of(new.sections),
    }

    state.routes.insert(id, route)
    Created(summary(state, id, route)).respond()
  })
}

fn delete(caller: SignedIn<Text>, request: Request, team: Str, id: Str) -> Response {
  database.write(request, caller, (state, tx) => {
    _ = access.track_owner_for(state, tx, team).route(state, id)
    state.routes.remove(id)
    http.empty(204)
  })
}
