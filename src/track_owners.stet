// The endpoints by which the admin says which teams are track owners.
import error
import json { Json }
import server/http { Request, Response, SignedIn, Staff }
import server/verbs { Verbs }
import ./paging { Page, Wanted }
import ./state { Approval, database, State }

pub fn add_endpoints(edit router: http.Router<Text>) {
  router.read("GET /track-owners", list)
  router.write("PUT /track-owners/:team", approve)
  router.write("DELETE /track-owners/:team", withdraw)
}

pub data TrackOwner is Json { id: Text, name: Text }

pub fn describe(state: State, team: Str) -> TrackOwner {
  TrackOwner { id: team, name: state.team_name(team) }
}

fn list(_: SignedIn<Text>, request: Request, wanted: Wanted) -> Page<TrackOwner> {
  database.read(request, state => {
    rows = state.track_owners.all()
    paging.reply(rows.page(wanted.from, wanted.limit, (team, _) => describe(state, team)))
  })
}

fn approve(admin: Staff<Text>, request: Request, team: Str) -> Response {
  database.write(request, admin, (state, tx) => {
    _ = error.found(state.teams.get(team))
    state.track_owners.put(team, Approval { by: tx.user_id })
    http.json_of(200, describe(state, team))
  })
}

fn withdraw(admin: Staff<Text>, request: Request, team: Str) -> Response {
  database.write(request, admin, (state, _) => {
    _ = error.found(state.track_owners.get(team))
    state.track_owners.remove(team)
    http.empty(204)
  })
}
