// Who may do what. Handlers don't test the caller themselves.
import error
import server/api_keys
import server/http { SignedIn }
import server/members { Members }
import server/private_rows { Private, Reader }
import server/saved_state { Tx }
import ./state { Role, Route, State, WagonType }

pub type Action = plan | record | see_people | manage

table may(role: Role, action: Action) -> Bool {
  :manager | _                               => true
  :member  | :plan or :record or :see_people => true
  :member  | :manage                         => false
}

// Someone who is acting within one team.
pub check Viewer { reader: Reader }

pub fn Viewer.team(self) -> Str { @reader.owner }

// The key of one of the team's rows.
pub fn Viewer.key(self, id: Str) -> (Text, Text) { (@team(), id) }

pub fn Viewer.read_wagon_type(self, stored: Private<WagonType>) -> WagonType? {
  claim if result is not none { stored.owner == @reader.owner }

  stored.read(@reader)
}

// Fails with 404 unless the viewer's team has this wagon type.
pub fn Viewer.wagon_type(self, state: State, id: Str) -> WagonType {
  stored = error.found(state.wagon_types.get(@key(id)))
  error.found(@read_wagon_type(stored))
}

fn permit(role: Role, action: Action) {
  if not may(role, action) { fail error.forbidden(code: "not_allowed") }
}

// To an outsider, a team is a 404, as if it didn't exist.
pub fn viewer_for(state: State, caller: SignedIn<Text>, team: Str, action: Action) -> Viewer {
  claim if succeeds {
    state.seats.row((result.reader.owner, caller.id)) is not none
  }

  claim if succeeds { result.reader.owner == team }
  claim if succeeds and action is :manage { state.seats.row((team, caller.id)) == :manager }

  role = error.found(state.seats.get((team, caller.id)))
  permit(role, action)
  Viewer { reader: private_rows.read_as(team) }
}

// The options of the routes that a team's key may call. A key gets into no other route.
pub const open_to_keys = http.Options { caller_kinds: ["_", "team_key"] }

// Like `viewer_for` with `:plan`, but it also accepts one of the team's keys.
pub fn planner_for(state: State, accounts: Members, caller: SignedIn<Text>, team: Str) -> Viewer {
  claim if succeeds {
    state.seats.row((result.reader.owner, caller.id)) is not none
      or api_keys.team_of(accounts, caller) == result.reader.owner
  }

  if api_keys.team_of(accounts, caller) == team {
    return Viewer { reader: private_rows.read_as(team) }
  }

  viewer_for(state, caller, team, :plan)
}

// Like `viewer_for` inside a change, for whoever the change is made for.
pub fn writer_for(state: State, tx: Tx, team: Str, action: Action) -> Viewer {
  claim if succeeds {
    state.seats.row((result.reader.owner, tx.user_id)) is not none
  }

  claim if succeeds { result.reader.owner == team }
  claim if succeeds and action is :manage { state.seats.row((team, tx.user_id)) == :manager }

  role = error.found(state.seats.get((team, tx.user_id)))
  permit(role, action)
  Viewer { reader: private_rows.read_as(team) }
}

// Anyone may leave a team, but it takes a manager to remove someone else.
pub fn to_remove(tx: Tx, member_id: Str) -> Action {
  if member_id == tx.user_id { :see_people } else { :manage }
}

// Someone who is changing the routes of a team that the admin has approved.
pub check RouteEditor { pub readonly team: Text }

pub fn track_owner_for(state: State, tx: Tx, team: Str) -> RouteEditor {
  viewer = writer_for(state, tx, team, :record)
  if not state.track_owners.has(viewer.team()) { fail error.forbidden(code: "not_a_track_owner") }
  RouteEditor { team: viewer.team() }
}

// Fails with 404 unless the editor's team owns this route.
pub fn RouteEditor.route(self, state: State, id: Str) -> Route {
  route = error.found(state.routes.get(id))
  if route.owner != @team { fail error.not_found() }
  route
}

// Nobody keeps a route up to date once its owner's approval is withdrawn, so it's hidden.
pub fn is_published(state: State, route: Route) -> Bool { state.track_owners.has(route.owner) }

// Fails with 404 unless everyone may read this route.
pub fn published_route(state: State, id: Str) -> Route {
  route = error.found(state.routes.get(id))
  if not is_published(state, route) { fail error.not_found() }
  route
}
