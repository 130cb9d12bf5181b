// Who may do what. Handlers don't test the caller themselves.
import error
import server/api_keys
import server/http { SignedIn }
import server/members { Members }
import server/private_rows { Private, Reader }
import server/saved_state { Tx }
import ./state { Role, Route, State, WagonType }

pub type Action = plan | record | see_people | leave | manage

table may(role: Role, action: Action) -> Bool {
  :manager | _                                         => true
  :member  | :plan or :record or :see_people or :leave => true
  :member  | :manage                                   => false
}

// Anyone may leave a team, but it takes a manager to remove someone else.
pub fn leave_or_manage(tx: Tx, removed_id: Str) -> Action {
  if removed_id == tx.user_id { :leave } else { :manage }
}

// One of a team's people or keys, who has been let in to act within that team.
pub check Insider { reader: Reader }

pub fn Insider.team(self) -> Str { @reader.owner }

// Where a table has the team's row with this id.
pub fn Insider.row_id(self, id: Str) -> (Text, Text) { (@team(), id) }

pub fn Insider.read_wagon_type(self, stored: Private<WagonType>) -> WagonType? {
  claim if result is not none { stored.owner == @reader.owner }

  stored.read(@reader)
}

// Fails with 404 unless the insider's team has this wagon type.
pub fn Insider.wagon_type(self, state: State, id: Str) -> WagonType {
  stored = error.found(state.wagon_types.get(@row_id(id)))
  error.found(@read_wagon_type(stored))
}

// The insider acts within this team, the user is in it, and only a manager is let in to manage it.
spec fn Insider.has_seat(self, state: State, user_id: Str, team: Str, action: Action) -> Bool {
  @reader.owner == team
    and state.seats.row((team, user_id)) is some(role)
    and (action is not :manage or role == :manager)
}

// To an outsider, a team is a 404, as if it didn't exist. This takes anyone's id, so it's private.
fn let_in(state: State, user_id: Str, team: Str, action: Action) -> Insider {
  role = error.found(state.seats.get((team, user_id)))
  if not may(role, action) { fail error.forbidden(code: "not_allowed") }
  Insider { reader: private_rows.read_as(team) }
}

// Lets in a request's caller, outside a change.
pub fn viewer_for(state: State, caller: SignedIn<Text>, team: Str, action: Action) -> Insider {
  claim if succeeds { result.has_seat(state, caller.id, team, action) }

  let_in(state, caller.id, team, action)
}

// Lets in whoever a change is made for.
pub fn writer_for(state: State, tx: Tx, team: Str, action: Action) -> Insider {
  claim if succeeds { result.has_seat(state, tx.user_id, team, action) }

  let_in(state, tx.user_id, team, action)
}

// The options of the endpoints that a team's key may call. A key gets into no other endpoint.
pub const open_to_keys = http.Options { caller_kinds: ["_", "team_key"] }

// Like `viewer_for` with `:plan`, but it also accepts one of the team's keys.
pub fn planner_for(state: State, accounts: Members, caller: SignedIn<Text>, team: Str) -> Insider {
  claim if succeeds {
    state.seats.row((result.reader.owner, caller.id)) is not none
      or api_keys.team_of(accounts, caller) == result.reader.owner
  }

  if api_keys.team_of(accounts, caller) == team {
    return Insider { reader: private_rows.read_as(team) }
  }

  viewer_for(state, caller, team, :plan)
}

// Someone who is changing the routes of a team that the admin has approved.
pub check RouteEditor { pub readonly team: Text }

pub fn track_owner_for(state: State, tx: Tx, team: Str) -> RouteEditor {
  writer = writer_for(state, tx, team, :record)
  if not state.track_owners.has(writer.team()) { fail error.forbidden(code: "not_a_track_owner") }
  RouteEditor { team: writer.team() }
}

// Fails with 404 unless the editor's team owns this route.
pub fn RouteEditor.route(self, state: State, id: Str) -> Route {
  route = error.found(state.routes.get(id))
  if route.owner != @team { fail error.not_found() }
  route
}

// Nobody keeps a route up to date once its owner's approval is withdrawn, so it's hidden.
pub fn is_published(state: State, route: Route) -> Bool { state.track_owners.has(route.owner) }

// Fails with 404 unless everyone may read this route.
pub fn published_route(state: State, id: Str) -> Route {
  route = error.found(state.routes.get(id))
  if not is_published(state, route) { fail error.not_found() }
  route
}
