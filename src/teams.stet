// The endpoints for teams and the people in them.
import error
import json { Json }
import server/http { Created, Reply, Request, Response, SignedIn }
import server/verbs { Verbs }
import ./access
import ./figures { Name }
import ./paging { Page, Wanted }
import ./room
import ./state { database, Role, Team }

pub fn add_endpoints(edit router: http.Router<Text>) {
  router.write("POST /teams", create)
  router.read("GET /teams", list)
  router.read("GET /teams/:team/members", list_members)
  router.write("POST /teams/:team/members", set_member)
  router.write("DELETE /teams/:team/members/:id", remove_member)
}

data NewTeam is Json { name: Name }
data TeamResponse is Json { id: Text, name: Text, role: Role }

fn create(caller: SignedIn<Text>, request: Request, new: NewTeam) -> Response {
  room_left = room.left()
  database.write(request, caller, (state, tx) => {
    room_left.check_addition()
    id = tx.new_id()
    state.teams.insert(id, Team { name: new.name, founder: tx.user_id })
    state.seats.insert((id, tx.user_id), :manager)
    Created(TeamResponse { id, name: new.name, role: :manager }).respond()
  })
}

fn list(caller: SignedIn<Text>, request: Request, wanted: Wanted) -> Page<TeamResponse> {
  database.read(request, state => {
    seats = state.seats.all_with_key(it => it.member, caller.id)
    paging.reply(seats.page(wanted.from, wanted.limit, ((id, _), role) => {
      TeamResponse { id, name: state.team_name(id), role }
    }))
  })
}

data MemberResponse is Json { id: Text, name: Text, role: Role }

fn list_members(caller: SignedIn<Text>, team: Str, wanted: Wanted) -> Page<MemberResponse> {
  // The state is read first, so that the accounts have everyone who's in it.
  state = database.state()
  accounts = database.members()
  viewer = access.viewer_for(state, caller, team, :see_people)
  seats = state.seats.all().under(viewer.team())
  paging.reply(seats.page(wanted.from, wanted.limit, ((_, id), role) => {
    account = accounts.get(id) else panic("an account is never removed")
    MemberResponse { id, name: account.name, role }
  }))
}

data NewMember is Json { name: Text, role: Role }

// Adds someone by the name of their account, or changes their role. An email address is only a
// name here, and is never confirmed, so `by_name` wouldn't find it.
fn set_member(caller: SignedIn<Text>, request: Request, team: Str, new: NewMember) -> Response {
  room_left = room.left()
  database.write(request, caller, (state, tx) => {
    writer = access.writer_for(state, tx, team, :manage)
    account = error.check_field("name", tx.members.any_by_name(new.name), "isn't an account's name")
    room_left.check_seat(request, is_new: not state.seats.has(writer.row_id(account.id)))

    if state.seats.get(writer.row_id(account.id)) == :manager and new.role != :manager {
      tx.withhold_stored_responses(account.id)
    }

    state.seats.put(writer.row_id(account.id), new.role)
    http.json_of(200, MemberResponse { id: account.id, name: account.name, role: new.role })
  })
}

fn remove_member(caller: SignedIn<Text>, request: Request, team: Str, id: Str) -> Response {
  database.write(request, caller, (state, tx) => {
    writer = access.writer_for(state, tx, team, access.leave_or_manage(tx, id))
    _ = error.found(state.seats.get(writer.row_id(id)))
    state.seats.remove(writer.row_id(id))
    tx.withhold_stored_responses(id)
    http.empty(204)
  })
}
