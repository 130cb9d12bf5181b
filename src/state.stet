// The stored data, and the rules that every change to it has to pass.
import error
import server/private_rows { Private }
import server/saved_state { Tx }
import server/store
import ./access
import ./figures { Name, Sections, Wagon }
import ./room

pub data Team { name: Name, founder: Text }

data TeamIndexes { founder: store.Index<Text> }

TeamIndexes is store.Indexes<Text, Team> {
  fn add_keys(edit self, _id: Text, team: Team) { @founder.add(team.founder) }
}

pub type Role = manager | member

pub data SeatIndexes { member: store.Index<Text>, managed_team: store.Index<Text> }

SeatIndexes is store.Indexes<(Text, Text), Role> {
  fn add_keys(edit self, key: (Text, Text), role: Role) {
    (team, member) = key
    @member.add(member)
    if role is :manager { @managed_team.add(team) }
  }
}

// The role of the account that the operator names in ADMIN_NAME.
pub const admin_role = 1

pub data Approval { by: Text }

pub data Invitation { expires_at: Moment }

// The revision of a route or a wagon type that a client last read. It's a type of its own, read
// from the request's body, so that a handler can't pass the stored revision in its place.
pub type SeenRevision { pub readonly number: Int }

pub SeenRevision is StandIn {
  fn stand_in(self) -> Int { @number }
  fn from_stand_in(take number: Int) -> SeenRevision? { SeenRevision { number } }
}

// This stops a client from undoing a figure that it never saw.
pub fn SeenRevision.check_is(self, current: Int) {
  if @number != current { fail error.conflict(code: "stale_revision") }
}

// An edit counts on from what its client saw, and not from what's stored. So `State.rules` only
// lets it be saved if that's still the current revision.
fn SeenRevision.next(self) -> Int { @number + 1 }

// A route or a wagon type, which is only edited from its current revision.
trait Revised: Equal { current_revision(self) -> Int }

fn is_edit_from_current<Row: Revised>(was: Row, now: Row) -> Bool {
  now == was or now.current_revision() == was.current_revision() + 1
}

// Other modules can only change a wagon type with `revised`.
pub type WagonType {
  pub readonly name: Name,
  pub readonly wagon: Wagon,
  pub readonly revision: Int = 1,
}

pub WagonType is store.Row
pub WagonType is Equal

WagonType is Revised {
  fn current_revision(self) -> Int { @revision }
}

pub fn WagonType.new(name: Name, wagon: Wagon) -> WagonType {
  WagonType { name, wagon, revision: 1 }
}

pub fn WagonType.revised(self, seen: SeenRevision, name: Name, wagon: Wagon) -> WagonType {
  claim result.revision == seen.number + 1

  WagonType { ..self, name, wagon, revision: seen.next() }
}

// Other modules can only change a route with `revised`. The sections are frozen so that reading a
// route doesn't copy them.
pub type Route {
  pub readonly owner: Text,
  pub readonly name: Name,
  pub readonly revision: Int,
  pub readonly sections: Frozen<Sections>,
}

pub Route is store.Row

Route is Revised {
  fn current_revision(self) -> Int { @revision }
}

pub fn Route.new(owner: Str, name: Name, take sections: Sections) -> Route {
  Route { owner, name, revision: 1, sections: Frozen.of(sections) }
}

pub fn Route.revised(self, seen: SeenRevision, name: Name, take sections: Sections) -> Route {
  claim result.revision == seen.number + 1

  Route { ..self, name, sections: Frozen.of(sections), revision: seen.next() }
}

// A route has either stayed as it was, or got a higher revision. Reusing answers depends on that.
pub spec fn Route.follows(self, earlier: Route) -> Bool {
  @revision > earlier.revision or self == earlier
}

// `route_rules` only allows edits from the current revision. This shows that after any number of
// those, a route follows each of its earlier versions.
pub proof fn edited_route_follows(earlier: Route, was: Route, now: Route) {
  require was.follows(earlier)

  claim if is_edit_from_current(was, now) { now.follows(was) and now.follows(earlier) }
}

pub data RouteIndexes { owner: store.Index<Text> }

RouteIndexes is store.Indexes<Text, Route> {
  fn add_keys(edit self, _id: Text, route: Route) { @owner.add(route.owner) }
}

pub type State {
  pub teams: store.Table<Text, Team, store.InMemory, TeamIndexes> = store.Table(),

  // Who is in each team, by team and member.
  pub seats: store.Table<(Text, Text), Role, store.InMemory, SeatIndexes> = store.Table(),

  // By team and id.
  pub wagon_types: store.Table<(Text, Text), Private<WagonType>> = store.Table(),

  // The teams that may record routes.
  pub track_owners: store.Table<Text, Approval> = store.Table(),

  pub routes: store.Table<Text, Route, store.InMemory, RouteIndexes> = store.Table(),

  // Those that haven't been used, by the SHA-256 hash of their code.
  pub invitations: store.Table<[u8; 32], Invitation> = store.Table(),
}

pub State is store.Tables

pub const database = saved_state.Database<State>.new()

pub fn State.team_name(self, id: Str) -> Text {
  @teams.get(id)?.name else panic("a team is never removed")
}

fn State.acts_for_track_owner(self, user_id: Str, team: Str) -> Bool {
  @seats.has((team, user_id)) and @track_owners.has(team)
}

pub State is saved_state.Stored {
  keeps_members = true

  fn add_to_change(before: State, edit after: State, edit tx: Tx) {
    room.allow_corrections(before, after, edit tx)
  }

  fn rules(before: State, after: State, edit tx: Tx) {
    // A new table won't compile until it's listed here.
    State { teams: _, seats: _, wagon_types: _, routes: _, track_owners, invitations } = after

    team_rules(before, after, edit tx)
    seat_rules(before, after, edit tx)
    wagon_type_rules(before, after, edit tx)
    route_rules(before, after, edit tx)

    // The admin's two tables have one rule each. Leave those here: Stet only passes the functions'
    // `proved require` lines on to each change if this one has such a line too.
    by_admin = track_owners.all_changes(before.track_owners, (_, _, _) => tx.role >= admin_role)
    kept_by_admin = tx.keeps_rule("only the admin says who is a track owner", by_admin)
    proved require kept_by_admin

    admin_invites = invitations.all_changes(before.invitations, (_, _, invitation) => {
      invitation is none or tx.role >= admin_role
    })

    kept_admin_invites =
      tx.keeps_rule("only the admin makes or extends an invitation", admin_invites)
    proved require kept_admin_invites
  }
}

fn team_rules(before: State, after: State, edit tx: Tx) {
  tx.guard_rule(
    "a member founds at most 20 teams",
    after.teams.all_new_values(
      before.teams,
      team => team.founder,
      founder => { after.teams.count_by(it => it.founder, founder) <= 20 },
    ),
    message: "You have founded too many teams.",
  )

  // Whoever founds a team takes its first seat, so a team's id must never be free again.
  teams_stay = after.teams.all_changes(before.teams, (id, _, _) => after.teams.has(id))
  kept_teams_stay = tx.keeps_rule("a team is never removed", teams_stay)
  proved require kept_teams_stay
}

fn seat_rules(before: State, after: State, edit tx: Tx) {
  by_manager = after.seats.all_changes(before.seats, ((team, member), _, role) => {
    is_founding = not before.teams.has(team) and after.teams.has(team)
    before.seats.get((team, tx.user_id)) == :manager
      or (member == tx.user_id and (is_founding or role is none))
  })

  kept_by_manager =
    tx.keeps_rule("only a manager changes who is in a team, though anyone may leave", by_manager)
  proved require kept_by_manager

  tx.guard_rule(
    "a team has a manager",
    after.seats.all_changes(
      before.seats,
      ((team, _), _, _) => after.seats.count_by(it => it.managed_team, team) > 0,
    ),
    message: "A team has to keep a manager.",
  )

  tx.guard_rule(
    "a team has at most 1,000 people",
    after.seats.all_changes(
      before.seats,
      ((team, _), _, _) => after.seats.count_under(team) <= 1_000,
    ),
    message: "The team has too many people.",
  )
}

fn wagon_type_rules(before: State, after: State, edit tx: Tx) {
  by_own_team = after.wagon_types.all_changes(before.wagon_types, ((team, _), _, row) => {
    before.seats.has((team, tx.user_id)) and (row is none or row?.owner == team)
  })

  kept_by_own_team = tx.keeps_rule("only a team's people change its wagon types", by_own_team)
  proved require kept_by_own_team

  from_current = after.wagon_types.all_changes(
    before.wagon_types,
    ((team, _), old_row, new_row) => {
      (some(old_stored), some(new_stored)) = (old_row, new_row) else return true

      // The rows are private, so even a rule can only read them as one of the team's people. The
      // rule above has already tested that the change is made for one.
      writer = access.writer_for(before, tx, team, :record) catch _ { return false }
      was = writer.read_wagon_type(old_stored) else return false
      now = writer.read_wagon_type(new_stored) else return false
      is_edit_from_current(was, now)
    },
  )

  kept_from_current =
    tx.keeps_rule("a wagon type is only replaced from its current revision", from_current)
  proved require kept_from_current

  tx.guard_rule(
    "a team has at most 1,000 wagon types",
    after.wagon_types.all_changes(
      before.wagon_types,
      ((team, _), _, _) => after.wagon_types.count_under(team) <= 1_000,
    ),
    message: "The team has too many wagon types.",
  )
}

fn route_rules(before: State, after: State, edit tx: Tx) {
  by_track_owner = after.routes.all_changes(before.routes, (_, old_route, new_route) => {
    (old_route is not some(was) or before.acts_for_track_owner(tx.user_id, was.owner))
      and (new_route is not some(now) or before.acts_for_track_owner(tx.user_id, now.owner))
  })

  kept_by_track_owner = tx.keeps_rule("only its track owner changes a route", by_track_owner)
  proved require kept_by_track_owner

  from_current = after.routes.all_changes(before.routes, (_, old_route, new_route) => {
    (some(was), some(now)) = (old_route, new_route) else return true
    is_edit_from_current(was, now)
  })

  kept_from_current =
    tx.keeps_rule("a route is only changed from its current revision", from_current)
  proved require kept_from_current

  tx.guard_rule(
    "a track owner has at most 1,000 routes",
    after.routes.all_new_values(
      before.routes,
      route => route.owner,
      owner => after.routes.count_by(it => it.owner, owner) <= 1_000,
    ),
    message: "The team has too many routes.",
  )
}
