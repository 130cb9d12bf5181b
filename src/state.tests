// These tests break each rule in `State.rules` on purpose, since the handlers never do.
import ./fixtures { hopper, one_band }

// Returns whether the rules let `user_id` make this edit to `before`.
fn is_allowed(before: State, user_id: Str, make_edit: fn(edit State), role: Int = 0) -> Bool {
  var after = copy before, tx = saved_state.fake_tx(user_id, Moment.epoch(), role)
  make_edit(edit after)
  saved_state.run_rules(before, after, edit tx)
  tx.broken_rule is none
}

fn found_team(edit state: State, id: Str, founder: Str) {
  state.teams.insert(id, Team { name: "Team", founder })
  state.seats.insert((id, founder), :manager)
}

// Ann manages the team "red", which Bo is in. Cy manages "blue".
fn two_teams() -> State {
  var state = State {}
  found_team(edit state, "red", "ann")
  found_team(edit state, "blue", "cy")
  state.seats.insert(("red", "bo"), :member)
  state
}

test "a member founds at most 20 teams" {
  expect is_allowed(
    State {},
    "ann",
    state => for i in 0..20 { found_team(edit state, "{i}", "ann") },
  )
  expect not is_allowed(
    State {},
    "ann",
    state => for i in 0..21 { found_team(edit state, "{i}", "ann") },
  )
}

test "a team is never removed" {
  expect not is_allowed(two_teams(), "ann", state => state.teams.remove("red"))
}

test "only a manager changes who is in a team, though anyone may leave" {
  expect is_allowed(two_teams(), "ann", state => state.seats.put(("red", "bo"), :manager))
  expect is_allowed(two_teams(), "bo", state => state.seats.remove(("red", "bo")))
  expect not is_allowed(two_teams(), "bo", state => state.seats.put(("red", "bo"), :manager))
  expect not is_allowed(two_teams(), "cy", state => state.seats.put(("red", "cy"), :member))
  expect not is_allowed(two_teams(), "cy", state => state.seats.remove(("red", "bo")))
}

test "a team has a manager" {
  expect not is_allowed(two_teams(), "ann", state => state.seats.remove(("red", "ann")))
  expect not is_allowed(two_teams(), "ann", state => state.seats.put(("red", "ann"), :member))
}

test "a team has at most 1,000 people" {
  size = each(1_000, 1_001)
  expect (size == 1_000) == is_allowed(two_teams(), "cy", state => {
    for i in 1..size { state.seats.insert(("blue", "{i}"), :member) }
  })
}

fn add_wagon_type(edit state: State, team: Str, id: Str, owner: Str) {
  state.wagon_types.insert((team, id), Private(owner, WagonType("Hopper", hopper)))
}

test "only a team's people change its wagon types" {
  var before = two_teams()
  add_wagon_type(edit before, "red", "1", owner: "red")
  expect is_allowed(before, "bo", state => state.wagon_types.remove(("red", "1")))
  expect not is_allowed(before, "cy", state => state.wagon_types.remove(("red", "1")))
  expect not is_allowed(before, "cy", state => add_wagon_type(edit state, "red", "2", owner: "red"))
  expect not is_allowed(
    before,
    "bo",
    state => add_wagon_type(edit state, "red", "2", owner: "blue"),
  )
}

test "a wagon type is only replaced from its current revision" {
  current = WagonType { name: "Hopper", wagon: hopper, revision: 3 }
  var before = two_teams()
  before.wagon_types.put(("red", "1"), Private("red", current))

  seen = SeenRevision { number: each(0..=5) }
  expect (seen.number == 3) == is_allowed(before, "bo", state => {
    state.wagon_types.put(("red", "1"), Private("red", current.revised(seen, "Tipper", hopper)))
  })
}

test "a team has at most 1,000 wagon types" {
  size = each(1_000, 1_001)
  expect (size == 1_000) == is_allowed(two_teams(), "bo", state => {
    for i in 0..size { add_wagon_type(edit state, "red", "{i}", owner: "red") }
  })
}

// Otherwise a refusal would tell one team how many another has.
test "a team's wagon types don't count against another team's quota" {
  var before = two_teams()
  for i in 0..1_000 { add_wagon_type(edit before, "red", "{i}", owner: "red") }
  expect is_allowed(before, "cy", state => add_wagon_type(edit state, "blue", "1", owner: "blue"))
}

fn approve(edit state: State, team: Str) { state.track_owners.put(team, Approval { by: "admin" }) }

test "only the admin says who is a track owner" {
  expect is_allowed(two_teams(), "admin", state => approve(edit state, "red"), role: admin_role)
  expect not is_allowed(two_teams(), "ann", state => approve(edit state, "red"))
  expect not is_allowed(with_route(), "ann", state => state.track_owners.remove("blue"))
}

fn put_route(edit state: State, id: Str, owner: Str, revision: Int = 1) {
  section = one_band("Bridge", 20_000)
  state.routes.put(id, Route { owner, name: "Coast", revision, sections: Frozen.of([section]) })
}

// Both teams are track owners, and "red" has the route "coast".
fn with_route() -> State {
  var state = two_teams()
  approve(edit state, "red")
  approve(edit state, "blue")
  put_route(edit state, "coast", owner: "red")
  state
}

test "only its track owner changes a route" {
  expect is_allowed(with_route(), "bo", state => put_route(edit state, "coast", "red", revision: 2))
  expect not is_allowed(with_route(), "cy", state => state.routes.remove("coast"))
  expect not is_allowed(
    with_route(),
    "cy",
    state => put_route(edit state, "coast", "blue", revision: 2),
  )
  expect not is_allowed(with_route(), "cy", state => put_route(edit state, "hill", "red"))
  expect not is_allowed(two_teams(), "ann", state => put_route(edit state, "hill", "red"))
}

test "a route that changes gets a higher revision" {
  revision = each(0, 1, 2)
  expect (revision == 2) == is_allowed(with_route(), "bo", state => {
    _ = state.routes.update("coast", route => {
      route.name = "Shore"
      route.revision = revision
    })
  })
}

test "a route is only changed from its current revision" {
  var before = with_route()
  put_route(edit before, "coast", "red", revision: 3)
  seen = SeenRevision { number: each(1..=5) }
  expect (seen.number == 3) == is_allowed(before, "bo", state => {
    _ = state.routes.update("coast", route => route = route.revised(seen, "Shore", route.sections))
  })
}

test "a track owner has at most 1,000 routes" {
  size = each(1_000, 1_001)
  expect (size == 1_000) == is_allowed(with_route(), "cy", state => {
    for i in 0..size { put_route(edit state, "{i}", "blue") }
  })
}

fn invite(edit state: State, lifetime: Duration) {
  state.invitations.put([0; 32], Invitation { expires_at: Moment.epoch() + lifetime })
}

test "only the admin makes or extends an invitation" {
  expect is_allowed(State {}, "admin", state => invite(edit state, 1h), role: admin_role)
  expect not is_allowed(State {}, "ann", state => invite(edit state, 1h))

  var invited = State {}
  invite(edit invited, 1h)
  expect not is_allowed(invited, "ann", state => invite(edit state, 2h))
  expect is_allowed(invited, "ann", state => state.invitations.remove([0; 32]))
}
