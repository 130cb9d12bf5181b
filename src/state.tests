// These tests break each rule in `State.rules` on purpose, since the routes never do.

// Returns whether the rules let `user_id` make this edit to `before`.
fn is_allowed(before: State, user_id: Str, make_edit: fn(edit State)) -> Bool {
  var after = copy before, tx = saved_state.fake_tx(user_id, Moment.epoch())
  make_edit(edit after)
  saved_state.run_rules(before, after, edit tx)
  tx.broken_rule is none
}

fn found_team(edit state: State, id: Str, founder: Str) {
  state.teams.insert(id, Team { name: "Team", founder })
}

test "a member founds at most 20 teams" {
  expect is_allowed(
    State {},
    "ann",
    state => for i in 0..20 { found_team(edit state, "{i}", "ann") },
  )
  expect not is_allowed(
    State {},
    "ann",
    state => for i in 0..21 { found_team(edit state, "{i}", "ann") },
  )
}
