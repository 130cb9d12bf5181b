// A service that gives a wagon type's greatest payload over a rail route. NOTES.md lists the rules
// that must always hold, and README.md says what checks each of them.

import cores
import settings
import system
import server/api_keys
import server/auth
import server/cached
import server/config
import server/http
import server/members
import server/private_rows
import server/saved_state
import ./access
import ./accounts
import ./admin
import ./invitations
import ./payload_endpoints
import ./plan_endpoints
import ./privacy
import ./reuse
import ./routes
import ./state { admin_role, database }
import ./team_keys
import ./teams
import ./track_owners
import ./wagon_types

// A saved wagon type can only be read for its team's people and keys. That takes these claims and
// those in src/access.stet.
claim never uses private_rows.read_as except [
  access.viewer_for,
  access.planner_for,
  access.writer_for,
]

claim never uses private_rows.Private.read_for_index

// Only a team's managers make, list or revoke its keys. That takes these claims and those in
// src/team_keys.stet.
claim never uses api_keys.create except [team_keys.create]
claim never uses api_keys.add except [api_keys.create]
claim never uses api_keys.list except [team_keys.list]
claim never uses api_keys.revoke except [team_keys.revoke, api_keys.create]
claim never uses api_keys.revoke_team_keys

// Each new account but the admin's uses up an invitation. That takes these claims, those in
// `accounts.join` and `invitations.use_up`, and the rule in src/state.stet on who makes one.
claim never uses members.add_account
claim never uses members.sign_up except [members.sign_up_and_log_in]
claim never uses members.sign_up_and_log_in except [accounts.join]
claim never uses members.sign_up_as_guest
claim never uses members.sign_up_by_name
claim never uses members.sign_up_with_identity

// Nobody is promoted, so the admin's role only comes from the settings.
claim before members.set_role(_, _, role, _, _) { role == 0 }

// The cache only holds what src/reuse.stet's claims say.
claim never uses cached.any_answer except [reuse.answer_for, reuse.plan_for]

// A key changes nothing. That takes this claim and the two in the functions that it lists.
claim never uses http.Router.with except [add_endpoints_closed_to_keys, add_endpoints_open_to_keys]

fn add_endpoints(edit router: http.Router<Text>) {
  add_endpoints_closed_to_keys(edit router)
  add_endpoints_open_to_keys(edit router)
}

fn add_endpoints_closed_to_keys(edit router: http.Router<Text>) {
  // An endpoint only lets a key in if its options list that kind of caller.
  claim before http.Router.with(_, options, _) { options.caller_kinds.is_empty() }

  accounts.add_endpoints(edit router)
  invitations.add_endpoints(edit router)
  routes.add_endpoints(edit router)
  team_keys.add_endpoints(edit router)
  teams.add_endpoints(edit router)
  track_owners.add_endpoints(edit router)
  wagon_types.add_endpoints(edit router)
  router.health("/healthz", () => true)
}

// Both people and keys may call these.
fn add_endpoints_open_to_keys(edit router: http.Router<Text>) {
  claim before http.Router.adds(_, route, _) { not route.writes }

  router.with(access.open_to_keys, group => {
    payload_endpoints.add_endpoints_open_to_keys(edit group)
    plan_endpoints.add_endpoints_open_to_keys(edit group)
    routes.add_endpoints_open_to_keys(edit group)
    wagon_types.add_endpoints_open_to_keys(edit group)
  })
}

fn sign_in(request: http.SignInRequest) -> auth.SignIn<Text> {
  members.identify_caller(request, database.members())
}

fn main() {
  system.private_file_modes()  // so that this machine's other users can't read what it saves
  host = settings.host("HOST") else "127.0.0.1"
  port = settings.port("PORT") else 8080
  http_config = http.Config {
    max_body: 65_536,
    staff_role: admin_role,
    logged_params: ["team", "id"],
  }

  // Check the settings first, since opening the data may upgrade it, and that can't be undone.
  http_config.validate(host)
  with saved_state.Store = database.open() {
    admin.add_from_env()
    cores.each(config.core_count(port), _ => {
      http.serve(
        host,
        port,
        http_config,
        sign_in,
        http.coded_errors,
        add_endpoints,
        store: database.upkeep(),
      )
    })
  }
}
