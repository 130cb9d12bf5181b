// A scene runs the real server on a simulated network, disk and clock. This file has the two that
// call every endpoint, and src/scenes has the others, in a file for each subject.
import server/access_test { Customer }
import server/request_search
import server/scenarios
import ./fixtures { four_axle_wagon, hopper, two_bands }
import ./scenes/helpers/crew { found_track_owner }
import ./scenes/helpers/people { admin }
import ./scenes/helpers/trip { Trip }

pub fn with_server(scenario: fn()) {
  scenarios.run(main, settings: ["ADMIN_NAME=admin", "ADMIN_PASSWORD=admin password"], scenario)
}

// The next two tests find each endpoint by themselves, and start from what this sets up.
fn set_up_customer(name: Str) -> Customer {
  team = found_track_owner(name)
  (member, _) = team.add("{name}-member", "member")
  (spare, spare_seat) = team.add("{name}-spare", "manager")
  (tool, _) = team.add_key(team.manager)
  (old_tool, old_key) = team.add_key(team.manager)
  wagon_type = team.add_wagon_type("{name} hopper", hopper)
  route = team.add_route([two_bands("Plain"), two_bands("Bridge")])
  _ = team.set_limits(route, revision: 1, two_bands("Bridge", 18_000))
  trip = Trip { owner: team, planners: team, route, wagon_type }
  _ = trip.replace_wagon(team.manager, revision: 1, "{name} hopper", four_axle_wagon(23_000))
  for page in ["payload", "limits.csv"] { _ = member.get(trip.path(page, 100)) }
  for page in ["run-plan", "run-plan.csv"] { _ = member.get(trip.run_path(page, 55_000)) }
  Customer {
    people: [team.manager, member, tool],
    staff: [admin()],
    staff_only: ["PUT DELETE /track-owners/:team", "POST /invitations"],
    refused: [
      (member, "POST DELETE /teams/:team/members/*"),
      (member, "/teams/:team/keys/*"),
      (tool, "POST PUT DELETE /* except /join /login"),
      (tool, "/teams/:team/keys/*"),
      (tool, "/teams/:team/members/*"),
    ],
    leavers: [
      (spare, team.manager.new_request("DELETE", spare_seat, "")),
      (old_tool, team.manager.new_request("DELETE", old_key, "")),
    ],
  }
}

test "each endpoint keeps customers apart" with scenarios {
  set_time_limit(5m)
  access_test.run(with_server, set_up_customer, [
    :shared_input("POST /teams/:team/members", "name"),  // A manager may add any account.
    :shared_input("POST /join", "code"),  // A code works for whoever has it, in a team or not.
    :outlives_removal("POST /join"),
    :shared_reply("GET /track-owners"),
    :shared_input("GET /teams/:team/payload", "route"),
    :shared_input("GET /teams/:team/limits.csv", "route"),
    :shared_input("GET /teams/:team/run-plan", "route"),
    :shared_input("GET /teams/:team/run-plan.csv", "route"),
    :shared_reply("GET /routes"),
    :shared("/routes/:id"),  // Routes are published to everyone who signs in.
  ])
}

test "no sequence of requests breaks a rule" (seed: request_search.Seed) with scenarios {
  request_search.run(with_server, seed, set_up_customer)
}
