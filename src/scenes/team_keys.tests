// The keys that a team's managers give to its planning tools.
import server/scenarios
import /src/fixtures { hopper, two_bands }
import /src/main { with_server }
import ./helpers/crew { ask_for_key, Crew, found_team, wagon_body }
import ./helpers/people { join }
import ./helpers/trip { set_up_trip }

with scenarios

test "a key plans for its own team and changes nothing, until it's revoked" {
  with_server(() => {
    trip = set_up_trip([two_bands("Plain")])
    team = trip.planners
    (tool, key_path) = team.add_key(team.manager)
    expect tool.get("/routes").text_at("items.0.id") == trip.route
    expect tool.get("{team.path}/wagon-types").text_at("items.0.id") == trip.wagon_type
    expect tool.get(trip.path("payload", 100)).body == trip.ask(100).body
    expect tool.get(trip.path("limits.csv", 100)).status() == 200

    expect tool.post("{team.path}/wagon-types", wagon_body("Hopper", hopper)).status() == 401
    expect trip.owner.add_key(trip.owner.manager).0.get(trip.path("payload", 100)).status() == 404

    expect team.manager.delete(key_path).status() == 204
    expect tool.get(trip.path("payload", 100)).status() == 401
  })
}

test "only a manager makes a key, with their password, and it outlasts them" {
  with_server(() => {
    team = found_team("ann")
    expect ask_for_key(team.add("bo", "member").0, team).status() == 403
    expect ask_for_key(join("di"), team).status() == 404
    expect team.manager.post("{team.path}/keys", "label=planner&password=wrong+password", :form)
        .status()
      == 403
    expect team.manager.get("{team.path}/keys").int_at("items.size") == 0

    (cy, seat) = team.add("cy", "manager")
    (tool, _) = team.add_key(cy)
    expect team.manager.delete(seat).status() == 204
    expect tool.get("{team.path}/wagon-types").status() == 200
    expect team.manager.get("{team.path}/keys").text_at("items.0.label") == "planner"
  })
}

test "only a team's managers can tell that it has no room for another key" {
  with_server(() => {
    team = found_team("ann")
    (member, outsider) = (team.add("bo", "member").0, join("di"))
    for _ in 0..100 { expect ask_for_key(team.manager, team).status() == 201 }
    expect ask_for_key(team.manager, team).status() == 409

    refusal = ask_for_key(outsider, team)
    expect refusal.status() == 404
    expect refusal.body == ask_for_key(outsider, Crew { ..team, path: "/teams/nobody" }).body
    expect ask_for_key(member, team).status() == 403
  })
}
