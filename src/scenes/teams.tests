// Teams and the people in them.
import json
import tasks
import server/scenarios { kill, start }
import /src/main { with_server }
import ./helpers/crew { found_team }
import ./helpers/people { invite, join, try_join }
import ./helpers/replies { is_refusal }
import ./helpers/trip { set_up_branch_trip }

with scenarios

test "a team is founded once for each idempotency key, even across a crash" {
  with_server(() => {
    ann = join("ann").with_header("idempotency-key", "k")
    id = ann.post("/teams", `{"name":"Freight"}`).text_at("id")
    kill()
    start([])
    expect ann.post("/teams", `{"name":"Freight"}`).text_at("id") == id
  })
}

test "a manager adds people, who may see the team and leave it, but not manage it" {
  with_server(() => {
    team = found_team("ann")
    (bo, bo_seat) = team.add("bo", "member")
    (_, cy_seat) = team.add("cy", "member")
    expect bo.get("/teams").text_at("items.0.name") == "ann rail"
    expect bo.post("{team.path}/members", `{"name":"bo","role":"manager"}`).status() == 403
    expect bo.delete(cy_seat).status() == 403
    expect team.manager.post("{team.path}/members", `{"name":"di","role":"member"}`).status() == 400

    first = bo.get("{team.path}/members?limit=2")
    expect first.int_at("items.size") == 2
    second = bo.get("{team.path}/members?limit=2&from={first.text_at("next")}")
    expect second.int_at("items.size") == 1 and second.json_at("next") == "null"

    expect bo.delete(bo_seat).status() == 204
    expect bo.get("{team.path}/members").status() == 404
  })
}

test "a manager adds someone who joined under an email address, and changes their role" {
  with_server(() => {
    trip = set_up_branch_trip()
    (ola, path) = (trip.planners.manager, "{trip.planners.path}/members")
    for name in ["ann@rail.example", "ann@quarry", "bo@"] {
      person = join(name)
      for role in ["member", "manager"] {
        added = ola.post(path, json.object().put("name", name).put("role", role).finish())
        expect added.status() == 200 and added.text_at("name") == name
        expect person.get("/teams").text_at("items.0.role") == role
        expect person.get(trip.path("payload", 100)).int_at("payload_kg") == 58_300
      }
    }

    expect is_refusal(try_join("ann@rail.example", invite()), 409, "taken")
    expect ola.post(path, `{"name":"nobody@rail.example","role":"member"}`).status() == 400
  })
}

test "when both of a team's managers step down at once, one stays" {
  with_server(() => {
    team = found_team("ann")
    managers = [team.manager, team.add("bo", "manager").0]
    statuses = simulate(only: [], () => tasks.map_index(2, i => {
      body = json.object().put("name", managers[i].name).put("role", "member").finish()
      managers[i].post("{team.path}/members", body).status()
    }))

    expect statuses.sorted() == [200, 409]
  })
}
