// Approving a track owner, and what happens to its routes when that's withdrawn.
import server/scenarios
import /src/fixtures { two_bands }
import /src/main { with_server }
import ./helpers/crew { found_team, found_track_owner }
import ./helpers/people { admin }

with scenarios

test "only the admin approves a track owner, or withdraws that" {
  with_server(() => {
    (owner, other) = (found_track_owner("ola"), found_team("ann"))
    expect other.manager.put("/track-owners/{other.id}", "").status() == 403
    expect other.manager.delete("/track-owners/{owner.id}").status() == 403
    expect admin().put("/track-owners/nobody", "").status() == 404

    listed = other.manager.get("/track-owners")
    expect listed.int_at("items.size") == 1 and listed.text_at("items.0.name") == "ola rail"
    expect admin().delete("/track-owners/{owner.id}").status() == 204
    expect other.manager.get("/track-owners").int_at("items.size") == 0
  })
}

test "a track owner's routes are hidden while its approval is withdrawn" {
  with_server(() => {
    owner = found_track_owner("ola")
    id = owner.add_route([two_bands("Plain")])
    expect admin().delete("/track-owners/{owner.id}").status() == 204
    expect owner.manager.get("/routes/{id}").status() == 404
    expect owner.manager.get("/routes").int_at("items.size") == 0

    expect admin().put("/track-owners/{owner.id}", "").status() == 200
    expect owner.manager.get("/routes/{id}").status() == 200
  })
}
