// Approving a track owner, and what happens to its routes when that's withdrawn.
import server/scenarios
import /src/fixtures { one_band, two_bands }
import /src/main { with_server }
import ./helpers/crew { Crew, found_team, found_track_owner }
import ./helpers/people { admin }
import ./helpers/replies { is_refusal, is_usable }
import ./helpers/trip { set_up_branch_trip }

with scenarios

test "only the admin approves a track owner, or withdraws that" {
  with_server(() => {
    (owner, other) = (found_track_owner("ola"), found_team("ann"))
    expect other.manager.put("/track-owners/{other.id}", "").status() == 403
    expect other.manager.delete("/track-owners/{owner.id}").status() == 403
    expect admin().put("/track-owners/nobody", "").status() == 404

    listed = other.manager.get("/track-owners")
    expect listed.int_at("items.size") == 1 and listed.text_at("items.0.name") == "ola rail"
    expect admin().delete("/track-owners/{owner.id}").status() == 204
    expect other.manager.get("/track-owners").int_at("items.size") == 0
  })
}

test "a track owner's routes are hidden while its approval is withdrawn" {
  with_server(() => {
    owner = found_track_owner("ola")
    id = owner.add_route([two_bands("Plain")])
    expect admin().delete("/track-owners/{owner.id}").status() == 204
    expect owner.manager.get("/routes/{id}").status() == 404
    expect owner.manager.get("/routes").int_at("items.size") == 0

    expect admin().put("/track-owners/{owner.id}", "").status() == 200
    expect owner.manager.get("/routes/{id}").status() == 200
  })
}

test "a withdrawn track owner can't change its routes, but a repeat gets the first reply" {
  with_server(() => {
    trip = set_up_branch_trip()
    (owner, id) = (trip.owner, trip.route)
    repeater = Crew { ..owner, manager: owner.manager.with_header("idempotency-key", "k") }
    first = repeater.set_limits(id, revision: 1, one_band("Spur", 19_000))
    expect admin().delete("/track-owners/{owner.id}").status() == 204

    for reply in [
      owner.set_limits(id, revision: 2, one_band("Spur", 18_000)),
      owner.replace_route(id, revision: 2, [one_band("Spur", 18_000)]),
      owner.manager.delete("{owner.path}/routes/{id}"),
    ] {
      expect is_refusal(reply, 403, "not_a_track_owner")
    }

    repeat = repeater.set_limits(id, revision: 1, one_band("Spur", 19_000))
    expect repeat.status() == 200 and repeat.body == first.body

    expect admin().put("/track-owners/{owner.id}", "").status() == 200
    expect is_usable(trip.ask(100), 54_300, "axle_load", "Spur", revision: 2)
  })
}
