// Recording a route, and editing it from its current revision.
import json
import tasks
import server/scenarios { anonymous }
import /src/fixtures { one_band, two_bands }
import /src/main { with_server }
import ./helpers/crew { coast, Crew, found_team, found_track_owner }
import ./helpers/replies { is_bad_field, is_refusal, is_usable }
import ./helpers/trip { set_up_trip }

with scenarios

test "a track owner records a route, which anyone signed in can read and nobody else can delete" {
  with_server(() => {
    (owner, rival, planner) =
      (found_track_owner("ola"), found_track_owner("rex"), found_team("ann"))
    id = owner.add_route([two_bands("Plain"), two_bands("Bridge")])
    expect planner.manager.get("/routes").text_at("items.0.owner.name") == "ola rail"
    expect planner.manager.get("/routes/{id}").json_at("sections.1")
      == json.encode(two_bands("Bridge"))
    expect anonymous().get("/routes/{id}").status() == 401

    expect planner.manager.post("{planner.path}/routes", coast([two_bands("Plain")])).status()
      == 403
    expect rival.manager.delete("{owner.path}/routes/{id}").status() == 404
    expect rival.manager.delete("{rival.path}/routes/{id}").status() == 404
    expect owner.manager.delete("{owner.path}/routes/{id}").status() == 204
    expect planner.manager.get("/routes/{id}").status() == 404
  })
}

test "a route is refused if it has no sections, repeats a name, or is stricter at a lower speed" {
  with_server(() => {
    owner = found_track_owner("ola")
    stricter = coast([two_bands("Plain")]).replace("22000", "19999")
    for body in [coast([]), coast([two_bands("Plain"), two_bands("Plain")]), stricter] {
      reply = owner.manager.post("{owner.path}/routes", body)
      expect reply.status() == 400 and reply.text_at("field").starts_with("sections")
    }
  })
}

test "a route can't be replaced by someone who hasn't seen its latest limits" {
  with_server(() => {
    owner = found_track_owner("ola")
    id = owner.add_route([two_bands("Plain"), two_bands("Up / Down")])
    expect owner.set_limits(id, revision: 1, two_bands("Up / Down", 18_000)).int_at("revision") == 2
    expect owner.set_limits(id, revision: 2, two_bands("Tunnel")).status() == 404

    expect owner.replace_route(id, revision: 1, [two_bands("Tunnel")]).status() == 409
    expect owner.manager.get("/routes/{id}").json_at("sections")
      == json.encode([two_bands("Plain"), two_bands("Up / Down", 18_000)])
    expect owner.replace_route(id, revision: 2, [two_bands("Tunnel")]).int_at("revision") == 3
    expect owner.manager.get("/routes/{id}").json_at("sections")
      == json.encode([two_bands("Tunnel")])
  })
}

test "an edit of a section can't undo a lower limit that its sender hasn't seen" {
  with_server(() => {
    trip = set_up_trip([two_bands("Bridge")])
    owner = trip.owner
    expect owner.replace_route(trip.route, revision: 1, [two_bands("Bridge", 16_000)]).status()
      == 200

    // A colleague changes the limit per metre, and sends the bands as they were at revision 1.
    path = "{owner.path}/routes/{trip.route}/sections/Bridge"
    var body = json.object().put("bands", two_bands("Bridge").bands).put("max_kg_per_metre", 7_200)
    if each(false, true) { body = body.put("revision", 1) }
    _ = owner.manager.put(path, body.finish())
    expect trip.ask(100).int_at("payload_kg") == 42_000
  })
}

test "an edit of a section needs the route's current revision, unless it's a repeat" {
  with_server(() => {
    trip = set_up_trip([one_band("Plain", 22_500), one_band("Bridge", 20_000)])
    (owner, id) = (trip.owner, trip.route)
    expect owner.set_limits(id, revision: 1, one_band("Bridge", 16_000)).int_at("revision") == 2
    undo = owner.set_limits(id, revision: 1, one_band("Bridge", 20_000, 7_200))
    expect is_refusal(undo, 409, "stale_revision")
    expect is_usable(trip.ask(100), 42_000, "axle_load", "Bridge", revision: 2)

    lowered = one_band("Bridge", 16_000, 4_000)
    body = json.object().put("bands", lowered.bands).put("max_kg_per_metre", 4_000).finish()
    without_revision = owner.manager.put("{owner.path}/routes/{id}/sections/Bridge", body)
    expect is_bad_field(without_revision, "revision")
    expect is_refusal(owner.set_limits(id, revision: 3, lowered), 409, "stale_revision")

    repeater = Crew { ..owner, manager: owner.manager.with_header("idempotency-key", "k") }
    first = repeater.set_limits(id, revision: 2, lowered)
    expect first.status() == 200 and first.int_at("revision") == 3
    repeat = repeater.set_limits(id, revision: 2, lowered)
    expect repeat.status() == 200 and repeat.body == first.body
    expect is_usable(trip.ask(100), 34_160, "metre_load", "Bridge", revision: 3)

    expect owner.set_limits(id, revision: 2, one_band("Plain", 16_000)).status() == 409
    expect owner.set_limits(id, revision: 2, one_band("Tunnel", 16_000)).status() == 409
    expect owner.set_limits(id, revision: 3, one_band("Tunnel", 16_000)).status() == 404

    outsider = Crew { ..owner, manager: trip.planners.manager }
    for revision in [2, 3] {
      expect outsider.set_limits(id, revision, lowered).status() == 404
      expect is_refusal(trip.planners.set_limits(id, revision, lowered), 403, "not_a_track_owner")
    }

    expect is_usable(trip.ask(100), 34_160, "metre_load", "Bridge", revision: 3)
  })
}

test "of twenty edits that are made at once from one revision, just one is kept" {
  with_server(() => {
    owner = found_track_owner("ola")
    id = owner.add_route([one_band("Plain", 22_500), one_band("Bridge", 20_000)])
    for revision in 1..3 {
      _ = owner.set_limits(id, revision, one_band("Bridge", 16_000))
    }

    edits = List.filled_by(20, i => one_band("Bridge", 15_000 + i))
    statuses = simulate(only: [], () => {
      tasks.map_index(20, i => owner.set_limits(id, revision: 3, edits[i]).status())
    })

    expect statuses.sorted() == [200] + List.filled(19, 409)
    kept = edits[statuses.find(200) else panic("one was accepted")]
    route = owner.manager.get("/routes/{id}")
    expect route.int_at("revision") == 4
    expect route.json_at("sections") == json.encode([one_band("Plain", 22_500), kept])
  })
}

test "changes that are made at once to different sections are all kept, if stale ones are retried" {
  with_server(() => {
    owner = found_track_owner("ola")
    id = owner.add_route(List.filled_by(3, i => two_bands("S{i}")))
    lowered = List.filled_by(3, i => two_bands("S{i}", 15_000 + i))
    revisions = simulate(only: [], () => tasks.map_index(3, i => {
      for revision in 1..=3 {
        reply = owner.set_limits(id, revision, lowered[i])
        if reply.status() != 409 { return reply.int_at("revision") }
      }

      panic("an edit was refused more often than the route changed")
    }))

    expect revisions.sorted() == [2, 3, 4]
    expect owner.manager.get("/routes/{id}").json_at("sections") == json.encode(lowered)
  })
}
