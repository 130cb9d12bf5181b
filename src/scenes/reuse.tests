// When a payload answer is reused, and when it mustn't be.
import tasks
import server/scenarios { wait }
import /src/fixtures { boxcar, hopper, two_bands }
import /src/main { with_server }
import ./helpers/people { admin }
import ./helpers/replies { is_usable }
import ./helpers/trip { set_up_branch_trip, set_up_trip, Trip }

with scenarios

test "an answer is reused until a section or the wagon type changes" {
  with_server(() => {
    trip = set_up_trip([two_bands("Plain"), two_bands("Bridge")])
    first = trip.ask(100)
    wait(48h)
    expect trip.ask(100).body == first.body

    _ = trip.owner.set_limits(trip.route, revision: 1, two_bands("Bridge", 18_000))
    lowered = trip.ask(100)
    expect is_usable(lowered, 50_000, "axle_load", "Bridge", revision: 2)
    expect lowered.text_at("computed_at") != first.text_at("computed_at")

    trip.set_tare(23_000)
    expect trip.ask(100).int_at("payload_kg") == 49_000

    _ = trip.owner.replace_route(trip.route, revision: 2, [two_bands("Tunnel", 16_000)])
    expect trip.ask(100).int_at("payload_kg") == 41_000
  })
}

test "an answer isn't reused for another route, or for another team" {
  with_server(() => {
    trip = set_up_trip([two_bands("Plain")])
    first = trip.ask(100)
    wait(1s)
    branch = Trip { ..trip, route: trip.owner.add_route([two_bands("Plain", 16_000)]) }
    expect branch.ask(100).int_at("payload_kg") == 42_000

    theirs = Trip {
      ..trip,
      planners: trip.owner,
      wagon_type: trip.owner.add_wagon_type("Hopper", hopper),
    }

    expect theirs.ask(100).text_at("computed_at") != first.text_at("computed_at")
  })
}

test "an answer isn't given again once its route, its wagon type or the planner has gone" {
  with_server(() => {
    trip = set_up_trip([two_bands("Plain")])
    (bo, seat) = trip.planners.add("bo", "member")
    expect bo.get(trip.path("payload", 100)).status() == 200

    removal = match each(0..4) {
      0 => trip.owner.manager.delete("{trip.owner.path}/routes/{trip.route}")
      1 => admin().delete("/track-owners/{trip.owner.id}")
      2 => bo.delete("{trip.planners.path}/wagon-types/{trip.wagon_type}")
      else => trip.planners.manager.delete(seat)
    }

    expect removal.status() == 204 and bo.get(trip.path("payload", 100)).status() == 404
  })
}

test "questions that race with a lower limit leave no old answer behind" {
  with_server(() => {
    trip = set_up_trip([two_bands("Bridge")])
    payloads = simulate(only: [], () => tasks.map_index(3, i => {
      if i == 0 {
        expect trip.owner.set_limits(trip.route, revision: 1, two_bands("Bridge", 18_000)).status()
          == 200
      }

      trip.ask(100).int_at("payload_kg")
    }))

    expect payloads[0] == 50_000 and payloads.all(kg => kg is 50_000 | 58_000)
    expect trip.ask(100).int_at("payload_kg") == 50_000
  })
}

test "when a section and a wagon type change at once, each editor's next answer has their edit" {
  with_server(() => {
    trip = set_up_trip([two_bands("Bridge")])
    payloads = simulate(only: [], () => tasks.map_index(3, i => {
      if i == 0 {
        expect trip.owner.set_limits(trip.route, revision: 1, two_bands("Bridge", 18_000)).status()
          == 200
      }

      if i == 1 { trip.set_tare(23_000) }

      trip.ask(100).int_at("payload_kg")
    }))

    expect payloads[0] is 49_000 | 50_000 and payloads[1] is 49_000 | 57_000
    expect payloads[2] is 49_000 | 50_000 | 57_000 | 58_000
    expect trip.ask(100).int_at("payload_kg") == 49_000
  })
}

test "whatever fails, a lower limit that was acknowledged is obeyed" {
  with_server(() => {
    trip = set_up_trip([two_bands("Bridge")])
    expect trip.ask(100).int_at("payload_kg") == 58_000
    reply =
      simulate(() => trip.owner.set_limits(trip.route, revision: 1, two_bands("Bridge", 18_000)))

    // Even if the change was cut off, the answer is from the limits that the route now shows.
    shown = trip.owner.manager.get("/routes/{trip.route}").int_at("sections.0.bands.0.max_axle_kg")
    expect trip.ask(100).int_at("payload_kg") == 4 * shown - 22_000
    expect shown == 18_000 or (shown == 20_000 and reply.end is not :status(200))
  })
}

test "wagon types with the same figures share an answer, even after an edit is undone" {
  with_server(() => {
    trip = set_up_branch_trip()
    first = trip.ask(100)
    wait(1s)
    twin = Trip { ..trip, wagon_type: trip.planners.add_wagon_type("Twin", boxcar) }
    expect twin.ask(100).body == first.body

    twin.set_tare(23_000)
    expect is_usable(twin.ask(100), 57_000, "axle_load", "Spur")
    expect trip.ask(100).body == first.body

    expect twin.replace_wagon(twin.planners.manager, revision: 2, "Twin", boxcar).int_at("revision")
      == 3
    expect twin.ask(100).body == first.body
  })
}
