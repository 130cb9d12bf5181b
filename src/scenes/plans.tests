// The run plan, its reuse and its sheet.
import tasks
import server/scenarios { anonymous, wait }
import /src/figures { LimitKg, SpeedKmh }
import /src/fixtures { four_axle_wagon, hopper, one_band, section, two_bands, valley }
import /src/main { with_server }
import /src/plain_plan { PlainPlan, PlainSlowing }
import ./helpers/people { admin }
import ./helpers/replies { is_bad_field, is_unusable }
import ./helpers/trip { set_up_trip, Trip }

with scenarios

fn for_speed(section: Str, speed_kmh: Int) -> PlainSlowing {
  PlainSlowing { section, speed_kmh, limited_by: "speed", shed_kg: none }
}

fn for_axles(section: Str, speed_kmh: Int, shed_kg: Int?) -> PlainSlowing {
  PlainSlowing { section, speed_kmh, limited_by: "axle_load", shed_kg }
}

fn usable(steady: Int, slowings: List<PlainSlowing>, max: Int, free: Int?) -> PlainPlan {
  PlainPlan {
    status: "usable",
    steady_speed_kmh: steady,
    slowings,
    max_payload_kg: max,
    free_payload_kg: free,
  }
}

fn unusable_at_bridge(limited_by: Text, excess_kg: Int, max: Int?, free: Int?) -> PlainPlan {
  PlainPlan {
    status: "unusable",
    weakest_section: "Bridge",
    limited_by,
    excess_kg,
    max_payload_kg: max,
    free_payload_kg: free,
  }
}

test "a plan slows for the track and for the load, where the payload answer is unusable" {
  with_server(() => {
    trip = set_up_trip(valley)
    (yard, bank) = (for_speed("Yard", 40), for_speed("Bank", 90))
    expect trip.plan(50_000) == usable(steady: 40, [yard, bank], max: 67_856, free: 50_000)
    expect trip.ask_plan(50_000).route_revision == 1
    expect trip.plan(50_001).slowings == [yard, for_axles("Bridge", 80, 1), bank]
    expect trip.plan(66_000).slowings
      == [yard, for_axles("Bridge", 40, 4_000), for_axles("Bank", 60, 8_000)]

    expect is_unusable(trip.ask(100), "speed", "Yard")
  })
}

test "a slower train has fewer slowings, and a greater free payload" {
  with_server(() => {
    trip = set_up_trip(valley)
    slowings = [for_speed("Yard", 40), for_axles("Bank", 60, 2_000)]
    expect trip.plan(60_000, speed: 70)
      == usable(steady: 40, copy slowings[..], max: 67_856, free: 58_000)
    expect trip.plan(66_000, speed: 30) == usable(steady: 30, [], max: 67_856, free: 67_856)
  })
}

test "a load above the greatest is unusable at the section that it exceeds most" {
  with_server(() => {
    trip = set_up_trip(valley)
    expect trip.plan(67_856).status == "usable"
    for (load_kg, excess_kg) in [(67_857, 1), (70_000, 2_144), (1_000_000_000, 999_932_144)] {
      expect trip.plan(load_kg)
        == unusable_at_bridge("metre_load", excess_kg, max: 67_856, free: 50_000)
    }
  })
}

test "a plan leaves out the figures that not even the empty wagon has" {
  with_server(() => {
    hoppers = set_up_trip(valley)
    trip = Trip {
      ..hoppers,
      wagon_type: hoppers.planners.add_wagon_type("Crane", four_axle_wagon(76_000)),
    }

    expect trip.plan(0) == usable(
      steady: 40,
      [for_speed("Yard", 40), for_axles("Bridge", 80, none), for_speed("Bank", 90)],
      max: 13_856,
      free: none,
    )

    trip.set_tare(91_000)
    expect trip.plan(500) == unusable_at_bridge("metre_load", 1_644, max: none, free: none)
  })
}

test "a plan over the longest route has a slowing for each section" {
  with_server(() => {
    bands = List<(LimitKg, SpeedKmh)>.filled_by(20, i => (30_000 - 500 * i, 10 + 10 * i))
    trip = set_up_trip(List.filled_by(1_000, i => section("S{i}", 8_000, bands)))

    slowings = List.filled_by(1_000, i => for_axles("S{i}", 110, 2_000))
    for speed in [200, 1_000] {
      expect trip.plan(78_000, speed) == usable(steady: 110, slowings, max: 90_320, free: 60_000)
    }
  })
}

test "a plan is reused until the route or the wagon type changes" {
  with_server(() => {
    trip = set_up_trip(valley)
    first = trip.ask_plan(66_000)
    wait(48h)
    expect trip.ask_plan(66_000) == first

    theirs = Trip {
      ..trip,
      planners: trip.owner,
      wagon_type: trip.owner.add_wagon_type("Hopper", hopper),
    }

    expect theirs.ask_plan(66_000).computed_at != first.computed_at

    _ = trip.owner.set_limits(trip.route, revision: 1, one_band("Bridge", 20_000))
    expect trip.plan(66_000) == unusable_at_bridge("axle_load", 8_000, max: 58_000, free: 58_000)
    expect trip.ask_plan(66_000).route_revision == 2

    trip.set_tare(14_000)
    expect trip.plan(66_000) == usable(
      steady: 40,
      [for_speed("Yard", 40), for_speed("Bank", 90)],
      max: 66_000,
      free: 66_000,
    )
  })
}

test "plans that race with a lower limit leave no old plan behind" {
  with_server(() => {
    trip = set_up_trip([two_bands("Bridge")])
    speeds = simulate(only: [], () => tasks.map_index(3, i => {
      if i == 0 {
        expect trip.owner.set_limits(trip.route, revision: 1, two_bands("Bridge", 18_000)).status()
          == 200
      }

      reply = trip.ask_plan(58_000)
      (reply.route_revision, reply.plan.value.steady_speed_kmh)
    }))

    expect speeds[0] is (2, some(80)) and speeds.all(it => it is (1, some(100)) | (2, some(80)))
    expect trip.plan(58_000).steady_speed_kmh == 80
  })
}

test "a plan's sheet has a row for every section, even if the plan is unusable" {
  with_server(() => {
    trip = set_up_trip(valley)
    sheet = trip.planners.manager.get(trip.run_path("run-plan.csv", 67_900))
    expect sheet.header("content-type") == "text/csv; charset=utf-8"
    expect sheet.header("content-disposition").starts_with(`attachment; filename="run-plan.csv"`)
    expect sheet.body.starts_with("\u{feff}")  // `lines` leaves this mark out.
    expect sheet.body.lines() == [
      "section,status,speed_kmh,limited_by,shed_kg,excess_kg",
      "Yard,usable,40,speed,,",
      "Plain,usable,100,,,",
      "Bridge,unusable,,metre_load,,44",
      "Bank,usable,60,axle_load,9900,",
    ]
  })
}

test "only a team's people and keys get its plans, and only over a published route" {
  with_server(() => {
    trip = set_up_trip(valley)
    (team, other) = (trip.planners, trip.owner)
    path = trip.run_path(each("run-plan", "run-plan.csv"), 66_000)
    expect team.add_key(team.manager).0.get(path).status() == 200
    expect anonymous().get(path).status() == 401
    expect other.manager.get(path).status() == 404
    expect other.add_key(other.manager).0.get(path).status() == 404

    expect admin().delete("/track-owners/{other.id}").status() == 204
    expect team.manager.get(path).status() == 404
  })
}

test "a plan's question is refused with the name of a missing or bad field" {
  with_server(() => {
    trip = set_up_trip(valley)
    path = trip.run_path(each("run-plan", "run-plan.csv"), 66_000)
    for (field, good, bad_values) in [
      ("load_kg", "66000", ["", "-1", "1.5", "1000000001"]),
      ("speed_kmh", "100", ["", "0", "1.5", "1001"]),
    ] {
      for bad in bad_values {
        reply = trip.planners.manager.get(path.replace("{field}={good}", "{field}={bad}"))
        expect is_bad_field(reply, field)
      }
    }

    for field in ["route", "wagon_type", "speed_kmh", "load_kg"] {
      reply = trip.planners.manager.get(path.replace("{field}=", "other="))
      expect is_bad_field(reply, field)
    }

    for (field, speed) in [("load_kg", "0"), ("speed_kmh", "%ff")] {
      both_bad = path.replace("kmh=100", "kmh={speed}").replace("kg=66000", "kg=-1")
      expect is_bad_field(trip.planners.manager.get(both_bad), field)
    }
  })
}
