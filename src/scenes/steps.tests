// The payload in a loader's steps.
import tasks
import server/scenarios { anonymous, wait }
import /src/fixtures { section }
import /src/main { with_server }
import ./helpers/replies { is_bad_field, is_unusable, is_usable }
import ./helpers/trip { set_up_quarry_trip, Trip }

with scenarios

// The reply with a step is the reply without one, and then `stepped_payload_kg`.
fn Trip.expect_stepped(self, step_kg: Int, stepped_kg: Int, speed: Int = 100) {
  stepped = @ask_in_steps(step_kg, speed)
  wait(1s)  // An answer that's worked out again then has a later `computed_at`.
  exact = @ask(speed)
  expect not exact.contains("stepped_payload_kg")
  expect stepped.body == "{exact.body.trim_suffix("}")},\"stepped_payload_kg\":{stepped_kg}}"
}

test "a step adds the payload in whole steps, and changes nothing else in the answer" {
  with_server(() => {
    trip = set_up_quarry_trip()
    first = trip.ask_in_steps(1_000)
    expect is_usable(first, 58_300, "axle_load", "Spur")
    for (step_kg, stepped_kg) in [
      (1_000, 58_000),
      (250, 58_250),
      (100, 58_300),
      (1, 58_300),
      (200, 58_200),
      (1_000_000_000, 0),
    ] {
      trip.expect_stepped(step_kg, stepped_kg)
    }

    expect trip.ask(100).text_at("computed_at") == first.text_at("computed_at")

    expect is_usable(trip.ask_in_steps(500, speed: 60), 68_156, "metre_load", "Viaduct")
    trip.expect_stepped(500, 68_000, speed: 60)
    trip.expect_stepped(50, 68_150, speed: 60)
    expect is_unusable(trip.ask_in_steps(500, speed: 101), "speed", "Spur")
  })
}

test "a stepped payload may be run, even where the nearest multiple would overload the route" {
  with_server(() => {
    trip = set_up_quarry_trip()
    trip.expect_stepped(500, 58_000)
    expect trip.plan(58_000).steady_speed_kmh == 100 and trip.plan(58_500).steady_speed_kmh == 60

    trip.expect_stepped(200, 68_000, speed: 60)
    expect trip.plan(68_000, speed: 60).status == "usable"
    expect trip.plan(68_200, speed: 60).status == "unusable"
  })
}

test "a stepped payload follows changes to the route and the wagon type" {
  with_server(() => {
    trip = set_up_quarry_trip()
    trip.expect_stepped(1_000, 58_000)

    _ = trip.owner.set_limits(trip.route, revision: 1, section("Spur", 8_000, [(19_000, 100)]))
    expect is_usable(trip.ask_in_steps(1_000), 54_300, "axle_load", "Spur", revision: 2)
    trip.expect_stepped(1_000, 54_000)

    trip.set_tare(20_900)
    expect trip.ask_in_steps(1_000).int_at("payload_kg") == 55_100
    trip.expect_stepped(1_000, 55_000)

    trip.set_tare(77_000)
    heavy = trip.ask_in_steps(1_000)
    expect is_unusable(heavy, "axle_load", "Spur") and heavy.int_at("excess_kg") == 1_000
  })
}

test "a bad step is refused by name, and a good one doesn't change who may ask" {
  with_server(() => {
    trip = set_up_quarry_trip()
    team = trip.planners
    for bad in ["0", "-500", "2.5", "1000000001", "", "tonne", "99999999999999999999"] {
      reply = team.manager.get("{trip.path("payload", 100)}&step_kg={bad}")
      expect is_bad_field(reply, "step_kg")
    }

    expect trip.ask_in_steps(0, speed: 0).text_at("field") == "speed_kmh"

    path = trip.step_path(1_000)
    expect team.add_key(team.manager).0.get(path).body == trip.ask_in_steps(1_000).body
    expect anonymous().get(path).status() == 401
    expect trip.owner.manager.get(path).status() == 404
  })
}

test "the run plan and both sheets ignore a step" {
  with_server(() => {
    trip = set_up_quarry_trip()
    for path in [
      trip.path("limits.csv", 100),
      trip.run_path("run-plan", 58_100),
      trip.run_path("run-plan.csv", 58_100),
    ] {
      plain = trip.planners.manager.get(path)
      expect plain.status() == 200
      for step_kg in [1_000, 0] {
        expect trip.planners.manager.get("{path}&step_kg={step_kg}").body == plain.body
      }
    }
  })
}

test "planners who ask at once in different steps each get their own" {
  with_server(() => {
    trip = set_up_quarry_trip()
    steps = [1_000, 250, 200]
    stepped = simulate(only: [], () => {
      tasks.map_index(3, i => trip.ask_in_steps(steps[i]).int_at("stepped_payload_kg"))
    })

    expect stepped == [58_000, 58_250, 58_200]
    expect not trip.ask(100).contains("stepped_payload_kg")
  })
}
