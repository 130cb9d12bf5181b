// The payload answer and the limits sheet.
import server/scenarios
import /src/fixtures { two_bands }
import /src/main { with_server }
import ./helpers/replies { is_unusable, is_usable }
import ./helpers/trip { set_up_trip, Trip }

with scenarios

test "a planner is told the payload and the weakest section, which can change with the speed" {
  with_server(() => {
    trip = set_up_trip([two_bands("Plain"), two_bands("Bridge", 25_000, metre_kg: 6_000)])
    for (speed, kg, weakest, limit) in [
      (120, 58_000, "Plain", "axle_load"),
      (81, 58_000, "Plain", "axle_load"),
      (80, 62_240, "Bridge", "metre_load"),
    ] {
      expect is_usable(trip.ask(speed), kg, limit, weakest)
    }
  })
}

test "a route is unusable if the tare is too heavy or the speed too high, and has no payload" {
  with_server(() => {
    trip = set_up_trip([two_bands("Plain"), two_bands("Trestle", 5_000)])
    heavy = trip.ask(100)
    expect is_unusable(heavy, "axle_load", "Trestle") and heavy.int_at("excess_kg") == 2_000
    expect trip.ask(80).int_at("payload_kg") == 6_000
    expect is_unusable(trip.ask(121), "speed", "Plain")
  })
}

test "a question needs a speed in range, a known route, and a wagon type of the team's own" {
  with_server(() => {
    trip = set_up_trip([two_bands("Plain")])
    expect trip.ask(0).status() == 400 and trip.ask(1_001).status() == 400
    expect Trip { ..trip, route: "nowhere" }.ask(100).status() == 404
    expect Trip { ..trip, planners: trip.owner }.ask(100).status() == 404
  })
}

test "a planner downloads a route's limits as CSV" {
  with_server(() => {
    trip = set_up_trip([two_bands("Plain"), two_bands("Bridge", 18_000)])
    sheet = trip.planners.manager.get(trip.path("limits.csv", 80))
    expect sheet.header("content-type") == "text/csv; charset=utf-8"
    expect sheet.body.lines()[2]
      == "Bridge,80,20000,8000,80000,112320,22000,usable,58000,axle_load,true"
  })
}
