// A route and a wagon type on the server, and the questions that a planner asks about them.
import format
import json { Json }
import server/scenarios { TestClient }
import /src/figures { Section, TareKg, Wagon }
import /src/fixtures { boxcar, four_axle_wagon, hopper, one_band, section }
import /src/plain_plan { PlainPlan }
import ./crew { Crew, found_team, found_track_owner, wagon_body }

// `owner` has the route, and `planners` has the wagon type.
pub data Trip { owner: Crew, planners: Crew, route: Text, wagon_type: Text }

// Ola's team records a route of these sections, and Ann's team has the hopper.
pub fn set_up_trip(sections: List<Section>) -> Trip {
  (owner, planners) = (found_track_owner("ola"), found_team("ann"))
  Trip {
    owner,
    planners,
    route: owner.add_route(sections),
    wagon_type: planners.add_wagon_type("Hopper", hopper),
  }
}

// Ann's team plans for Tipper, whose payloads aren't round numbers.
pub fn set_up_quarry_trip() -> Trip {
  trip = set_up_trip([
    section("Spur", 8_000, [(22_500, 60), (20_000, 100)]),
    section("Viaduct", 6_400, [(22_500, 100)]),
  ])

  Trip { ..trip, wagon_type: trip.planners.add_wagon_type("Tipper", boxcar) }
}

// Boxcar over Branch, which both belong to Ola's team.
pub fn set_up_branch_trip() -> Trip {
  team = found_track_owner("ola")
  Trip {
    owner: team,
    planners: team,
    route: team.add_route([one_band("Spur", 20_000)]),
    wagon_type: team.add_wagon_type("Boxcar", boxcar),
  }
}

pub fn Trip.path(self, page: Str, speed: Int) -> Text {
  "{@planners.path}/{page}?route={@route}&wagon_type={@wagon_type}&speed_kmh={speed}"
}

pub fn Trip.ask(self, speed: Int) -> scenarios.Reply {
  @planners.manager.get(@path("payload", speed))
}

pub fn Trip.step_path(self, step_kg: Int, speed: Int = 100) -> Text {
  "{@path("payload", speed)}&step_kg={step_kg}"
}

pub fn Trip.ask_in_steps(self, step_kg: Int, speed: Int = 100) -> scenarios.Reply {
  @planners.manager.get(@step_path(step_kg, speed))
}

pub fn Trip.run_path(self, page: Str, load_kg: Int, speed: Int = 100) -> Text {
  "{@path(page, speed)}&load_kg={load_kg}"
}

pub data PlanReply is Json { plan: format.Flat<PlainPlan>, route_revision: Int, computed_at: Text }

pub fn Trip.ask_plan(self, load_kg: Int, speed: Int = 100) -> PlanReply {
  reply = @planners.manager.get(@run_path("run-plan", load_kg, speed))
  expect reply.status() == 200 and not reply.body.contains("null")
  json.decode_strict<PlanReply>(reply.body)
}

pub fn Trip.plan(self, load_kg: Int, speed: Int = 100) -> PlainPlan {
  @ask_plan(load_kg, speed).plan.value
}

pub fn Trip.wagon_path(self) -> Text { "{@planners.path}/wagon-types/{@wagon_type}" }

pub fn Trip.replace_wagon(
  self,
  by: TestClient,
  revision: Int,
  name: Str,
  wagon: Wagon,
) -> scenarios.Reply {
  by.put(@wagon_path(), wagon_body(name, wagon, revision))
}

pub fn Trip.set_tare(self, tare_kg: TareKg) {
  revision = @planners.manager.get(@wagon_path()).int_at("revision")
  expect @replace_wagon(@planners.manager, revision, "Hopper", four_axle_wagon(tare_kg)).status()
    == 200
}
