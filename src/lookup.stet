// Finds the stored figures that a planner's request is about.
import server/http { SignedIn }
import server/members { Members }
import server/private_rows
import server/saved_state
import ./access
import ./figures { LoadKg, SpeedKmh, Train, Wagon }
import ./state { Route, State }

// What a planner picks: a route and a wagon type, by their ids, and a running speed.
pub data Choice is http.Query { route: Text, wagon_type: Text, speed_kmh: SpeedKmh }

// What a reply is worked out from, once the team's choice has been looked up.
pub data Inputs { team: Text, route_id: Text, route: Route, wagon: Wagon, speed_kmh: SpeedKmh }

// These are the team's choice, with the route and the wagon type that `state` has under its ids.
spec fn Inputs.are_stored(self, state: State, team: Str, choice: Choice) -> Bool {
  @team == team
    and @route_id == choice.route
    and @speed_kmh == choice.speed_kmh
    and state.routes.row(choice.route) == @route
    and state.wagon_types.row((team, choice.wagon_type)) is some(stored)
    and stored.read(private_rows.read_as(team))?.wagon == @wagon
}

pub fn Choice.look_up(
  self,
  state: State,
  accounts: Members,
  caller: SignedIn<Text>,
  team: Str,
) -> Inputs {
  claim if succeeds { result.are_stored(state, team, self) }

  // Nobody plans over a route whose owner's approval has been withdrawn.
  claim if succeeds { state.track_owners.row(result.route.owner) is not none }

  // Someone in the team is never refused its own wagon type over an approved owner's route.
  claim if state.seats.row((team, caller.id)) is not none
      and state.wagon_types.row((team, @wagon_type))?.owner == team
      and state.routes.row(@route) is some(route)
      and state.track_owners.row(route.owner) is not none {
    succeeds
  }

  planner = access.planner_for(state, accounts, caller, team)
  Inputs {
    team,
    route_id: @route,
    route: access.published_route(state, @route),
    wagon: planner.wagon_type(state, @wagon_type).wagon,
    speed_kmh: @speed_kmh,
  }
}

// The last look-up was of this choice, for this caller and team, in a state that this request read.
pub spec fn has_looked_up(caller: SignedIn<Text>, team: Str, choice: Choice) -> Bool {
  last Choice.look_up(asked, searched, _, asker, asked_team) returned _
    and asked == choice
    and identical(asker, caller)
    and asked_team == team
    and last saved_state.Database<State>.state(_) returned saved
    and identical(saved.value, searched)
}

// In a run plan, the chosen speed is the train's top speed.
pub fn Inputs.train(self, load_kg: LoadKg) -> Train {
  claim result.wagon == @wagon and result.load_kg == load_kg and result.top_kmh == @speed_kmh

  Train { wagon: @wagon, load_kg, top_kmh: @speed_kmh }
}
