// The routes that answer a planner's questions.
import server/http { SignedIn }
import server/verbs { Verbs }
import ./access
import ./answer { Answer }
import ./figures { SpeedKmh }
import ./state { database }

pub fn add_routes(edit router: http.Router<Text>) {
  router.read("GET /teams/:team/payload", show_payload)
}

// What a planner picks: a route and a wagon type, by their ids, and a running speed.
data Choice is http.Query { route: Text, wagon_type: Text, speed_kmh: SpeedKmh }

fn show_payload(caller: SignedIn<Text>, team: Str, choice: Choice) -> Answer {
  state = database.state()
  wagon = access.viewer_for(state, caller, team, :plan).wagon_type(state, choice.wagon_type).wagon
  route = access.published_route(state, choice.route)
  answer.over(route.sections, wagon, choice.speed_kmh)
}
