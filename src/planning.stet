// The routes that answer a planner's questions.
import format
import json { Json }
import server/cached
import server/http { SignedIn }
import server/verbs { Verbs }
import ./access
import ./answer { Answer }
import ./figures { SpeedKmh, Wagon }
import ./state { database }

pub fn add_routes(edit router: http.Router<Text>) {
  router.read("GET /teams/:team/payload", show_payload)
}

// What a planner picks: a route and a wagon type, by their ids, and a running speed.
data Choice is http.Query { route: Text, wagon_type: Text, speed_kmh: SpeedKmh }

// An answer is reused for the same question. This has all that the answer depends on, so after a
// change to the route or the wagon's figures, the old one is never found again. The team is here so
// that `computed_at` doesn't show what other teams have asked.
data Question is Json { team: Text, route: Text, revision: Int, wagon: Wagon, speed_kmh: SpeedKmh }

data DatedAnswer is Json { answer: format.Flat<Answer>, route_revision: Int, computed_at: Moment }

fn show_payload(caller: SignedIn<Text>, team: Str, choice: Choice) -> DatedAnswer {
  // The question and the answer have to come from one reading of the state.
  state = database.state()
  wagon = access.viewer_for(state, caller, team, :plan).wagon_type(state, choice.wagon_type).wagon
  route = access.published_route(state, choice.route)
  question = Question {
    team,
    route: choice.route,
    revision: route.revision,
    wagon,
    speed_kmh: choice.speed_kmh,
  }

  cached.any_answer("payloads", forever, question, () => DatedAnswer {
    answer: format.Flat(answer.over(route.sections, question.wagon, question.speed_kmh)),
    route_revision: question.revision,
    computed_at: Clock.now(),
  })
}
