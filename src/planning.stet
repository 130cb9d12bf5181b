// The routes that answer a planner's questions.
import format
import json { Json }
import server/cached
import server/http { Response, SignedIn }
import server/sheets
import server/verbs { Verbs }
import ./access
import ./answer { Answer }
import ./figures { SpeedKmh, Wagon }
import ./limits_sheet
import ./state { database, Route }

pub fn add_routes(edit router: http.Router<Text>) {
  router.with(access.open_to_keys, group => {
    group.read("GET /teams/:team/payload", show_payload)
    group.read("GET /teams/:team/limits.csv", download_limits)
  })
}

// What a planner picks: a route and a wagon type, by their ids, and a running speed.
data Choice is http.Query { route: Text, wagon_type: Text, speed_kmh: SpeedKmh }

// Returns the route and the wagon as they both were at one moment.
fn Choice.look_up(self, caller: SignedIn<Text>, team: Str) -> (Route, Wagon) {
  state = database.state()
  viewer = access.planner_for(state, database.members(), caller, team)
  (access.published_route(state, @route), viewer.wagon_type(state, @wagon_type).wagon)
}

// An answer is reused for the same question. This has all that the answer depends on, so after a
// change to the route or the wagon's figures, the old one is never found again. The team is here so
// that `computed_at` doesn't show what other teams have asked.
data Question is Json { team: Text, route: Text, revision: Int, wagon: Wagon, speed_kmh: SpeedKmh }

data DatedAnswer is Json { answer: format.Flat<Answer>, route_revision: Int, computed_at: Moment }

fn show_payload(caller: SignedIn<Text>, team: Str, choice: Choice) -> DatedAnswer {
  (route, wagon) = choice.look_up(caller, team)
  question = Question {
    team,
    route: choice.route,
    revision: route.revision,
    wagon,
    speed_kmh: choice.speed_kmh,
  }

  cached.any_answer("payloads", forever, question, () => DatedAnswer {
    answer: format.Flat(answer.over(route.sections, question.wagon, question.speed_kmh)),
    route_revision: question.revision,
    computed_at: Clock.now(),
  })
}

fn download_limits(caller: SignedIn<Text>, team: Str, choice: Choice) -> Response {
  (route, wagon) = choice.look_up(caller, team)
  sheets.download("limits.csv", limits_sheet.write(route.sections, wagon, choice.speed_kmh))
}
