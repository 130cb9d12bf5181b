// The routes that answer a planner's questions.
import format
import json { Json }
import server/cached
import server/http { Response, SignedIn }
import server/members { Members }
import server/private_rows
import server/saved_state
import server/sheets
import server/verbs { Verbs }
import ./access
import ./answer { Answer }
import ./figures { LoadKg, SpeedKmh, StepKg, Train, Wagon }
import ./limits_sheet
import ./plan_sheet
import ./run_plan { Plan }
import ./state { database, Route, State }

pub fn add_key_routes(edit router: http.Router<Text>) {
  router.read("GET /teams/:team/payload", show_payload)
  router.read("GET /teams/:team/limits.csv", download_limits)
  router.read("GET /teams/:team/run-plan", show_plan)
  router.read("GET /teams/:team/run-plan.csv", download_plan)
}

// What a planner picks: a route and a wagon type, by their ids, and a running speed.
pub data Choice is http.Query { route: Text, wagon_type: Text, speed_kmh: SpeedKmh }

// The stored figures that a reply is made from.
pub data Chosen { route: Route, wagon: Wagon }

// These are the route and the team's wagon type that `state` has under the choice's ids.
spec fn Chosen.is_stored(self, state: State, team: Str, choice: Choice) -> Bool {
  state.routes.row(choice.route) == @route
    and state.wagon_types.row((team, choice.wagon_type)) is some(stored)
    and stored.read(private_rows.read_as(team))?.wagon == @wagon
}

pub fn Choice.look_up(
  self,
  state: State,
  accounts: Members,
  caller: SignedIn<Text>,
  team: Str,
) -> Chosen {
  claim if succeeds { result.is_stored(state, team, self) }

  // Nobody plans over a route whose owner's approval has been withdrawn.
  claim if succeeds { state.track_owners.row(result.route.owner) is not none }

  // Someone in the team is never refused its own wagon type over an approved owner's route.
  claim if state.seats.row((team, caller.id)) is not none
      and state.wagon_types.row((team, @wagon_type))?.owner == team
      and state.routes.row(@route) is some(route)
      and state.track_owners.row(route.owner) is not none {
    succeeds
  }

  viewer = access.planner_for(state, accounts, caller, team)
  Chosen {
    route: access.published_route(state, @route),
    wagon: viewer.wagon_type(state, @wagon_type).wagon,
  }
}

// An answer is reused for the same question. This has all that the answer depends on, so after a
// change to the route or the wagon's figures, the old one is never found again. The team is here so
// that `computed_at` doesn't show what other teams have asked.
data Question is Json { team: Text, route: Text, revision: Int, wagon: Wagon, speed_kmh: SpeedKmh }

fn Question.new(team: Str, choice: Choice, chosen: Chosen) -> Question {
  Question {
    team,
    route: choice.route,
    revision: chosen.route.revision,
    wagon: chosen.wagon,
    speed_kmh: choice.speed_kmh,
  }
}

// The cache finds an answer by its question's JSON. So this shows that an answer is only reused for
// the same team, sections, wagon and speed.
pub proof fn reuse_is_exact(
  first_team: Text,
  first_choice: Choice,
  first: Chosen,
  team: Text,
  choice: Choice,
  chosen: Chosen,
) {
  // `State.rules` keeps this true of a stored route, as `state.edited_route_follows` shows.
  require first_choice.route != choice.route
    or chosen.route.follows(first.route)
    or first.route.follows(chosen.route)

  spec (a, b) = (Question(first_team, first_choice, first), Question(team, choice, chosen))
  claim if json.encode(a) == json.encode(b) {
    json.try_decode<Question>(json.encode(a)) == a
      and first_team == team
      and first.route == chosen.route
      and first.wagon == chosen.wagon
      and first_choice.speed_kmh == choice.speed_kmh
  }
}

data DatedAnswer is Json { answer: format.Flat<Answer>, route_revision: Int, computed_at: Moment }

// The last look-up was of this choice, for this caller and team, in a state that this request read.
spec fn has_looked_up(caller: SignedIn<Text>, team: Str, choice: Choice) -> Bool {
  last Choice.look_up(asked, searched, _, asker, asked_team) returned _
    and asked == choice
    and identical(asker, caller)
    and asked_team == team
    and last saved_state.Database<State>.state(_) returned saved
    and identical(saved.value, searched)
}

// How much a loader weighs out at a time. It's no part of the question, so all steps share one
// cached answer.
data Loader { step_kg: StepKg? }
Loader is http.Query { null_is_none = false }  // So an empty step is refused.

data SteppedAnswer is Json { dated: format.Flat<DatedAnswer>, stepped_payload_kg: Int? }

fn show_payload(
  caller: SignedIn<Text>,
  team: Str,
  choice: Choice,
  loader: Loader,
) -> SteppedAnswer {
  // The cache is asked the question that the caller asked, and the reply has what it returns.
  claim before cached.any_answer<Question, DatedAnswer>(_, _, question, _) {
    has_looked_up(caller, team, choice)
      and last Choice.look_up returned found
      and question == Question(team, choice, found)
  }

  claim if succeeds {
    last cached.any_answer<Question, DatedAnswer>(_, _, _, _) returned reply
      and result.dated.value == reply
      and result.stepped_payload_kg == reply.answer.value.stepped_payload_kg(loader.step_kg)
  }

  claim if succeeds and loader.step_kg is none { result.stepped_payload_kg is none }

  chosen = choice.look_up(database.state(), database.members(), caller, team)
  dated = cached.any_answer("payloads", forever, Question(team, choice, chosen), () => {
    // What the cache keeps for that question is its answer.
    claim succeeds
      and result.answer.value == answer.over(chosen.route.sections, chosen.wagon, choice.speed_kmh)
      and result.route_revision == chosen.route.revision

    DatedAnswer {
      answer: format.Flat(answer.over(chosen.route.sections, chosen.wagon, choice.speed_kmh)),
      route_revision: chosen.route.revision,
      computed_at: Clock.now(),
    }
  })

  stepped_payload_kg = dated.answer.value.stepped_payload_kg(loader.step_kg)
  SteppedAnswer { dated: format.Flat(dated), stepped_payload_kg }
}

fn download_limits(caller: SignedIn<Text>, team: Str, choice: Choice) -> Response {
  // The sheet is for the route, the wagon type and the speed that the caller asked about.
  claim before limits_sheet.write(sections, wagon, speed) {
    has_looked_up(caller, team, choice)
      and last Choice.look_up returned found
      and sections == found.route.sections[..]
      and wagon == found.wagon
      and speed == choice.speed_kmh
  }

  chosen = choice.look_up(database.state(), database.members(), caller, team)
  sheet = limits_sheet.write(chosen.route.sections, chosen.wagon, choice.speed_kmh)
  sheets.download("limits.csv", sheet)
}

// What a planner picks for a run plan. The choice's speed is then the train's top speed.
pub data RunChoice is http.Query { choice: format.Flat<Choice>, load_kg: LoadKg }

fn RunChoice.train(self, wagon: Wagon) -> Train {
  claim result.wagon == wagon and result.load_kg == @load_kg
  claim result.top_kmh == @choice.value.speed_kmh

  Train { wagon, load_kg: @load_kg, top_kmh: @choice.value.speed_kmh }
}

// A plan depends on all that an answer does, and on the load.
data PlanQuestion is Json { question: Question, load_kg: LoadKg }

fn PlanQuestion.new(team: Str, run: RunChoice, chosen: Chosen) -> PlanQuestion {
  PlanQuestion { question: Question(team, run.choice.value, chosen), load_kg: run.load_kg }
}

// Like `reuse_is_exact`, this shows that a plan is only reused for the same team, sections and
// train.
pub proof fn plan_reuse_is_exact(
  first_team: Text,
  first_run: RunChoice,
  first: Chosen,
  team: Text,
  run: RunChoice,
  chosen: Chosen,
) {
  require first_run.choice.value.route != run.choice.value.route
    or chosen.route.follows(first.route)
    or first.route.follows(chosen.route)

  spec (a, b) = (PlanQuestion(first_team, first_run, first), PlanQuestion(team, run, chosen))
  claim if json.encode(a) == json.encode(b) {
    json.try_decode<PlanQuestion>(json.encode(a)) == a
      and first_team == team
      and first.route == chosen.route
      and first_run.train(first.wagon) == run.train(chosen.wagon)
  }
}

data DatedPlan is Json { plan: format.Flat<Plan>, route_revision: Int, computed_at: Moment }

fn show_plan(caller: SignedIn<Text>, team: Str, run: RunChoice) -> DatedPlan {
  // The cache is asked the question that the caller asked, and the reply is what it returns.
  claim before cached.any_answer<PlanQuestion, DatedPlan>(_, _, question, _) {
    has_looked_up(caller, team, run.choice.value)
      and last Choice.look_up returned found
      and question == PlanQuestion(team, run, found)
  }

  claim if succeeds {
    last cached.any_answer<PlanQuestion, DatedPlan>(_, _, _, _) returned reply and result == reply
  }

  chosen = run.choice.value.look_up(database.state(), database.members(), caller, team)
  cached.any_answer("run_plans", forever, PlanQuestion(team, run, chosen), () => {
    // What the cache keeps for that question is its plan.
    claim succeeds
      and result.plan.value == run_plan.over(chosen.route.sections, run.train(chosen.wagon))
      and result.route_revision == chosen.route.revision

    DatedPlan {
      plan: format.Flat(run_plan.over(chosen.route.sections, run.train(chosen.wagon))),
      route_revision: chosen.route.revision,
      computed_at: Clock.now(),
    }
  })
}

fn download_plan(caller: SignedIn<Text>, team: Str, run: RunChoice) -> Response {
  // The sheet is for the route, the wagon type, the speed and the load that the caller asked about.
  claim before plan_sheet.write(sections, train) {
    has_looked_up(caller, team, run.choice.value)
      and last Choice.look_up returned found
      and sections == found.route.sections[..]
      and train == run.train(found.wagon)
  }

  chosen = run.choice.value.look_up(database.state(), database.members(), caller, team)
  sheet = plan_sheet.write(chosen.route.sections, run.train(chosen.wagon))
  sheets.download("run-plan.csv", sheet)
}
