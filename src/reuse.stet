// Reuses answers and plans until the figures that they came from change.
import format
import json { Json }
import server/cached
import ./answer { Answer }
import ./figures { LoadKg, SpeedKmh, Wagon }
import ./lookup { Inputs }
import ./run_plan { Plan }

// The cache finds an answer by its question's JSON. This has all that the answer depends on, so
// after a change to the route or the wagon's figures, the old one is never found again. The team is
// here so that `computed_at` doesn't show what other teams have asked.
data AnswerQuestion is Json {
  team: Text,
  route: Text,
  revision: Int,
  wagon: Wagon,
  speed_kmh: SpeedKmh,
}

fn AnswerQuestion.new(inputs: Inputs) -> AnswerQuestion {
  AnswerQuestion {
    team: inputs.team,
    route: inputs.route_id,
    revision: inputs.route.revision,
    wagon: inputs.wagon,
    speed_kmh: inputs.speed_kmh,
  }
}

pub data DatedAnswer is Json {
  answer: format.Flat<Answer>,
  route_revision: Int,
  computed_at: Moment,
}

pub fn answer_for(inputs: Inputs) -> DatedAnswer {
  // The cache is asked the question of these inputs, and the result is what it returns.
  claim before cached.any_answer<AnswerQuestion, DatedAnswer>(_, _, question, _) {
    question == AnswerQuestion(inputs)
  }

  claim if succeeds {
    last cached.any_answer<AnswerQuestion, DatedAnswer>(_, _, _, _) returned kept and result == kept
  }

  cached.any_answer("payloads", forever, AnswerQuestion(inputs), () => {
    // What the cache keeps for that question is its answer.
    claim succeeds
      and result.answer.value == answer.over(inputs.route.sections, inputs.wagon, inputs.speed_kmh)
      and result.route_revision == inputs.route.revision

    DatedAnswer {
      answer: format.Flat(answer.over(inputs.route.sections, inputs.wagon, inputs.speed_kmh)),
      route_revision: inputs.route.revision,
      computed_at: Clock.now(),
    }
  })
}

// A plan depends on all that an answer does, and on the load.
data PlanQuestion is Json { question: AnswerQuestion, load_kg: LoadKg }

fn PlanQuestion.new(inputs: Inputs, load_kg: LoadKg) -> PlanQuestion {
  PlanQuestion { question: AnswerQuestion(inputs), load_kg }
}

pub data DatedPlan is Json { plan: format.Flat<Plan>, route_revision: Int, computed_at: Moment }

pub fn plan_for(inputs: Inputs, load_kg: LoadKg) -> DatedPlan {
  // The cache is asked the question of these inputs, and the result is what it returns.
  claim before cached.any_answer<PlanQuestion, DatedPlan>(_, _, question, _) {
    question == PlanQuestion(inputs, load_kg)
  }

  claim if succeeds {
    last cached.any_answer<PlanQuestion, DatedPlan>(_, _, _, _) returned kept and result == kept
  }

  cached.any_answer("run_plans", forever, PlanQuestion(inputs, load_kg), () => {
    // What the cache keeps for that question is its plan.
    claim succeeds
      and result.plan.value == run_plan.over(inputs.route.sections, inputs.train(load_kg))
      and result.route_revision == inputs.route.revision

    DatedPlan {
      plan: format.Flat(run_plan.over(inputs.route.sections, inputs.train(load_kg))),
      route_revision: inputs.route.revision,
      computed_at: Clock.now(),
    }
  })
}

// If they're of the same route, then one has a version that follows the other's. `State.rules`
// keeps that true for as long as the route is stored, as `state.edited_route_follows` shows.
spec fn share_history(a: Inputs, b: Inputs) -> Bool {
  a.route_id != b.route_id or a.route.follows(b.route) or b.route.follows(a.route)
}

// An answer is only reused for the same team, route, wagon and speed.
pub proof fn reuse_is_exact(first: Inputs, second: Inputs) {
  require share_history(first, second)

  spec (a, b) = (AnswerQuestion(first), AnswerQuestion(second))
  claim if json.encode(a) == json.encode(b) {
    json.try_decode<AnswerQuestion>(json.encode(a)) == a and first == second
  }
}

// A plan is only reused for the same team, route, wagon, speed and load.
pub proof fn plan_reuse_is_exact(
  first: Inputs,
  first_kg: LoadKg,
  second: Inputs,
  second_kg: LoadKg,
) {
  require share_history(first, second)

  spec (a, b) = (PlanQuestion(first, first_kg), PlanQuestion(second, second_kg))
  claim if json.encode(a) == json.encode(b) {
    json.try_decode<PlanQuestion>(json.encode(a)) == a and first == second and first_kg == second_kg
  }
}
