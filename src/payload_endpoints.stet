// The endpoints for the payload answer and the limits sheet.
import format
import json { Json }
import server/http { Response, SignedIn }
import server/sheets
import server/verbs { Verbs }
import ./figures { StepKg }
import ./limits_sheet
import ./lookup { Choice, has_looked_up }
import ./reuse { DatedAnswer }
import ./state { database }

pub fn add_endpoints_open_to_keys(edit router: http.Router<Text>) {
  router.read("GET /teams/:team/payload", show_payload)
  router.read("GET /teams/:team/limits.csv", download_limits)
}

// How much a loader weighs out at a time. It's applied after the cache, so all steps share one
// answer.
data StepParam { step_kg: StepKg? }
StepParam is http.Query { null_is_none = false }  // So an empty step is refused.

data SteppedAnswer is Json { dated: format.Flat<DatedAnswer>, stepped_payload_kg: Int? }

fn show_payload(
  caller: SignedIn<Text>,
  team: Str,
  choice: Choice,
  step: StepParam,
) -> SteppedAnswer {
  // The answer is for the route, the wagon type and the speed that the caller asked about.
  claim before reuse.answer_for(asked) {
    has_looked_up(caller, team, choice) and last Choice.look_up returned found and asked == found
  }

  claim if succeeds {
    last reuse.answer_for returned reply
      and result.dated.value == reply
      and result.stepped_payload_kg == reply.answer.value.stepped_payload_kg(step.step_kg)
  }

  claim if succeeds and step.step_kg is none { result.stepped_payload_kg is none }

  dated = reuse.answer_for(choice.look_up(database.state(), database.members(), caller, team))
  stepped_payload_kg = dated.answer.value.stepped_payload_kg(step.step_kg)
  SteppedAnswer { dated: format.Flat(dated), stepped_payload_kg }
}

fn download_limits(caller: SignedIn<Text>, team: Str, choice: Choice) -> Response {
  // The sheet is for the route, the wagon type and the speed that the caller asked about.
  claim before limits_sheet.write(sections, wagon, speed) {
    has_looked_up(caller, team, choice)
      and last Choice.look_up returned found
      and sections == found.route.sections[..]
      and wagon == found.wagon
      and speed == choice.speed_kmh
  }

  inputs = choice.look_up(database.state(), database.members(), caller, team)
  sheet = limits_sheet.write(inputs.route.sections, inputs.wagon, inputs.speed_kmh)
  sheets.download("limits.csv", sheet)
}
