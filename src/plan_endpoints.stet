// The endpoints for the run plan and its sheet.
import format
import server/http { Response, SignedIn }
import server/sheets
import server/verbs { Verbs }
import ./figures { LoadKg }
import ./lookup { Choice, has_looked_up }
import ./plan_sheet
import ./reuse { DatedPlan }
import ./state { database }

pub fn add_endpoints_open_to_keys(edit router: http.Router<Text>) {
  router.read("GET /teams/:team/run-plan", show_plan)
  router.read("GET /teams/:team/run-plan.csv", download_plan)
}

// A choice, and one wagon's load. Reading them as two records would change which of several bad
// fields a refusal names.
data PlanParams is http.Query { choice_fields: format.Flat<Choice>, load_kg: LoadKg }

fn PlanParams.choice(self) -> read Choice { @choice_fields.value }

fn show_plan(caller: SignedIn<Text>, team: Str, params: PlanParams) -> DatedPlan {
  // The plan is for the route, the wagon type, the speed and the load that the caller asked about.
  claim before reuse.plan_for(asked, load_kg) {
    has_looked_up(caller, team, params.choice())
      and last Choice.look_up returned found
      and asked == found
      and load_kg == params.load_kg
  }

  claim if succeeds { last reuse.plan_for returned reply and result == reply }

  inputs = params.choice().look_up(database.state(), database.members(), caller, team)
  reuse.plan_for(inputs, params.load_kg)
}

fn download_plan(caller: SignedIn<Text>, team: Str, params: PlanParams) -> Response {
  // The sheet is for the route, the wagon type, the speed and the load that the caller asked about.
  claim before plan_sheet.write(sections, train) {
    has_looked_up(caller, team, params.choice())
      and last Choice.look_up returned found
      and sections == found.route.sections[..]
      and train == found.train(params.load_kg)
  }

  inputs = params.choice().look_up(database.state(), database.members(), caller, team)
  sheet = plan_sheet.write(inputs.route.sections, inputs.train(params.load_kg))
  sheets.download("run-plan.csv", sheet)
}
