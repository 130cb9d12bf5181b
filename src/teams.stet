// The routes for teams.
import json { Json }
import server/http { Created, Reply, Request, Response, SignedIn }
import server/verbs { Verbs }
import ./figures { Name }
import ./state { database, Team }

pub fn add_routes(edit router: http.Router<Text>) { router.write("POST /teams", create) }

data NewTeam is Json { name: Name }
data TeamResponse is Json { id: Text, name: Text }

fn create(caller: SignedIn<Text>, request: Request, new: NewTeam) -> Response {
  database.write(request, caller, (state, tx) => {
    id = tx.new_id()
    state.teams.insert(id, Team { name: new.name, founder: tx.user_id })
    Created(TeamResponse { id, name: new.name }).respond()
  })
}
