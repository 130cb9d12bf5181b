// The endpoints by which a team's managers give keys to its planning tools.
import json { Json }
import server/account
import server/api_keys
import server/http { Request, Response, SignedIn }
import server/members
import server/verbs { Verbs }
import ./access
import ./room
import ./state { database }

pub fn add_endpoints(edit router: http.Router<Text>) {
  router.read("GET /teams/:team/keys", list)
  router.write("DELETE /teams/:team/keys/:id", revoke)
  router.with(members.slow, group => group.write("POST /teams/:team/keys", create))
}

// This needs the manager's password, so that a stolen session can't make a key. The library adds
// the key's text to the response, and never shows it again.
fn create(caller: SignedIn<Text>, request: Request, team: Str) -> Response {
  claim before api_keys.create(rights: granted) { granted == :team(team) }

  // The library looks at the team's keys before it runs the function below, and its refusals tell
  // of them. So only a manager gets that far.
  claim before api_keys.create {
    access.viewer_for(caller: caller, team: team, action: :manage) returned _
  }

  _ = access.viewer_for(database.state(), caller, team, :manage)
  (password, label) = (account.password_if_sent(request), account.text_in(request, "label"))
  room_left = room.left()
  api_keys.create(
    request,
    caller,
    password,
    label,
    database,
    password_grace: 0s,
    (state, tx, key) => {
      // The key is only saved if this succeeds. The caller may have been demoted since the check
      // above.
      claim if succeeds { state.seats.row((team, tx.user_id)) == :manager }

      _ = access.writer_for(state, tx, team, :manage)
      room_left.check_addition()
      http.json_of(201, key)
    },
    rights: :team(team),
  )
}

data Keys is Json { items: List<api_keys.Key> }

fn list(caller: SignedIn<Text>, team: Str) -> Keys {
  claim before api_keys.list(_, owner) {
    owner == :team(team) and access.viewer_for(team: team, action: :manage) returned _
  }

  viewer = access.viewer_for(database.state(), caller, team, :manage)
  Keys { items: api_keys.list(database.members(), :team(viewer.team())) }
}

fn revoke(caller: SignedIn<Text>, request: Request, team: Str, id: Str) -> Response {
  database.write(request, caller, (state, tx) => {
    claim before api_keys.revoke(_, owner, _, _) {
      owner == :team(team) and (old state).seats.row((team, (old tx).user_id)) == :manager
    }

    writer = access.writer_for(state, tx, team, :manage)
    api_keys.revoke(edit tx, :team(writer.team()), id)
    http.empty(204)
  })
}
