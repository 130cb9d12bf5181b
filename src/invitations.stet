// The invitations by which the admin lets new people in.
import json { Json }
import server/auth
import server/http { Request, Response, Staff }
import server/verbs { Verbs }
import ./state { database, Invitation }

pub fn add_routes(edit router: http.Router<Text>) { router.write("POST /invitations", create) }

const lifetime = 7 * 24h

data InvitationResponse is Json { expires_at: Moment }

// The response is the only place where the code is shown, and only its hash is stored.
fn create(admin: Staff<Text>, request: Request) -> Response {
  database.write(request, admin, (state, tx) => {
    code = auth.new_token()
    expires_at = tx.now + lifetime
    state.invitations.insert(code.hash, Invitation { expires_at })
    tx.mark_response_secret()
    http.json_of(201, InvitationResponse { expires_at }).with_token("code", code)
  })
}
