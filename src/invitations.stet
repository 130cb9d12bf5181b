// The invitations by which the admin lets new people in.
import error
import json { Json }
import sha256 { sha256 }
import server/auth
import server/http { Request, Response, Staff }
import server/saved_state { Tx }
import server/verbs { Verbs }
import ./state { database, Invitation, State }

pub fn add_endpoints(edit router: http.Router<Text>) { router.write("POST /invitations", create) }

const lifetime = 7 * 24h

data InvitationResponse is Json { expires_at: Moment }

// The response is the only place where the code is shown, and only its hash is stored.
fn create(admin: Staff<Text>, request: Request) -> Response {
  database.write(request, admin, (state, tx) => {
    code = auth.new_token()
    expires_at = tx.now + lifetime
    state.invitations.insert(code.hash, Invitation { expires_at })
    tx.mark_response_secret()
    http.json_of(201, InvitationResponse { expires_at }).with_token("code", code)
  })
}

// Returns the hash under which the code's invitation is stored, or fails with 403 unless that can
// still be used.
pub fn find(state: State, code: Str?, now: Moment) -> [u8; 32] {
  if code is some(text) {
    hash = sha256(text)
    if state.invitations.get(hash) is some(invitation) and now < invitation.expires_at {
      return hash
    }
  }

  fail error.forbidden(code: "not_invited")
}

pub fn use_up(edit state: State, tx: Tx, code: Str?) {
  // It takes a code whose invitation is stored and hasn't expired, and any such code will do.
  claim succeeds
    == (code is some(text)
      and (old state).invitations.row(sha256(text)) is some(invitation)
      and tx.now < invitation.expires_at)

  // That invitation is then gone, and no other is.
  claim if succeeds and code is some(text) {
    state.invitations.row(sha256(text)) is none
      and state.invitations.differs_only_at((old state).invitations, sha256(text))
  }

  state.invitations.remove(find(state, code, tx.now))
}
