// Signing up, logging in and logging out.
import server/account
import server/http { Anyone, NoLimit, Request, Response, SignedIn }
import server/members
import server/saved_state { Draft }
import server/verbs { Verbs }
import ./invitations
import ./state { database }

pub fn add_endpoints(edit router: http.Router<Text>) {
  router.write("POST /logout", log_out)

  // These hash a password, so they get a longer time limit.
  router.with(members.slow, group => {
    group.write("POST /join", join)
    group.write("POST /login", log_in)
  })
}

// server/members limits the rate of these two itself. It doesn't see a join without a good code,
// which costs only a look-up.
fn join(_: Anyone<NoLimit>, request: Request) -> Response {
  claim members.sign_up_and_log_in.calls.size <= 1
  claim if succeeds { invitations.use_up returned _ }

  (login, code) = (members.login_in(request, "name"), account.text_if_sent(request, "code"))

  // This turns a stranger away before their password is hashed or their name is looked up.
  _ = invitations.find(database.state(), code, Clock.now())

  members.sign_up_and_log_in(request, login, database, (Draft { state, tx }, member) => {
    // The account is only saved if this succeeds, and in the same change.
    claim if succeeds { invitations.use_up returned _ }

    invitations.use_up(edit state, tx, code)
    member.to_member().to_response()
  }) catch refusal {
    // Another join may have used the code since, and taken the same name.
    if refusal.status == 409 { _ = invitations.find(database.state(), code, Clock.now()) }
    fail refusal
  }
}

fn log_in(_: Anyone<NoLimit>, request: Request) -> Response {
  members.log_in_by_name(request, database)
}

fn log_out(caller: SignedIn<Text>, request: Request) -> Response {
  members.log_out(request, caller, database)
}
