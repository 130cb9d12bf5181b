// How the admin makes an invitation, and how long it lasts.
import time
import server/scenarios { anonymous }
import /src/main { with_server }
import ./helpers/crew { found_team }
import ./helpers/people { admin, invite, try_join }
import ./helpers/replies { is_refusal }

with scenarios

test "only the admin makes an invitation, which has a code of its own and lasts seven days" {
  with_server(() => {
    team = found_team("cy")
    expect anonymous().post("/invitations", "").status() == 401
    expect team.add_key(team.manager).0.post("/invitations", "").status() == 401
    expect team.manager.post("/invitations", "").status() == 403

    invitation = admin().post("/invitations", "")
    expect invitation.status() == 201 and invitation.is_time_near("expires_at", 7 * 24h)
    code = invitation.text_at("code")
    expect code.size >= 32 and code != invite()
  })
}

test "an invitation's code is shown once, and is neither stored nor logged" {
  with_server(() => {
    since = scenarios.checkpoint()
    repeater = admin().with_header("idempotency-key", "k")
    code = repeater.post("/invitations", "").text_at("code")
    expect is_refusal(repeater.post("/invitations", ""), 409, "already_done")
    expect scenarios.stored_rows("invitations").size == 1
    expect scenarios.count_files_containing(code) == 0 and not since.was_logged(code)
  })
}

test "a code works until its `expires_at`, and not at it" {
  with_server(() => {
    invitations = List.filled_by(2, _ => admin().post("/invitations", ""))
    for i, (time_left, status) in [(1s, 200), (0s, 403)] {
      expires_at = time.parse(invitations[i].text_at("expires_at")) else panic("it's a time")
      scenarios.move_clock(expires_at - time_left - Moment.from_ms(scenarios.checkpoint().at))
      expect try_join("person{i}", invitations[i].text_at("code")).status() == status
    }
  })
}
