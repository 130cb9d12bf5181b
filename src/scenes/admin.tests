// Who the admin is after each start.
import server/scenarios { TestClient, as_user, start }
import /src/main { with_server }
import ./helpers/crew { Crew, found_track_owner }
import ./helpers/people { admin, invite, join, log_in, start_with_admin, try_join, try_log_in }
import ./helpers/replies { is_refusal }
import ./helpers/trip { set_up_branch_trip }

with scenarios

test "a start that makes a new admin ends the old one's rights and invitations, and nothing else" {
  with_server(() => {
    trip = set_up_branch_trip()
    (open_session, code) = (admin(), invite())
    start_with_admin("keeper")

    for old_admin in [open_session, admin()] {
      expect old_admin.post("/invitations", "").status() == 403
      expect old_admin.put("/track-owners/{trip.owner.id}", "").status() == 403
      expect old_admin.delete("/track-owners/{trip.owner.id}").status() == 403
      expect old_admin.get("/routes").status() == 200
    }

    expect is_refusal(try_join("ann", code), 403, "not_invited")
    expect try_join("ann", log_in("keeper").post("/invitations", "").text_at("code")).status()
      == 200
    expect trip.ask(100).int_at("payload_kg") == 58_300

    start_with_admin("admin")
    expect admin().post("/invitations", "").status() == 403
    expect log_in("keeper").post("/invitations", "").status() == 201
  })
}

test "a start that makes no new admin changes nobody's rights, password or invitation" {
  with_server(() => {
    (ola, open_session, code) = (join("ola"), admin(), invite())
    expect try_join("cy@rail.example", invite()).status() == 200
    for (name, password) in [
      ("ola", "other password"),
      ("cy@rail.example", "other password"),
      ("", "other password"),
      ("admin", "other password"),
      ("ADMIN", "other password"),
      ("keeper", "short"),
    ] {
      start(["ADMIN_NAME={name}", "ADMIN_PASSWORD={password}"])
      expect open_session.post("/invitations", "").status() == 201
      expect admin().post("/invitations", "").status() == 201
      expect ola.post("/invitations", "").status() == 403
    }

    expect try_join("ann", code).status() == 200
  })
}

// What ADMIN_NAME is at a start. Ola has an ordinary account, and "admin" is the first admin.
type AdminName = unset | ola | admin | keeper | warden

type AdminNames = List<AdminName> where it.size <= 5

// Only `current` has the admin's rights, in any of these sessions or in a new one.
fn expect_only_admin(current: Str, sessions: [TestClient], team: Crew) {
  for open_session in sessions {
    for client in [open_session, log_in(open_session.name)] {
      expect [
        client.post("/invitations", "").status(),
        client.delete("/track-owners/{team.id}").status(),
        client.put("/track-owners/{team.id}", "").status(),
      ] == if client.name == current { [201, 204, 200] } else { [403, 403, 403] }
    }
  }
}

test "after any starts, only the newest admin has the rights, and only their codes work" (
  names: AdminNames,
) {
  set_time_limit(120s)
  with_server(() => {
    team = found_track_owner("ola")
    var sessions: List<TestClient> = [team.manager, admin()], current: Text = "admin"
    for i, setting in names {
      code = log_in(current).post("/invitations", "").text_at("code")
      name: Text = if setting is :unset { "" } else { setting.name }
      start_with_admin(name)

      is_new = name != "" and sessions.all(session => session.name != name)
      if is_new {
        sessions.push(log_in(name))
        current = name
      }

      expect_only_admin(current, sessions, team)
      expect try_join("person{i}", code).status() == if is_new { 403 } else { 200 }
    }
  })
}

test "whatever fails as the admin is replaced, there's just one, and old codes end with the old one" {
  set_time_limit(120s)
  with_server(() => {
    (team, old_admin, code) = (found_track_owner("ola"), admin(), invite())
    simulate(() => start_with_admin("keeper"))
    start_with_admin("")

    login = try_log_in("keeper")
    if login.status() == 200 {
      expect_only_admin("keeper", [old_admin, as_user("keeper").with_login(login)], team)
      expect is_refusal(try_join("ann", code), 403, "not_invited")
    } else {
      expect_only_admin("admin", [old_admin], team)
      expect try_join("ann", code).status() == 200
    }
  })
}

test "an earlier admin still manages their team, and may leave once it has another manager" {
  with_server(() => {
    start_with_admin("keeper")
    keeper = log_in("keeper")
    _ = join("mia", keeper.post("/invitations", "").text_at("code"))
    members = "/teams/{keeper.post("/teams", `{"name":"Depot"}`).text_at("id")}/members"
    seat = "{members}/{keeper.get(members).text_at("items.0.id")}"

    start_with_admin("warden")
    expect keeper.post("/invitations", "").status() == 403
    expect keeper.post(members, `{"name":"mia","role":"member"}`).status() == 200
    expect keeper.delete(seat).status() == 409

    expect keeper.post(members, `{"name":"mia","role":"manager"}`).status() == 200
    expect keeper.delete(seat).status() == 204
    expect keeper.get(members).status() == 404
  })
}
