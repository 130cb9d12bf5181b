// How people get an account and log in.
import json
import server/scenarios { TestClient, anonymous, as_user, start }

// Everyone's password is their name, and then "password".
pub fn password_of(name: Str) -> Text { "{name} password" }

pub fn try_log_in(name: Str) -> scenarios.Reply {
  anonymous().post("/login", "name={name}&password={password_of(name).percent_encode()}", :form)
}

pub fn can_log_in(name: Str) -> Bool { try_log_in(name).status() == 200 }

pub fn log_in(name: Str) -> TestClient { as_user(name).with_login(try_log_in(name)) }

pub fn admin() -> TestClient { log_in("admin") }

pub fn invite() -> Text { admin().post("/invitations", "").text_at("code") }

pub fn try_join(name: Str, code: Str?, password: Text? = none) -> scenarios.Reply {
  var body = json.object().put("name", name).put("password", password else password_of(name))
  if code is some(sent) { body = body.put("code", sent) }
  anonymous().post("/join", body.finish())
}

// Unless they're given a code, they're invited first.
pub fn join(name: Str, code: Text? = none) -> TestClient {
  as_user(name).with_login(try_join(name, code else invite()))
}

pub fn start_with_admin(name: Str) {
  start(["ADMIN_NAME={name}", "ADMIN_PASSWORD={password_of(name)}"])
}
