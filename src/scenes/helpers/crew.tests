// The requests by which a team gets its people, keys, wagon types and routes.
import json
import server/scenarios { TestClient, as_user }
import /src/figures { Section, Wagon }
import ./people { admin, join }

// A team, and its founder.
pub data Crew { manager: TestClient, id: Text, path: Text }

pub fn found_team(name: Str, code: Text? = none) -> Crew {
  manager = join(name, code)
  id = manager.post("/teams", json.object().put("name", "{name} rail").finish()).text_at("id")
  Crew { manager, id, path: "/teams/{id}" }
}

pub fn found_track_owner(name: Str) -> Crew {
  team = found_team(name)
  expect admin().put("/track-owners/{team.id}", "").status() == 200
  team
}

// Signs someone up and adds them to the team. Returns them, and the path of their membership.
pub fn Crew.add(self, name: Str, role: Str) -> (TestClient, Text) {
  client = join(name)
  body = json.object().put("name", name).put("role", role).finish()
  (client, "{@path}/members/{@manager.post("{@path}/members", body).text_at("id")}")
}

pub fn ask_for_key(client: TestClient, team: Crew) -> scenarios.Reply {
  client.post("{team.path}/keys", "label=planner&password={client.name}+password", :form)
}

// Returns a tool that has a new key of the team's, and the key's path.
pub fn Crew.add_key(self, manager: TestClient) -> (TestClient, Text) {
  key = ask_for_key(manager, self)
  tool = as_user("{manager.name}-tool").with_header("authorization", "Bearer {key.text_at("key")}")
  (tool, "{@path}/keys/{key.text_at("id")}")
}

pub fn wagon_fields(name: Str, wagon: Wagon) -> json.Writer {
  json.object()
    .put("name", name)
    .put("tare_kg", wagon.tare_kg)
    .put("axles", wagon.axles)
    .put("length_mm", wagon.length_mm)
}

// The body of a request that adds a wagon type, or with a revision, of one that replaces it.
pub fn wagon_body(name: Str, wagon: Wagon, revision: Int? = none) -> Text {
  fields = wagon_fields(name, wagon)
  if revision is some(seen) { fields.put("revision", seen).finish() } else { fields.finish() }
}

pub fn Crew.add_wagon_type(self, name: Str, wagon: Wagon) -> Text {
  @manager.post("{@path}/wagon-types", wagon_body(name, wagon)).text_at("id")
}

// The body of a request that records the route Coast.
pub fn coast(sections: List<Section>) -> Text {
  json.object().put("name", "Coast").put("sections", sections).finish()
}

pub fn Crew.add_route(self, sections: List<Section>) -> Text {
  @manager.post("{@path}/routes", coast(sections)).text_at("id")
}

pub fn Crew.set_limits(self, route: Str, revision: Int, changed: Section) -> scenarios.Reply {
  body = json.object()
    .put("revision", revision)
    .put("bands", changed.bands)
    .put("max_kg_per_metre", changed.max_kg_per_metre)

  @manager.put("{@path}/routes/{route}/sections/{changed.name.percent_encode()}", body.finish())
}

pub fn Crew.replace_route(
  self,
  route: Str,
  revision: Int,
  sections: List<Section>,
) -> scenarios.Reply {
  body = json.object().put("revision", revision).put("name", "Coast").put("sections", sections)
  @manager.put("{@path}/routes/{route}", body.finish())
}
