// What outsiders can learn of a team's wagon types. src/privacy.stet has the proofs.
import server/scenarios { anonymous, as_user }
import server/two_worlds
import /src/fixtures { four_axle_wagon, hopper }
import /src/main { with_server }
import ./helpers/crew { found_team, wagon_body }

with scenarios

// Like `invite`, but it's left out of the scene's record, where `two_worlds` finds what to send.
fn invite_unlogged() -> Text {
  login = anonymous().new_request("POST", "/login", "name=admin&password=admin+password", :form)
  inviter = as_user("admin").with_login(scenarios.send_unlogged(login))
  scenarios.send_unlogged(inviter.new_request("POST", "/invitations", "")).text_at("code")
}

// This calls every endpoint with every id in its scene. With a route and a question in the scene
// too, that's more than `two_worlds` can hold, so questions are left to src/privacy.stet's proof.
test "another team and its key can't tell that a wagon type was added or changed" {
  set_time_limit(5m)
  two_worlds.run(with_server, worlds => {
    rival = found_team("cy", invite_unlogged())
    team = found_team("ann", invite_unlogged())  // Its rows sort last.
    (ann, path) = (team.manager, "{team.path}/wagon-types")
    _ = rival.add_wagon_type("Hopper", hopper)
    id = team.add_wagon_type("Hopper", hopper)
    outsiders = [rival.manager, rival.add_key(rival.manager).0]
    _ = worlds.secretly(owner: ann, outsiders, () => {
      expect ann.put("{path}/{id}", wagon_body("Hopper", four_axle_wagon(23_000), revision: 1))
          .status()
        == 200
      ann.post(path, wagon_body("Hopper", four_axle_wagon(23_000)))
    })

    // A page's `next` mustn't show that another team's rows come after it.
    for crew in [team, rival] { _ = rival.manager.get("{crew.path}/wagon-types?limit=1") }

    // `two_worlds` can't invite someone to try this on, so it needs an example.
    ann_id = ann.get("{team.path}/members").text_at("items.0.id")
    for outsider in outsiders { _ = outsider.delete("{team.path}/members/{ann_id}") }
  })
}

test "someone who has left a team can't see a wagon type again by repeating a write" {
  with_server(() => {
    team = found_team("ann")
    (bo, seat) = team.add("bo", "member")
    repeater = bo.with_header("idempotency-key", "k")
    expect repeater.post("{team.path}/wagon-types", wagon_body("Hopper", hopper)).status() == 201
    expect team.manager.delete(seat).status() == 204

    repeat = repeater.post("{team.path}/wagon-types", wagon_body("Hopper", hopper))
    expect repeat.status() == 409 and not repeat.contains("Hopper")
  })
}
