// Which names a section may have, given that its limits are edited by a path that ends in one.
import json
import server/scenarios
import /src/figures { Name }
import /src/fixtures { one_band, two_bands }
import /src/main { with_server }
import ./helpers/crew { coast, Crew, found_team, found_track_owner }
import ./helpers/replies { is_usable }
import ./helpers/trip { set_up_branch_trip, Trip }

with scenarios

test "a section can't be given a name that wouldn't fit in its path" {
  with_server(() => {
    owner = found_track_owner("ola")
    id = owner.add_route([two_bands("Plain")])
    for (name, path_refusal) in [
      ("Bridge\t", 400),
      ("Up\nline", 400),
      ("..", 400),
      ("Yard/./Quay", 400),
      ("\u{fffd}", 404),
    ] {
      expect owner.set_limits(id, revision: 1, two_bands(name)).status() == path_refusal
      for reply in [
        owner.manager.post("{owner.path}/routes", coast([two_bands(name)])),
        owner.replace_route(id, revision: 1, [two_bands(name)]),
      ] {
        expect reply.status() == 400 and reply.text_at("field").starts_with("sections")
      }
    }
  })
}

// A name is accepted if and only if a request can reach a section that has it. `planners` isn't a
// track owner, so it gets a 403 whenever its request reaches the handler.
fn Crew.check_section_name(self, planners: Crew, route: Str, name: Name) {
  lowered = two_bands(name, 18_000)
  revision = @manager.get("/routes/{route}").int_at("revision")
  is_reachable = planners.set_limits(route, revision, lowered).status() == 403
  expect @manager.post("{@path}/routes", coast([two_bands(name)])).status()
    == if is_reachable { 201 } else { 400 }
  expect @replace_route(route, revision, [two_bands(name)]).status()
    == if is_reachable { 200 } else { 400 }

  if is_reachable {
    expect @set_limits(route, revision + 1, lowered).status() == 200
    expect @manager.get("/routes/{route}").json_at("sections") == json.encode([lowered])
  }
}

// What means something in a path, and any other character.
type NamePiece = dot | slash | backslash | semicolon | escaped_dot | ascii(u8) | other(Char)

type NamePieces = List<NamePiece> where it.size <= 5

table NamePiece.text(self) -> Text {
  :dot         => "."
  :slash       => "/"
  :backslash   => "\\"
  :semicolon   => ";"
  :escaped_dot => "%2E"
  :ascii(byte) => "{Char(byte % 128)}"
  :other(char) => "{char}"
}

test "whatever a recorded section is called, its limits can be lowered" (drawn: [NamePieces; 20]) {
  set_time_limit(120s)
  with_server(() => {
    (owner, planners) = (found_track_owner("ola"), found_team("ann"))
    id = owner.add_route([two_bands("Plain")])
    for pieces in drawn {
      name = Name.of(pieces.map(piece => piece.text()).join("")) else continue
      owner.check_section_name(planners, id, name)
    }
  })
}

test "names that differ only in case or in a space are different sections" {
  with_server(() => {
    branch = set_up_branch_trip()
    sections = ["Bridge", "bridge", "Bridge "].map(name => one_band(name, 20_000))
    trip = Trip { ..branch, route: branch.owner.add_route(sections) }
    expect is_usable(trip.ask(100), 58_300, "axle_load", "Bridge")

    owner = Crew { ..trip.owner, manager: trip.owner.manager.with_header("idempotency-key", "k") }
    expect trip.owner.set_limits(trip.route, revision: 1, one_band("BRIDGE", 19_000)).status()
      == 404
    expect owner.set_limits(trip.route, revision: 1, one_band("Bridge ", 19_000)).status() == 200
    expect is_usable(trip.ask(100), 54_300, "axle_load", "Bridge ", revision: 2)
  })
}
