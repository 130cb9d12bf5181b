// What a full server refuses, and what it still takes. The scripts test/full_*.py fill a real one.
import runtime
import server/scenarios { TestClient }
import /src/figures { LimitKg, TareKg }
import /src/fixtures { boxcar, four_axle_wagon, hopper, one_band, two_bands }
import /src/main { with_server }
import ./helpers/crew { ask_for_key, Crew, coast, wagon_body }
import ./helpers/people { admin, join, start_with_admin }
import ./helpers/replies { is_refusal }
import ./helpers/trip { set_up_branch_trip, Trip }

with scenarios

// Each way to correct a figure.
type Correction = section_limit(LimitKg) | route_limit(LimitKg) | tare(TareKg)

fn Trip.correct(self, by: TestClient, revision: Int, correction: Correction) -> scenarios.Reply {
  team = Crew { ..@owner, manager: by }
  match correction {
    :section_limit(kg) => team.set_limits(@route, revision, one_band("Spur", kg))
    :route_limit(kg) => team.replace_route(@route, revision, [one_band("Spur", kg)])
    :tare(kg) => @replace_wagon(by, revision, "Boxcar", four_axle_wagon(kg))
  }
}

data Attempt {
  correction: Correction,
  has_idempotency_key: Bool,
  is_full: Bool,
  is_full_at_repeat: Bool,
}

test "a correction is saved just once, with or without an idempotency key, however full memory is" (
  attempts: [Attempt; 6],
) {
  set_time_limit(120s)
  with_server(() => {
    trip = set_up_branch_trip()
    for i, attempt in attempts {
      Attempt { correction, has_idempotency_key, is_full, is_full_at_repeat } = attempt
      (path, field, kg) = match correction {
        :section_limit(kg) | :route_limit(kg) =>
          ("/routes/{trip.route}", "sections.0.bands.0.max_axle_kg", Int(kg))
        :tare(kg) => (trip.wagon_path(), "tare_kg", Int(kg))
      }

      ola = trip.owner.manager
      sender = if has_idempotency_key { ola.with_header("idempotency-key", "k{i}") } else { ola }
      revision = ola.get(path).int_at("revision")
      runtime.simulate_memory_shortage(is_full)
      first = trip.correct(sender, revision, correction)
      expect first.status() == 200

      runtime.simulate_memory_shortage(is_full_at_repeat)
      repeat = trip.correct(sender, revision, correction)
      if has_idempotency_key and not is_full and not is_full_at_repeat {
        expect repeat.body == first.body
      } else {
        expect is_refusal(repeat, 409, "stale_revision")
      }

      saved = ola.get(path)
      expect saved.int_at("revision") == revision + 1 and saved.int_at(field) == kg
    }
  })
}

test "a full server stores nothing new, but takes another band, a repeat and a removal" {
  with_server(() => {
    trip = set_up_branch_trip()
    (team, ola) = (trip.owner, trip.owner.manager)
    ((_, seat), outsider) = (team.add("mia", "manager"), join("cy"))
    repeater = ola.with_header("idempotency-key", "k")
    added = repeater.post("{team.path}/wagon-types", wagon_body("Hopper", hopper))
    runtime.simulate_memory_shortage(true)

    demotion = `{"name":"mia","role":"member"}`
    for reply in [
      ola.post("/teams", `{"name":"Freight"}`),
      ola.post("{team.path}/members", `{"name":"cy","role":"member"}`),
      ola.with_header("idempotency-key", "new").post("{team.path}/members", demotion),
      ask_for_key(ola, team),
      ola.post("{team.path}/routes", coast([two_bands("Plain")])),
      ola.post("{team.path}/wagon-types", wagon_body("Hopper", hopper)),
      team.replace_route(trip.route, revision: 1, [two_bands("Spur"), two_bands("Plain")]),
      trip.replace_wagon(ola, revision: 1, "Boxcar B", boxcar),
    ] {
      expect is_refusal(reply, 507, "memory")
    }

    expect outsider.post("{team.path}/wagon-types", wagon_body("Hopper", hopper)).status() == 404
    expect team.set_limits(trip.route, revision: 1, two_bands("Spur", 15_000)).status() == 200
    expect repeater.post("{team.path}/wagon-types", wagon_body("Hopper", hopper)).body == added.body
    expect ola.post("{team.path}/members", demotion).status() == 200
    expect ola.delete(seat).status() == 204
  })
}

test "the admin can be replaced on a full server" {
  with_server(() => {
    old_admin = admin()
    runtime.simulate_memory_shortage(true)
    start_with_admin("keeper")
    expect old_admin.post("/invitations", "").status() == 403
  })
}
