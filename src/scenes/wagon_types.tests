// Recording a wagon type, and replacing it from its current revision.
import tasks
import server/scenarios { kill, start, wait }
import /src/fixtures { boxcar, four_axle_wagon, hopper }
import /src/main { with_server }
import ./helpers/crew { found_team, wagon_body, wagon_fields }
import ./helpers/replies { is_bad_field, is_refusal }
import ./helpers/trip { set_up_branch_trip }

with scenarios

test "a team records, changes and deletes its wagon types, and others can't see them" {
  with_server(() => {
    (team, other) = (found_team("ann"), found_team("cy"))
    (bo, _) = team.add("bo", "member")
    id = team.add_wagon_type("Hopper", hopper)
    path = "{team.path}/wagon-types/{id}"
    expect bo.put(path, wagon_body("Hopper", four_axle_wagon(23_000), revision: 1)).status() == 200
    expect bo.get(path).int_at("tare_kg") == 23_000
    expect bo.get("{team.path}/wagon-types").json_at("items.0") == bo.get(path).body

    expect other.manager.get(path).status() == 404
    expect other.manager.get("{other.path}/wagon-types/{id}").status() == 404

    expect bo.delete(path).status() == 204
    expect bo.get(path).status() == 404
      and bo.put(path, wagon_body("Hopper", hopper, revision: 2)).status() == 404
  })
}

test "a wagon type's figures have to be whole, positive and in range" {
  with_server(() => {
    team = found_team("ann")
    for (field, good) in [("tare_kg", "22000"), ("axles", "4"), ("length_mm", "14040")] {
      for bad in ["0", "-1", "1.5", "1000000001", "null"] {
        reply = team.manager.post(
          "{team.path}/wagon-types",
          wagon_body("Hopper", hopper).replace(":{good}", ":{bad}"),
        )
        expect is_bad_field(reply, field)
      }
    }
  })
}

test "a wagon type's name has 1 to 100 characters, and isn't blank" {
  with_server(() => {
    team = found_team("ann")
    path = "{team.path}/wagon-types"
    expect team.manager.post(path, wagon_body("ø".repeat(100), boxcar)).status() == 201
    for bad in ["ø".repeat(101), "", "   "] {
      expect is_bad_field(team.manager.post(path, wagon_body(bad, boxcar)), "name")
    }
  })
}

test "a rename of a wagon type can't undo a tare that its sender hasn't seen" {
  with_server(() => {
    trip = set_up_branch_trip()
    (ola, mia) = (trip.planners.manager, trip.planners.add("mia", "member").0)

    // Both send back the copy that they read, with one change.
    shown = mia.get(trip.wagon_path()).body.replace("\"id\":\"{trip.wagon_type}\",", "")
    expect ola.put(trip.wagon_path(), shown.replace("21700", "23000")).status() == 200
    _ = mia.put(trip.wagon_path(), shown.replace("Boxcar", "Boxcar B"))
    expect trip.ask(100).int_at("payload_kg") == 57_000
  })
}

test "replacing a wagon type needs its current revision, and outsiders are refused first" {
  with_server(() => {
    trip = set_up_branch_trip()
    (team, outsider) = (trip.planners, found_team("cy").manager)
    (ola, mia) = (team.manager, team.add("mia", "member").0)
    expect ola.get(trip.wagon_path()).int_at("revision") == 1
    expect ola.get("{team.path}/wagon-types").int_at("items.0.revision") == 1
    expect ola.post("{team.path}/wagon-types", wagon_body("Hopper", hopper)).int_at("revision") == 1
    expect trip.ask(100).int_at("payload_kg") == 58_300

    corrected = trip.replace_wagon(ola, revision: 1, "Boxcar", four_axle_wagon(23_000))
    expect corrected.status() == 200 and corrected.int_at("revision") == 2

    for stale in [1, 3, 0, -1, Int.max_value()] {
      expect is_refusal(trip.replace_wagon(mia, stale, "Boxcar B", boxcar), 409, "stale_revision")
    }

    renamed = wagon_fields("Boxcar B", boxcar)
    for (field, body) in [
      ("revision", renamed.finish()),
      ("revision", renamed.raw("revision", "null").finish()),
      ("revision", renamed.raw("revision", "1.5").finish()),
      ("tare_kg", renamed.put("revision", 2).finish().replace(":21700", ":0")),
      ("colour", renamed.put("revision", 2).put("colour", "red").finish()),
    ] {
      reply = mia.put(trip.wagon_path(), body)
      expect is_bad_field(reply, field)
    }

    for revision in [some(1), some(2), none] {
      expect outsider.put(trip.wagon_path(), wagon_body("Boxcar B", boxcar, revision)).status()
        == 404
    }

    expect mia.get(trip.wagon_path()).body == corrected.body
    expect trip.ask(100).int_at("payload_kg") == 57_000
  })
}

test "a rename adds one revision, however often it's repeated, and keeps the answer" {
  with_server(() => {
    trip = set_up_branch_trip()
    mia = trip.planners.add("mia", "member").0.with_header("idempotency-key", "k")
    trip.set_tare(23_000)
    before = trip.ask(100)
    wait(1s)

    renamed = trip.replace_wagon(mia, revision: 2, "Boxcar B", four_axle_wagon(23_000))
    expect renamed.status() == 200 and renamed.int_at("revision") == 3
    expect before.int_at("payload_kg") == 57_000 and trip.ask(100).body == before.body

    repeat = trip.replace_wagon(mia, revision: 2, "Boxcar B", four_axle_wagon(23_000))
    expect repeat.status() == 200 and repeat.body == renamed.body
    expect mia.get(trip.wagon_path()).body == renamed.body
  })
}

test "of sixteen replacements of a wagon type that are sent at once, just one is kept" {
  set_time_limit(120s)
  with_server(() => {
    trip = set_up_branch_trip()
    ola = trip.planners.manager
    for _ in 1..3 { trip.set_tare(23_000) }

    replies = simulate(only: [], () => {
      tasks.map_index(
        16,
        i => trip.replace_wagon(ola, revision: 3, "Hopper", four_axle_wagon(24_000 + i)),
      )
    })

    expect replies.count(reply => is_refusal(reply, 409, "stale_revision")) == 15
    kept = replies.find_where(reply => reply.status() == 200) else panic("one was accepted")
    kill()
    start([])

    shown = ola.get(trip.wagon_path())
    expect shown.int_at("revision") == 4 and shown.int_at("tare_kg") == 24_000 + kept
    expect trip.replace_wagon(ola, revision: 4, "Boxcar", boxcar).int_at("revision") == 5
    expect trip.ask(100).int_at("payload_kg") == 58_300
  })
}
