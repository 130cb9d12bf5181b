// Joining, logging in and logging out.
import tasks
import server/scenarios { anonymous, as_user, kill, start }
import /src/main { with_server }
import ./helpers/people { can_log_in, invite, log_in, try_join }
import ./helpers/replies { is_refusal, is_usable }
import ./helpers/trip { set_up_branch_trip }

with scenarios

test "a join may be sent as a form" {
  with_server(() => {
    joined = anonymous().post("/join", "name=ann&password=ann+password&code={invite()}", :form)
    expect as_user("ann").with_login(joined).get("/teams").status() == 200 and can_log_in("ann")
  })
}

test "a stranger gets no account, and can't tell which names are taken" {
  with_server(() => {
    _ = invite()  // This one is for someone else.
    for code in [none, some(""), some("nonsense")] {
      for name in ["ann", "admin"] { expect is_refusal(try_join(name, code), 403, "not_invited") }
    }

    expect not can_log_in("ann")
  })
}

test "a code outlasts refused joins and a restart, and then makes just one account" {
  with_server(() => {
    code = invite()
    expect is_refusal(try_join("admin", code), 409, "taken")
    expect is_refusal(try_join("", code), 400, "bad_name")
    expect is_refusal(try_join("ann", code, password: "a"), 400, "bad_password")
    kill()
    start([])

    joined = try_join("ann", code)
    expect joined.status() == 200 and joined.text_at("name") == "ann" and joined.int_at("role") == 0
    expect as_user("ann").with_login(joined).get("/teams").status() == 200
    kill()
    start([])

    expect is_refusal(try_join("bob", code), 403, "not_invited") and not can_log_in("bob")
    expect is_refusal(try_join("ann", code), 403, "not_invited")
  })
}

test "of ten joins that are sent at once with one code, just one makes an account" {
  set_time_limit(120s)
  with_server(() => {
    code = invite()
    replies = simulate(only: [], () => tasks.map_index(10, i => try_join("person{i}", code)))
    expect replies.count(reply => reply.status() == 200) == 1
    expect replies.count(reply => is_refusal(reply, 403, "not_invited")) == 9
    for i, reply in replies { expect can_log_in("person{i}") == (reply.status() == 200) }
  })
}

test "when two joins race for a name, the loser is told of a used code, or keeps a good one" {
  with_server(() => {
    (first, shares_code) = (invite(), each(true, false))
    codes = [first, if shares_code { first } else { invite() }]
    statuses = simulate(only: [], () => tasks.map_index(2, i => try_join("ann", codes[i]).status()))
    expect statuses.sorted() == [200, if shares_code { 403 } else { 409 }]
    for i, code in codes {
      expect try_join("person{i}", code).status() == if statuses[i] == 409 { 200 } else { 403 }
    }
  })
}

test "whatever fails during a join, its code is used up if and only if it made the account" {
  with_server(() => {
    code = invite()
    reply = simulate(() => try_join("ann", code))
    has_account = can_log_in("ann")
    expect has_account or reply.end is not :status(200)
    expect try_join("bob", code).status() == if has_account { 403 } else { 200 }
  })
}

test "logging out ends that session and no other, even after a restart" {
  with_server(() => {
    trip = set_up_branch_trip()
    _ = trip.planners.add("mia", "member")
    (first, second) = (log_in("mia"), log_in("mia"))
    expect first.post("/logout", "").status() == 204

    for restarts in [false, true] {
      if restarts { start([]) }
      expect first.get(trip.path("payload", 100)).status() == 401
      expect is_usable(second.get(trip.path("payload", 100)), 58_300, "axle_load", "Spur")
    }
  })
}
