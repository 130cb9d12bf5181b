// Reading a long list a page at a time.
import server/scenarios
import /src/fixtures { boxcar, one_band }
import /src/main { with_server }
import ./helpers/replies { is_bad_field }
import ./helpers/trip { set_up_branch_trip }

with scenarios

test "following `next` gives each item once and in order, and a page's size has to be in range" {
  with_server(() => {
    team = set_up_branch_trip().owner
    for _ in 0..2 {
      _ = team.add_route([one_band("Spur", 20_000)])
      _ = team.add_wagon_type("Twin", boxcar)
    }

    (ola, path) = (team.manager, each("/routes", "{team.path}/wagon-types"))
    whole = ola.get("{path}?limit=200")
    expect whole.int_at("items.size") == 3

    var page = ola.get("{path}?limit=1")
    for i in 0..3 {
      expect page.int_at("items.size") == 1
        and page.json_at("items.0") == whole.json_at("items.{i}")
      if i < 2 { page = ola.get("{path}?limit=1&from={page.text_at("next")}") }
    }

    expect page.json_at("next") == "null"
    for limit in [0, 201] {
      expect is_bad_field(ola.get("{path}?limit={limit}"), "limit")
    }
  })
}
