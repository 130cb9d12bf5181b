#!/usr/bin/env python3
"""Fills the built server's memory, and checks that a track owner can still lower a limit."""
from service import call, join, largest_section, longest_name, send, server


def found_team(token):
    return call(201, "POST", "/teams", token, {"name": "Rail"})["id"]


def limits(axle_kg):
    return {"bands": [{"up_to_kmh": 120, "max_axle_kg": axle_kg}], "max_kg_per_metre": 8000}


def fill(paths, token, body):
    """Posts `body` until there's no room for it, going on to the next path at a team's quota."""
    while (status := send("POST", paths[0], token, body)[0]) != 507:
        assert status in (201, 409), status
        if status == 409:
            paths.pop(0)


with server(STET_MEMORY="128M"):
    admin = call(200, "POST", "/login", body={"name": "admin", "password": "admin password"})
    ola, eve = join(admin["token"], "ola"), join(admin["token"], "eve")
    team_id = found_team(ola)
    team = f"/teams/{team_id}"
    call(200, "PUT", f"/track-owners/{team_id}", admin["token"])
    wagon = {"name": longest_name(0), "tare_kg": 22000, "axles": 4, "length_mm": 14040}
    wagon_id = call(201, "POST", f"{team}/wagon-types", ola, wagon)["id"]
    coast = {"name": "Coast", "sections": [{"name": "Bridge"} | limits(20000)]}
    route_id = call(201, "POST", f"{team}/routes", ola, coast)["id"]
    route = f"{team}/routes/{route_id}"
    question = f"{team}/payload?route={route_id}&wagon_type={wagon_id}&speed_kmh=100"
    eves_lists = [f"/teams/{found_team(eve)}/wagon-types" for _ in range(20)]

    # Wagon types alone would fill it, but routes do most of that sooner. Near the limit,
    # a request of this size may be refused for the memory that it needs to run, which is a 503.
    ballast = {"name": "Ballast", "sections": [largest_section(n) for n in range(300)]}
    while (status := send("POST", f"{team}/routes", ola, ballast)[0]) not in (503, 507):
        assert status == 201, status

    # Each of these needs a little more room, for its stored reply or for its new sections.
    fill(eves_lists, eve, wagon)
    lowered = limits(18000) | {"revision": 1}
    call(200, "PUT", f"{route}/sections/Bridge", ola, lowered, idempotency_key="k")
    assert call(200, "GET", question, ola)["payload_kg"] == 50000

    fill(eves_lists, eve, wagon)
    sections = [{"name": f"Span {n}"} | limits(16000) for n in range(5)]
    call(200, "PUT", route, ola, coast | {"revision": 2, "sections": sections})
    assert call(200, "GET", question, ola)["payload_kg"] == 42000
