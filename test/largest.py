#!/usr/bin/env python3
"""Sends the largest route and figures through the built server, and kills and restarts it."""
import csv
import io
import urllib.parse

from service import BILLION, call, found_track_owner, join, largest_section, log_in, longest_name, server

with server():
    admin = log_in("admin")
    ola = join(admin, "ola")
    team = found_track_owner(admin, ola, longest_name(0))
    key = call(201, "POST", f"{team}/keys", ola, {"label": "tool", "password": "ola password"})["key"]

    wagon = {"name": longest_name(0), "tare_kg": BILLION, "axles": 1000, "length_mm": 1_000_000}
    wagon_id = call(201, "POST", f"{team}/wagon-types", ola, wagon)["id"]
    replaced = call(200, "PUT", f"{team}/wagon-types/{wagon_id}", ola, wagon | {"revision": 1})
    assert replaced == wagon | {"id": wagon_id, "revision": 2}, replaced

    sections = [largest_section(n) for n in range(1000)]
    route = {"name": longest_name(0), "sections": sections}
    call(400, "POST", f"{team}/routes", ola, route | {"sections": sections + [largest_section(1000)]})
    route_id = call(201, "POST", f"{team}/routes", ola, route)["id"]
    call(200, "PUT", f"{team}/routes/{route_id}", ola, route | {"revision": 1})
    assert call(200, "GET", f"/routes/{route_id}", key)["sections"] == sections

    choice = f"route={route_id}&wagon_type={wagon_id}&speed_kmh=1000"
    answer = call(200, "GET", f"{team}/payload?{choice}", key)
    assert answer["payload_kg"] == (BILLION - 19) * 1000 - BILLION, answer
    assert call(200, "GET", f"{team}/payload?{choice}", key) == answer
    for step, stepped in [(1, answer["payload_kg"]), (BILLION, 998 * BILLION)]:
        reply = call(200, "GET", f"{team}/payload?{choice}&step_kg={step}", key)
        assert reply == answer | {"stepped_payload_kg": stepped}, reply

    # On one axle, this load makes a slowing of every section, which is the largest plan.
    light = wagon | {"tare_kg": 1, "axles": 1}
    light_id = call(201, "POST", f"{team}/wagon-types", ola, light)["id"]
    run = f"route={route_id}&wagon_type={light_id}&speed_kmh=1000&load_kg={BILLION - 1}"
    plan = call(200, "GET", f"{team}/run-plan?{run}", key)
    slowing = {"speed_kmh": 981, "limited_by": "axle_load", "shed_kg": 1}
    assert plan["slowings"] == [{"section": section["name"]} | slowing for section in sections]
    assert (plan["max_payload_kg"], plan["free_payload_kg"]) == (BILLION - 1, BILLION - 20)
    assert call(200, "GET", f"{team}/run-plan?{run}", key)["computed_at"] == plan["computed_at"]

    plan = call(200, "GET", f"{team}/run-plan?{choice}&load_kg={BILLION}", key)
    assert (plan["slowings"], plan["max_payload_kg"]) == ([], 999 * BILLION), plan

    last = urllib.parse.quote(longest_name(999))
    lowered = {"revision": 2, "bands": sections[999]["bands"], "max_kg_per_metre": 1_000_001}
    call(200, "PUT", f"{team}/routes/{route_id}/sections/{last}", ola, lowered)

with server():
    answer = call(200, "GET", f"{team}/payload?{choice}", key)
    assert (answer["payload_kg"], answer["weakest_section"]) == (1000, longest_name(999)), answer

    rows = list(csv.DictReader(io.StringIO(call(200, "GET", f"{team}/limits.csv?{choice}", key))))
    assert [row["section"] for row in rows] == [section["name"] for section in sections]
    assert (rows[999]["payload_kg"], rows[999]["is_weakest"]) == ("1000", "true"), rows[999]

    rows = list(csv.reader(io.StringIO(call(200, "GET", f"{team}/run-plan.csv?{run}", key))))[1:]
    assert rows == [[section["name"], "usable", "981", "axle_load", "1", ""] for section in sections]

    call(204, "DELETE", f"{team}/routes/{route_id}", ola)
