#!/usr/bin/env python3
"""Takes memory in each way that another team can, and then corrects figures in each way.

Run it from the project's top, after `stet build`.
"""
import itertools
import os
import sys
import tempfile

sys.path.append("test")
from crowded import Crowded, boxcar, branch, spur_limits
from service import BILLION, call, largest_section, longest_name, send, server

folder = tempfile.TemporaryDirectory()
os.environ.setdefault("PROGRAM", "tmp/main")
os.environ.setdefault("PORT", "8099")
os.environ.update(URL=f"http://127.0.0.1:{os.environ['PORT']}", DATA=f"{folder.name}/data", STET_MEMORY="256M")

sections = [largest_section(n) for n in range(999)]
idempotency_keys = (f"key {n}" for n in itertools.count())


def add(kind, body, teams):
    """Adds 1,000 rows to each of Eve's teams, and returns their paths."""
    paths = [f"{team}/{kind}" for team in teams for _ in range(1000)]
    return [f"{path}/{call(201, 'POST', path, rail.eve, body)['id']}" for path in paths]


def send_until_refused(requests):
    for method, path, body in requests:
        status = send(method, path, rail.eve, body, next(idempotency_keys))[0]
        if status not in (200, 201):
            assert status == 507, (method, path, status)
            return


def fill_cache():
    choice = f"route={seeds[0].split('/')[-1]}&wagon_type={wagons[0].split('/')[-1]}"
    for load_kg in range(BILLION - 30_000, BILLION):
        call(200, "GET", f"{rail.eves_teams[0]}/run-plan?{choice}&speed_kmh=1000&load_kg={load_kg}", rail.eve)


def correct_everything():
    for axle_kg in range(15000, 15010):
        revision = call(200, "GET", rail.question, rail.ola)["route_revision"]
        replacement = branch(axle_kg + 1, sections) | {"revision": revision}
        call(200, "PUT", rail.route, rail.ola, replacement, next(idempotency_keys))
        lowered = spur_limits(axle_kg) | {"revision": revision + 1}
        call(200, "PUT", f"{rail.route}/sections/Spur", rail.ola, lowered, next(idempotency_keys))
        corrected = boxcar(23000) | {"revision": call(200, "GET", rail.wagon, rail.ola)["revision"]}
        call(200, "PUT", rail.wagon, rail.ola, corrected, next(idempotency_keys))
        assert rail.payload() == 4 * axle_kg - 23000


with server():
    rail = Crowded(sections)
    seeds = add("routes", {"name": "Seed", "sections": sections[:1]}, rail.eves_teams[-8:])
    wagons = add("wagon-types", boxcar(1), rail.eves_teams[:10])
    rail.fill()

    send_until_refused(
        ("PUT", path, boxcar(1) | {"name": longest_name(0), "revision": 1}) for path in wagons
    )
    send_until_refused(
        ("PUT", path, {"name": "Seed", "sections": sections[: revision + 1], "revision": revision})
        for revision in range(1, 1000)
        for path in seeds
    )
    same_role = {"name": "eve", "role": "manager"}
    send_until_refused(itertools.repeat(("POST", f"{rail.eves_teams[0]}/members", same_role)))
    send_until_refused(
        ("POST", f"{team}/keys", {"label": "tool", "password": "eve password"})
        for team in rail.eves_teams
        for _ in range(100)
    )
    fill_cache()
    correct_everything()

with server():
    rail.fill()
    fill_cache()
    correct_everything()
