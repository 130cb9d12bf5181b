#!/usr/bin/env python3
"""Checks that edits with an idempotency key still lower a limit and raise a tare when memory is full."""
from crowded import Crowded, boxcar, spur_limits
from service import call, send, server

with server(STET_MEMORY="256M"):
    rail = Crowded()
    for revision in range(1, 1001):
        saved = boxcar(21700) | {"revision": revision}
        call(200, "PUT", rail.wagon, rail.ola, saved, idempotency_key=f"save {revision}")
    rail.fill()

    for path, body, payload_kg in [
        (f"{rail.route}/sections/Spur", spur_limits(15000) | {"revision": 1}, 38300),
        (rail.wagon, boxcar(23000) | {"revision": 1001}, 37000),
    ]:
        first = call(200, "PUT", path, rail.ola, body, idempotency_key=f"to {payload_kg}")
        status, reply = send("PUT", path, rail.ola, body, idempotency_key=f"to {payload_kg}")
        assert reply == first or (status, reply["error"]) == (409, "stale_revision"), reply
        assert rail.payload() == payload_kg

with server(STET_MEMORY="256M"):
    assert rail.payload() == 37000
    assert call(200, "GET", rail.wagon, rail.ola)["revision"] == 1002
