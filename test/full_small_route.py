#!/usr/bin/env python3
"""Checks that a small route's limits can be lowered when memory is full, even under a low limit."""
from crowded import Crowded, branch, spur_limits
from service import call, server

with server(STET_MEMORY="128M"):
    rail = Crowded()
    rail.fill()
    lowered = spur_limits(18000) | {"revision": 1}
    call(200, "PUT", f"{rail.route}/sections/Spur", rail.ola, lowered, idempotency_key="k")
    assert rail.payload() == 50300

    # This replacement needs a little more room, for its new sections.
    rail.fill_with_wagon_types()
    spans = [{"name": f"Span {n}"} | spur_limits(16000) for n in range(5)]
    call(200, "PUT", rail.route, rail.ola, branch(18000, spans) | {"revision": 2})
    assert rail.payload() == 42300
