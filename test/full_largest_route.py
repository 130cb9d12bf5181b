#!/usr/bin/env python3
"""Checks that the largest route's limits can be lowered when memory is full."""
from crowded import Crowded, branch, spur_limits
from service import call, largest_section, server

sections = [largest_section(n) for n in range(999)]


def edit_spur_30_times():
    first = call(200, "GET", rail.question, rail.ola)["route_revision"]
    for revision in range(first, first + 30):
        call(200, "PUT", f"{rail.route}/sections/Spur", rail.ola, spur_limits(15000) | {"revision": revision})


with server(STET_MEMORY="256M"):
    rail = Crowded(sections)
    rail.fill()
    call(200, "PUT", rail.route, rail.ola, branch(15000, sections) | {"revision": 1})
    assert rail.payload() == 38300
    edit_spur_30_times()
    rail.fill()
    edit_spur_30_times()

with server(STET_MEMORY="256M"):
    edit_spur_30_times()
    rail.fill()
    edit_spur_30_times()
    assert rail.payload() == 38300
