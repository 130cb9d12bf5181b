#!/usr/bin/env python3
"""Starts the built server on data that was saved with the types in saved/0003.

In that data, Ola's team has the route Branch and two wagon types, and Boxcar has been edited once.
Both "admin" and "keeper" are admins, and cy@rail.example is in no team.
"""
import pathlib
import shutil

from service import call, log_in, server

shutil.unpack_archive(pathlib.Path(__file__).with_name("saved_at_0003.tar.gz"))

with server(DATA="data"):
    ola = log_in("ola")
    team = "/teams/" + call(200, "GET", "/teams", ola)["items"][0]["id"]
    route_id = call(200, "GET", "/routes", ola)["items"][0]["id"]

    boxcar, flat = call(200, "GET", f"{team}/wagon-types", ola)["items"]
    boxcar_id, _ = boxcar.pop("id"), flat.pop("id")
    assert boxcar == {"name": "Boxcar", "tare_kg": 21700, "axles": 4, "length_mm": 14040, "revision": 1}
    assert flat == {"name": "Flat", "tare_kg": 12000, "axles": 2, "length_mm": 9000, "revision": 1}

    question = f"{team}/payload?route={route_id}&wagon_type={boxcar_id}&speed_kmh=100"
    assert call(200, "GET", question, ola)["payload_kg"] == 58300
    corrected = call(200, "PUT", f"{team}/wagon-types/{boxcar_id}", ola, boxcar | {"tare_kg": 23000})
    assert corrected["revision"] == 2

    call(200, "POST", f"{team}/members", ola, {"name": "cy@rail.example", "role": "member"})
    assert call(200, "GET", question, log_in("cy@rail.example"))["payload_kg"] == 57000

    earlier_admins = [log_in("admin"), log_in("keeper")]
    for token in earlier_admins:
        call(201, "POST", "/invitations", token)

with server(DATA="data", ADMIN_NAME="warden", ADMIN_PASSWORD="warden password"):
    call(201, "POST", "/invitations", log_in("warden"))
    for token in earlier_admins:
        call(403, "POST", "/invitations", token)

    assert call(200, "GET", f"{team}/wagon-types/{boxcar_id}", ola) == corrected
    assert call(200, "GET", question, ola)["payload_kg"] == 57000
