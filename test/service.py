"""What the scripts here share: the built server, calls to it, and the largest figures."""
import contextlib
import json
import os
import subprocess
import time
import urllib.error
import urllib.request

BILLION = 1_000_000_000


def send(method, path, token=None, body=None, idempotency_key=None):
    headers = {"content-type": "application/json"}
    if idempotency_key:
        headers["idempotency-key"] = idempotency_key
    if token:
        headers["authorization"] = f"Bearer {token}"
    data = None if body is None else json.dumps(body).encode()
    request = urllib.request.Request(os.environ["URL"] + path, data, headers, method=method)
    try:
        reply = urllib.request.urlopen(request, timeout=60)
    except urllib.error.HTTPError as refusal:
        reply = refusal
    text = reply.read().decode("utf-8-sig")
    return reply.status, json.loads(text) if "json" in reply.headers.get("content-type", "") else text


def call(status, method, path, *args, **options):
    got, reply = send(method, path, *args, **options)
    assert got == status, (method, path, got, str(reply)[:300])
    return reply


def log_in(name):
    """Returns their token. Everyone's password is their name, and then the word "password"."""
    return call(200, "POST", "/login", body={"name": name, "password": f"{name} password"})["token"]


def join(admin, name):
    """Invites someone and signs them up. Returns their token."""
    code = call(201, "POST", "/invitations", admin)["code"]
    login = {"name": name, "password": f"{name} password"}
    return call(200, "POST", "/join", body=login | {"code": code})["token"]


def found_track_owner(admin, founder, name="Rail"):
    """Founds a team, and has the admin approve it. Returns the team's path."""
    team_id = call(201, "POST", "/teams", founder, {"name": name})["id"]
    call(200, "PUT", f"/track-owners/{team_id}", admin)
    return f"/teams/{team_id}"


@contextlib.contextmanager
def server(**settings):
    admin = {"ADMIN_NAME": "admin", "ADMIN_PASSWORD": "admin password"}
    process = subprocess.Popen([os.environ["PROGRAM"]], env=os.environ | admin | settings)
    try:
        for _ in range(600):
            with contextlib.suppress(OSError):
                call(200, "GET", "/healthz")
                break
            time.sleep(0.1)
        yield
    finally:
        process.kill()
        process.wait()


def longest_name(n):
    return "\N{STEAM LOCOMOTIVE}" * 96 + f"{n:04}"


def largest_section(n):
    bands = [{"up_to_kmh": 1000 - i, "max_axle_kg": BILLION - 19 + i} for i in range(20)]
    return {"name": longest_name(n), "bands": bands, "max_kg_per_metre": BILLION}
