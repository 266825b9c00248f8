#!/usr/bin/env python3
"""Runs the built server with the largest network, route and memory that it allows."""
import json
import os
import subprocess
import time
import urllib.error
import urllib.request
from concurrent.futures import ThreadPoolExecutor
from datetime import datetime, timedelta, timezone

# The network is a grid, and the route runs along its first row.
COLUMNS, ROWS, MAX_ROADS, CAPACITY = 5001, 21, 200_000, 1000
ADMIN = {"name": "boss", "password": "a long password"}


def start():
    settings = {"ADMIN_NAME": ADMIN["name"], "ADMIN_PASSWORD": ADMIN["password"]}
    server = subprocess.Popen(
        [os.environ["PROGRAM"]], env=os.environ | settings, stdout=subprocess.PIPE
    )
    assert server.stdout.readline(), "the server didn't start"
    return server


def post(path, body, token=None, method="POST"):
    headers = {"content-type": "application/json"}
    if token:
        headers["authorization"] = f"Bearer {token}"
    data = None if body is None else json.dumps(body).encode()
    request = urllib.request.Request(os.environ["URL"] + path, data, headers, method=method)
    try:
        reply = urllib.request.urlopen(request, timeout=60)
    except urllib.error.HTTPError as refusal:
        reply = refusal
    return reply.status, json.loads(reply.read() or "null")


def road(name, start, end):
    return {"id": name, "from": start, "to": end, "length_m": 1000}


def grid():
    for row in range(ROWS):
        for column in range(COLUMNS):
            here = f"j{row}-{column}"
            if column > 0:
                yield road(f"east{row}-{column - 1}", f"j{row}-{column - 1}", here)
            if row > 0:
                yield road(f"south{row}-{column}", f"j{row - 1}-{column}", here)


def enter_network(token):
    roads = list(grid())
    for first in range(0, MAX_ROADS, 1000):
        assert post("/roads", {"roads": roads[first : first + 1000]}, token)[0] == 204
    assert post("/roads", {"roads": [roads[MAX_ROADS]]}, token)[0] == 409


def report(token, column, kind, **times):
    body = {"road": f"east0-{column}", "at_m": 500, "hazard": {"kind": kind}} | times
    return post("/notices", body, token)[0]


def vote(token, notice, verdict, seen_at):
    body = {"verdict": verdict, "road": notice["road"], "at_m": 500, "seen_at": seen_at.isoformat()}
    return post(f"/notices/{notice['id']}/vote", body, token, "PUT")


def check_in(token, stored, timing=None):
    unit = {
        "route": {"from": "j0-0", "roads": [f"east0-{column}" for column in range(COLUMNS - 1)]},
        "truck": {"height_cm": 400, "weight_kg": 36_000},
        "capacity": CAPACITY,
        "stored": stored,
        "timing": timing,
    }
    began = time.monotonic()
    status, load = post("/check-in", unit, token)
    print(f"a check-in took {time.monotonic() - began:.2f} s")
    assert status == 200, load
    return load


server = start()
try:
    boss = post("/login", ADMIN)[1]["token"]
    ann = post("/join", ADMIN | {"name": "ann"})[1]["token"]
    enter_network(boss)
    assert report(boss, 0, "parking_full") == 201
    for column in range(2, COLUMNS, 5):
        assert report(ann, column, "closure") == 201
    assert report(ann, 1, "closure") == 409

    load = check_in(ann, [])
    assert load["left_out"] == {"hazards": 0, "tips": 1}
    turnoffs = [added["detour"]["turnoff"] for added in load["add"]]
    assert turnoffs == [f"j0-{column}" for column in range(2, COLUMNS, 5)]

    # All of it is really on the disk, and several units can check in at once.
    server.kill()
    server.wait()
    server = start()
    stored = [{"id": added["id"], "version": added["version"]} for added in load["add"]]
    with ThreadPoolExecutor(8) as units:
        for again in units.map(lambda _: check_in(ann, stored), range(8)):
            assert again["add"] == [] and again["remove"] == []

    # If the truck can only leave the first row at its ends, each notice's detour has 5,002 roads.
    for first in range(1, COLUMNS - 1, 1000):
        columns = range(first, min(first + 1000, COLUMNS - 1))
        too_low = [road(f"south1-{c}", f"j0-{c}", f"j1-{c}") | {"clearance_cm": 300} for c in columns]
        assert post("/roads", {"roads": too_low}, boss)[0] == 204
    detours = [added["detour"] for added in check_in(ann, stored)["add"]]
    assert [len(d["roads"]) + d["unlisted_roads"] for d in detours] == [COLUMNS + 1] * CAPACITY

    # With a short way round every other road, each warning moves back past all the earlier detours.
    limits = {"clearance_cm": 300, "limit_kg": 7500}
    roads = [road(f"south1-{c}", f"j0-{c}", f"j1-{c}") | {"length_m": 1} for c in range(COLUMNS)]
    roads += [road(f"east0-{c}", f"j0-{c}", f"j0-{c + 1}") | limits for c in range(0, COLUMNS - 1, 2)]
    for first in range(0, len(roads), 1000):
        assert post("/roads", {"roads": roads[first : first + 1000]}, boss)[0] == 204
    load = check_in(ann, [])
    assert [added["warn_at"] for added in load["add"]] == [{"road": "east0-0", "at_m": 0}] * CAPACITY
    assert load["left_out"] == {"hazards": 5000, "tips": 1}
    assert len({added["spot"]["road"] for added in load["add"]}) == CAPACITY, "a spare took a slot"

    # At 100 km/h the truck could get to column 2,501 just as these closures end. They're on roads that
    # had no hazard, and the last 500 are too far to matter.
    leaves_at = datetime.now(timezone.utc) + timedelta(days=1)
    ends_at = (leaves_at + timedelta(hours=25, seconds=36)).isoformat()
    columns = [c for c in range(1, COLUMNS - 1, 2) if c % 5 != 2]
    for column in columns[501:1500]:
        assert report(boss, column, "closure", ends_at=ends_at) == 201
    arrives_by = (leaves_at + timedelta(days=7)).isoformat()
    timing = {"leaves_at": leaves_at.isoformat(), "top_speed_kmh": 100, "arrives_by": arrives_by}
    assert check_in(ann, [])["left_out"]["hazards"] == 5999
    with ThreadPoolExecutor(8) as units:
        for timed in units.map(lambda _: check_in(ann, [], timing), range(8)):
            assert timed["left_out"]["hazards"] == 5499

    # Ann withdraws all that her full unit holds. They still count toward her quota.
    began = time.monotonic()
    for held in stored:
        assert post(f"/notices/{held['id']}/withdraw", None, ann)[0] == 200
    print(f"{len(stored)} withdrawals took {time.monotonic() - began:.2f} s")
    assert check_in(ann, stored)["remove"] == [{"id": h["id"], "reason": "withdrawn"} for h in stored]
    status, refusal = post("/notices", {"road": "east1-0", "at_m": 0, "hazard": {"kind": "closure"}}, ann)
    assert status == 409 and "1,000 notices" in refusal["message"], refusal

    # Bob fills his quota with closures that he retracts on the same pass. His copies bring none back,
    # but Cat's later confirmations do.
    bob, cat = (post("/join", ADMIN | {"name": name})[1]["token"] for name in ["bob", "cat"])
    seen_at = datetime.now(timezone.utc) - timedelta(hours=1)
    began = time.monotonic()
    for column in range(CAPACITY):
        sent = {"road": f"east9-{column}", "at_m": 500, "hazard": {"kind": "closure"}}
        sent["seen_at"] = seen_at.isoformat()
        notice = post("/notices", sent, bob)[1]
        assert vote(bob, notice, "dispute", seen_at)[1]["status"] == "retracted"
        assert post("/notices", sent, bob)[1]["error"] == "outdated"
        assert vote(cat, notice, "confirm", seen_at + timedelta(minutes=1))[0] == 201
    print(f"{4 * CAPACITY} reports and votes took {time.monotonic() - began:.2f} s")

    # The route becomes one side of a divided highway whose last road is too low. The other side leads
    # back from there to the first junction, and only that one has a way round.
    last, one_way, too_low = COLUMNS - 1, {"one_way": True}, {"clearance_cm": 300}
    roads = [road(f"east0-{c}", f"j0-{c}", f"j0-{c + 1}") | one_way for c in range(last)]
    roads[-1] |= too_low
    roads += [road(f"east1-{c}", f"j1-{c + 1}", f"j1-{c}") | one_way for c in range(last - 1)]
    roads += [road(f"south1-{c}", f"j0-{c}", f"j1-{c}") | too_low for c in range(1, last - 1)]
    roads += [road(f"south2-{c}", f"j1-{c}", f"j2-{c}") | too_low for c in range(last)]
    roads += [road(f"east1-{last - 1}", "j0-0", "j2-0")]
    for first in range(0, len(roads), 1000):
        assert post("/roads", {"roads": roads[first : first + 1000]}, boss)[0] == 204
    after_closures = timing | {"leaves_at": ends_at}
    added, tip = check_in(ann, [], after_closures)["add"]
    assert added["detour"]["turnoff"] == "j0-0" and tip["advice"] == "tip"
    assert len(added["detour"]["roads"]) == 500 and added["detour"]["unlisted_roads"] == last + 3 - 500

    server.terminate()
    assert server.wait(30) == 0, "the server didn't stop cleanly"
finally:
    server.kill()
