#!/usr/bin/env python3
"""Runs the built server with a far larger lab than is likely, and checks its answers.

Six turbines have the widest range that's allowed, and every level has been tested. The answers are
compared with a plain search in exact fractions, and the longest schedule is planned and approved. A
seventh is disputed at every level, and has the largest sweep taken back. Then each of the server's
queries has to answer in time, or to refuse in time if an argument is enormous.
"""
import json
import os
import random
import re
import subprocess
import time
import urllib.error
import urllib.request
import uuid
from fractions import Fraction
from itertools import combinations
from pathlib import Path

URL = os.environ["URL"]
LEADER = {"email": "leader@example.com", "password": "a-long-test-password"}
POWERS = range(1, 1001)
BANDS = [range(120, 150), range(300, 380), range(520, 530), range(700, 745)]
MOST_SECONDS = 10  # The slowest call takes under two.
browser = urllib.request.build_opener(urllib.request.HTTPCookieProcessor())


def call(name, /, **arguments):
    headers = {"content-type": "application/json", "origin": URL, "idempotency-key": uuid.uuid4().hex}
    request = urllib.request.Request(f"{URL}/_calls/{name}", json.dumps(arguments).encode(), headers)
    began = time.monotonic()
    with browser.open(request, timeout=MOST_SECONDS) as reply:
        body = reply.read()
    print(f"{name}: {time.monotonic() - began:.2f} s, {len(body)} bytes")
    return json.loads(body or "null")


def wait_for_server():
    for _ in range(300):
        try:
            return browser.open(f"{URL}/healthz").close()
        except OSError:
            time.sleep(0.1)
    raise SystemExit("the server didn't start")


def add_turbine(name, rng):
    """Returns the turbine's smooth levels, as efficiencies by power."""
    details = {"name": name, "lowest": POWERS[0], "highest": POWERS[-1]}
    turbine_id = call("turbines/add", details=details)
    smooth = {power: rng.randint(6000, 9600) for power in POWERS if power > 50 and power % 10}
    sweep = [
        {
            "power": power,
            "efficiency": smooth.get(power, 9900) / 100,
            "smoothness": "smooth" if power in smooth else "rough",
            "note": "n" * 300,
        }
        for power in POWERS
    ]
    call("runs/report_sweep", turbine_id=turbine_id, pressure=200, sweep=sweep)
    return smooth


def least_water(turbines, total):
    intakes = (
        Fraction(power, one[power]) + Fraction(total - power, other[total - power])
        for one, other in combinations(turbines.values(), 2)
        for power in one
        if total - power in other
    )
    return min(intakes, default=None)


def water_taken(turbines, pair):
    shares = [(share["turbine"], share["level"]["power"]) for share in (pair["first"], pair["second"])]
    return sum(Fraction(power, turbines[name][power]) for name, power in shares)


def check_lab():
    call("account/sign_in", **LEADER)
    call("pressures/add", pressure=200, label="")
    rng = random.Random(1)
    turbines = {name: add_turbine(name, rng) for name in "ABCDEF"}

    for total in [101, 102, 1001, 1998, 2000]:
        best = call("planner/plan", pressure=200, without=[], total=total).get("best")
        assert (best and water_taken(turbines, best)) == least_water(turbines, total), total

    totals = call("planner/outlook", pressure=200, without=[])["totals"]
    gaps = [total["power"] for total in totals if total["supply"] in ("rough", "untested")]
    assert gaps == [*range(2, 102), 1999, 2000], gaps
    assert len(call("survey/at_pressure", asked=200)["turbines"]) == 6
    assert len(call("logbook/spreadsheet", query={}).splitlines()) == 6001


def fewest_rough(turbines, totals):
    """Tries every move between bands, which is all that the count depends on."""
    def rough_below(power):
        return sum(len(range(band.start, min(band.stop, power))) for band in BANDS)

    below = [rough_below(power) for power in range(POWERS.stop)]
    fewest = {(0,) * len(turbines): 0}
    for total in [*totals, 0]:
        stances = {
            tuple(below[power] if k == i else below[total - power] if k == j else 0 for k in range(len(turbines)))
            for (i, one), (j, other) in combinations(enumerate(turbines), 2)
            for power in one
            if total - power in other
        }
        fewest = {
            to: min(count + sum(abs(a - b) for a, b in zip(at, to)) for at, count in fewest.items())
            for to in stances or [(0,) * len(turbines)]
        }
    return min(fewest.values())


def check_schedule():
    """At another pressure, the six turbines have a few rough bands, and 96 steps are planned."""
    call("pressures/add", pressure=250, label="")
    rng = random.Random(2)
    ids = [turbine["id"] for turbine in call("turbines/list")]
    smooth = {power for power in POWERS if not any(power in band for band in BANDS)}
    for turbine_id in ids:
        sweep = [
            {"power": power, "efficiency": rng.randint(6000, 9600) / 100, "smoothness": "smooth" if power in smooth else "rough"}
            for power in POWERS
        ]
        call("runs/report_sweep", turbine_id=turbine_id, pressure=250, sweep=sweep)

    def add(totals):
        steps = "\n".join(f"{total},1440" for total in totals)
        details = {"name": "Long", "pressure": 250, "turbine_ids": ids, "steps": steps}
        return call("schedules/add", details=details)

    totals = [rng.randint(500, 1500) for _ in range(96)]
    schedule_id = add(totals)
    draft = call("schedule_plans/show", id=schedule_id)
    powers = [(pair["first"]["power"], pair["second"]["power"]) for pair in draft["proposal"]["pairs"]]
    assert [sum(pair) for pair in powers] == totals and all(set(pair) <= smooth for pair in powers)
    assert draft["course"]["figures"]["rough_count"] == fewest_rough([smooth] * len(ids), totals)

    call("schedule_plans/approve", seen=draft["proposal"])
    assert call("schedule_plans/show", id=schedule_id)["course"] == draft["course"]
    assert call("schedules/held_count") == 0

    # Other separators are no change, and a shorter last step is one.
    was = call("schedules/editable", id=schedule_id)
    for steps, is_change in [(was["details"]["steps"].replace(",", ";"), False), (was["details"]["steps"][:-1], True)]:
        details = was["details"] | {"steps": steps}
        assert call("schedules/would_reopen", id=schedule_id, details=details) == is_change
        edited = {"was": was, "now": was | {"details": details}}
        saved = call("schedules/change", id=schedule_id, edited=edited, may_reopen=is_change)
        assert (saved == was) != is_change

    # These have the most pairs, and the gap takes a search for the nearest totals as well.
    return add([1] + [1001] * 95)


def check_disputes():
    """Every level of one more turbine has a smooth run and a rough one, at each of 16 pressures."""
    turbine_id = call("turbines/add", details={"name": "G", "lowest": POWERS[0], "highest": POWERS[-1]})
    pressures = range(300, 316)
    for pressure in pressures:
        call("pressures/add", pressure=pressure, label="")
        for smoothness in ["smooth", "rough"]:
            run = {"efficiency": 90, "smoothness": smoothness}
            sweep = [run | {"power": power, "note": f"{pressure} {power}"} for power in POWERS]
            call("runs/report_sweep", turbine_id=turbine_id, pressure=pressure, sweep=sweep)

    notes = [[run["note"] for run in dispute["reports"]] for dispute in call("disputes/list")]
    assert notes == [[f"{pressure} {power}"] for pressure in pressures for power in POWERS]
    return turbine_id


def check_sweeps(turbine_id):
    """The largest sweep is pasted on top of the disputed ones, and taken back with the longest reason."""
    place = {"turbine_id": turbine_id, "pressure": 300}
    before = call("survey/at_pressure", asked=300)
    run = {"efficiency": 50, "smoothness": "smooth", "note": "n" * 300}
    call("runs/report_sweep", **place, sweep=[run | {"power": power} for power in POWERS])
    assert call("survey/at_pressure", asked=300) != before

    assert call("sweeps/take_back", seen=call("sweeps/own", **place)[0]["version"], reason="r" * 300) == 1000
    assert [sweep["standing_count"] for sweep in call("sweeps/own", **place)] == [0, 1000, 1000]
    assert call("survey/at_pressure", asked=300) == before


def every_query(turbine_id, schedule_id):
    """Returns arguments for each query that the server exports, so that a new one can't be missed."""
    logbook = {"query": {"search": "n", "filter": "pressure:200", "sort": "turbine"}}
    details = {"name": "Long", "pressure": 250, "turbine_ids": [turbine_id], "steps": "2000,1440\n" * 96}
    queries = {
        "account/me": {},
        "disputes/count": {},
        "disputes/list": {},
        "logbook/page": logbook,
        "logbook/spreadsheet": logbook,
        "people/list": {},
        "planner/outlook": {"pressure": 200, "without": []},
        "planner/plan": {"pressure": 200, "without": [], "total": 1001},
        "pressures/list": {},
        "runs/at_level": {"turbine_id": turbine_id, "pressure": 300, "power": 1},
        "schedule_plans/show": {"id": schedule_id},
        "schedules/editable": {"id": schedule_id},
        "schedules/held_count": {},
        "schedules/list": {},
        "schedules/would_reopen": {"id": schedule_id, "details": details},
        "survey/at_pressure": {"asked": 200},
        "sweeps/own": {"turbine_id": turbine_id, "pressure": 300},
        "turbines/list": {},
    }
    sources = (Path(__file__).resolve().parent.parent / "src").glob("*.stet")
    exported = {
        f"{source.stem}/{name}"
        for source in sources
        for name in re.findall(r"^export query (\w+)", source.read_text("utf-8"), re.MULTILINE)
    }
    assert queries.keys() == exported, queries.keys() ^ exported
    return queries


def inflated(value):
    """Yields the value with each text or list in it, in turn, as large as a request can carry."""
    items = [f"pressure:{number}" for number in range(100_000)]
    if isinstance(value, str):
        yield from (separator.join(items) for separator in ", ")
    elif isinstance(value, list):
        yield items[:50_000]
    elif isinstance(value, dict):
        for key, part in value.items():
            yield from (value | {key: large} for large in inflated(part))


def check_speed(turbine_id, schedule_id):
    for name, arguments in every_query(turbine_id, schedule_id).items():
        call(name, **arguments)
        for large in inflated(arguments):
            try:
                call(name, **large)
            except urllib.error.HTTPError as refusal:
                # An enormous id is simply not found.
                is_missing = refusal.code == 404 and "id" in arguments
                assert refusal.code in (400, 413) or is_missing, (name, refusal.code)


settings = {"ADMIN_EMAIL": LEADER["email"], "ADMIN_PASSWORD": LEADER["password"]}
server = subprocess.Popen([os.environ["PROGRAM"]], env=os.environ | settings)
try:
    wait_for_server()
    check_lab()
    schedule_id = check_schedule()
    turbine_id = check_disputes()
    check_sweeps(turbine_id)
    check_speed(turbine_id, schedule_id)
finally:
    server.terminate()
    server.wait()
