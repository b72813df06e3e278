#!/usr/bin/env python3
"""Compares the built server's board with a plain model, over five seasons of a 150-field farm.

The farm then gets a flood of reports, corrected rains, showers and trips, each of which is timed.
"""
import collections
import concurrent.futures
import datetime
import random
import time

from built_server import call, signed_in_server

FIELDS = range(1, 151)
RAIN_COUNT = 100
CHECKS_A_DAY = 40
findings = {}  # By day and field. No field is reported both ways in a day.


def enter_history():
    """Returns the rains after which the first of each pair of fields dried before the second."""
    rng, leads, reports = random.Random(1), collections.defaultdict(set), []
    for rain in reversed(range(RAIN_COUNT)):
        rain_day = datetime.date(2020, 1, 1) + datetime.timedelta(days=10 * rain)
        call("rains/record", known_rain="2030-01-01T00:00:00Z", at={"earlier": f"{rain_day}T18:00"})
        days_to_dry = {field: 1 + field / 30 + rng.uniform(-0.6, 0.6) for field in FIELDS}
        for day in range(1, 6):
            at = f"{rain_day + datetime.timedelta(days=day)}T09:00"
            checked = rng.sample(FIELDS, CHECKS_A_DAY)
            fit = [field for field in checked if day >= days_to_dry[field]]
            wet = [field for field in checked if field not in fit]
            reports += [(field, "fit", at) for field in fit] + [(field, "wet", at) for field in wet]
            for pair in ((first, second) for first in fit for second in wet):
                leads[pair].add(rain)

    findings.update({(at, field): condition for field, condition, at in reports})

    def add(report):
        call("reports/add", field_id=report[0], condition=report[1], at={"earlier": report[2]})

    with concurrent.futures.ThreadPoolExecutor(8) as pool:
        list(pool.map(add, reports))
    return dict(leads)


def expected_status(leads, field, fit, wet):
    def dries_before(first, second):
        return len(leads.get((first, second), ())) >= 2 and (second, first) not in leads

    if field in (fit, wet):
        return "fit" if field == fit else "wet"
    signs = (dries_before(field, fit), dries_before(wet, field))
    return {(True, False): "probably_fit", (False, True): "probably_wet"}.get(signs, "unknown")


def check_board(leads):
    call("rains/record", known_rain="2030-01-01T00:00:00Z", at={"earlier": "2024-01-01T18:00"})
    just_now = {"at": {"just_now": call("farm_zone/time")}, "known_rain": "2030-01-01T00:00:00Z"}
    for field, condition in ((60, "fit"), (100, "wet")):
        call("reports/add", field_id=field, condition=condition, **just_now)
        findings["today", field] = condition

    seconds = []
    for _ in range(5):
        began = time.monotonic()
        board = call("board/today")
        seconds.append(time.monotonic() - began)

    statuses = [card["status"] for card in board["cards"]]
    assert statuses == [expected_status(leads, field, 60, 100) for field in FIELDS], statuses
    assert len(set(statuses)) == 5, "the farm should have a field in each lane"
    print(f"The board took {min(seconds) * 1000:.0f} ms.")
    assert min(seconds) < 1, "an open board is worked out again every two seconds"


def check_flooded_board():
    """A scout's broken or hostile client reports two fields over and over, on one day."""

    def add(number):
        field, condition = ((1, "fit"), (150, "wet"))[number % 2]
        call("reports/add", field_id=field, condition=condition, at={"earlier": "2023-06-01T09:00"})
        findings["2023-06-01T09:00", field] = condition

    with concurrent.futures.ThreadPoolExecutor(8) as pool:
        list(pool.map(add, range(12_000)))

    began = time.monotonic()
    assert len(call("board/today")["cards"]) == len(FIELDS)
    seconds = time.monotonic() - began
    print(f"After the flood, it took {seconds * 1000:.0f} ms.")
    assert seconds < 2, "an open board is worked out again every two seconds"


def check_mistyped_rain():
    """Moving the latest rain back ten years makes the checks from before it count again."""

    def open_fields():
        cards = call("board/today")["cards"]
        return {card["id"]: card["status"] for card in cards if card["is_workable"]}

    call("rains/record", known_rain="2030-01-01T00:00:00Z", at={"just_now": call("farm_zone/time")})
    assert open_fields() == {}
    for rain in call("rains/list")[:2]:
        typed = {"at": f"{int(rain['details']['at'][:4]) - 10}-01-01T18:00"}
        correction = {"id": rain["id"], "change": {"was": rain["details"], "now": typed}}
        before, began = open_fields(), time.monotonic()
        opened = {it["field_id"]: it["status"] for it in call("rains/opened_by", **correction)}
        call("rains/correct", agreed=list(opened), **correction)
        seconds = time.monotonic() - began
        assert opened and opened == {id: it for id, it in open_fields().items() if id not in before}
        print(f"Asking about {len(opened)} fields and saving took {seconds * 1000:.0f} ms.")
        assert seconds < 4, "that works out four boards"


def statuses_after(rains):
    """`rains` has the fields that each missed, by when it stopped. "today" sorts after any date."""
    own = {field: sorted(at for at in rains if field not in rains[at]) for field in FIELDS}
    days, leads, last = collections.defaultdict(list), collections.defaultdict(set), {}
    for (at, field), condition in sorted(findings.items()):
        days[max(rain for rain in own[field] if rain < at), at, condition].append(field)
        if at > own[field][-1]:
            last[field] = (condition, at)
    for (rain, at, condition), fit in days.items():
        for pair in ((first, second) for first in fit for second in days.get((rain, at, "wet"), ())):
            if condition == "fit":
                leads[pair].add(rain)

    def passes(faster, slower):
        earlier = leads.get((faster, slower), set()) - {max(own[faster][-1], own[slower][-1])}
        return len(earlier) >= 2 and (slower, faster) not in leads and own[faster][-1] in own[slower]

    def status(field):
        if field in last:
            return last[field][0]
        fit = any(found[0] == "fit" and passes(field, other) for other, found in last.items())
        wet = any(found == ("wet", "today") and passes(other, field) for other, found in last.items())
        return "unknown" if fit == wet else "probably_fit" if fit else "probably_wet"

    return [status(field) for field in FIELDS]


def check_showers():
    """Each rain of the five seasons is corrected to miss some areas, and one more comes and goes."""
    rng = random.Random(2)
    areas = [[field["id"] for field in area["fields"]] for area in call("farm_fields/by_area")]

    def agree_and_save(question, export, asked, **others):
        began = time.monotonic()
        call(export, agreed=[it["field_id"] for it in call(question, **asked)], **asked, **others)
        seconds = time.monotonic() - began
        assert seconds < 4, "that works out four boards"
        return seconds

    def compare(what, seconds):
        rains = {it["details"]["at"]: set(it["details"]["missed"]) for it in call("rains/list")}
        began = time.monotonic()
        statuses = [card["status"] for card in call("board/today")["cards"]]
        print(f"{what} took {seconds * 1000:.0f} ms, and the board {(time.monotonic() - began) * 1000:.0f}.")
        assert statuses == statuses_after(rains), statuses
        assert "probably_fit" in statuses

    for rain in call("rains/list")[:RAIN_COUNT]:
        typed = rain["details"] | {"missed": sum(rng.sample(areas, rng.randint(1, 5)), [])}
        correction = {"id": rain["id"], "change": {"was": rain["details"], "now": typed}}
        call("rains/correct", agreed=list(FIELDS), **correction)

    shower = {"known_rain": "2030-01-01T00:00:00Z", "at": {"earlier": "2025-01-01T18:00"}, "missed": areas[0] + areas[1]}
    compare("Recording a shower", agree_and_save("rains/opened_by_recording", "rains/record", shower))
    rain = call("rains/latest")
    assert len(call("rain_log/get", id=rain["id"])["missed"]) == 50
    seconds = agree_and_save("rains/opened_by_deleting", "rains/delete", {"id": rain["id"]}, seen=rain["details"])
    compare("Deleting it", seconds)


def check_finished_trips():
    """A crew goes to each field that's probably fit. Every fourth is called back, and the rest finish."""
    likely = [card["id"] for card in call("board/today")["cards"] if card["status"] == "probably_fit"]
    for field in likely:
        call("crews/add", name=f"Crew {field}")
    for field, crew in zip(likely, call("crews/list")):
        call("crews/send", seen={"field_id": field, "status": "probably_fit"}, crew_id=crew["id"], job="plant")

    slowest = 0
    for number, trip in enumerate(call("crews/recent_trips"), start=1):
        outcome, pressed_at = "finished" if number % 4 else "called_back", call("farm_zone/time")
        began = time.monotonic()
        call("crews/end_trip", id=trip["id"], outcome=outcome, pressed_at=pressed_at)
        slowest = max(slowest, time.monotonic() - began)
        crews = [it["crew"] for it in call("reports/history", field_id=trip["field_id"]) if it.get("crew")]
        assert crews == ([trip["crew"]] if outcome == "finished" else []), crews
        if outcome == "finished":
            findings["today", trip["field_id"]] = "fit"

    rains = {it["details"]["at"]: set(it["details"]["missed"]) for it in call("rains/list")}
    began = time.monotonic()
    statuses = [card["status"] for card in call("board/today")["cards"]]
    print(f"Ending {len(likely)} trips took up to {slowest * 1000:.0f} ms each, and the board {(time.monotonic() - began) * 1000:.0f}.")
    assert len(likely) >= 4 and statuses == statuses_after(rains), statuses
    assert slowest < 1, "that works out no board"


with signed_in_server():
    for number in FIELDS:
        call("farm_fields/add", details={"name": f"Field {number}", "acres": 80, "area": f"Area {number % 6}"})
    check_board(enter_history())
    check_flooded_board()
    check_mistyped_rain()
    check_showers()
    check_finished_trips()
