#!/usr/bin/env python3
"""Checks that the built server answers on a very big farm within its limits of time and memory.

Every field is reported twice after each weekly rain, and then the next rain is recorded.
To try another size by hand, pass the numbers of fields and rains.
"""
import concurrent.futures
import datetime
import random
import sys
import time

from built_server import call, signed_in_server

FIELD_COUNT, RAIN_COUNT = map(int, sys.argv[1:] or (600, 60))
FIELDS = range(1, FIELD_COUNT + 1)
KNOWN_RAIN = "2100-01-01T00:00:00Z"
slowest = {}


def timed(export, **arguments):
    began = time.monotonic()
    reply = call(export, **arguments)
    seconds = time.monotonic() - began
    assert seconds < 5, (export, seconds)
    slowest[export] = max(slowest.get(export, 0), seconds)
    return reply


def enter_history():
    """Returns each rain's findings: the day on which each field was first fit, or 3 if it never was."""
    rng, history, reports = random.Random(1), [], []
    for rain in range(RAIN_COUNT):
        rain_day = datetime.date(2025, 1, 1) - datetime.timedelta(weeks=RAIN_COUNT - rain)
        call("rains/record", known_rain=KNOWN_RAIN, at={"earlier": f"{rain_day}T18:00"})
        shares = {field: field / FIELD_COUNT + rng.gauss(0, 0.08) for field in FIELDS}
        history.append({field: 1 + (share > 0.25) + (share > 0.75) for field, share in shares.items()})
        for day in (1, 2):
            at = f"{rain_day + datetime.timedelta(days=day)}T09:00"
            reports += [(field, "fit" if day >= fit_on else "wet", at) for field, fit_on in history[-1].items()]

    def add(report):
        call("reports/add", field_id=report[0], condition=report[1], at={"earlier": report[2]})

    with concurrent.futures.ThreadPoolExecutor(8) as pool:
        list(pool.map(add, reports))
    return history


def dries_before(history, first, second):
    """All of these rains are earlier ones."""
    leads = [fit_on[second] - fit_on[first] for fit_on in history]
    return min(leads) >= 0 and sum(lead > 0 for lead in leads) >= 2


def statuses():
    return [card["status"] for card in timed("board/today")["cards"]]


def check_screens(history):
    middle = FIELD_COUNT // 2
    sooner = [field for field in FIELDS if dries_before(history, field, middle)]
    listed = [it["id"] for it in timed("order/standings")]
    assert sooner and sorted(listed) == list(FIELDS) and set(sooner) <= set(listed[:listed.index(middle)])
    comparisons = timed("order/field_today", id=middle)["comparisons"]
    assert [it["id"] for it in comparisons if it["pace"] == "sooner"] == sooner
    assert len(timed("reports/history", field_id=middle)) == 2 * RAIN_COUNT
    assert len(timed("rain_log/get", id=timed("rains/list")[1]["id"])["rows"]) == FIELD_COUNT

    report = {"condition": "fit", "at": {"earlier": "2025-01-03T09:00"}}
    timed("reports/add", field_id=middle, **report)
    assert [field for field, it in zip(FIELDS, statuses()) if it == "probably_fit"] == sooner
    timed("crews/add", name="Planter")
    seen = {"field_id": sooner[0], "status": "probably_fit"}
    timed("crews/send", seen=seen, crew_id=timed("crews/list")[0]["id"], job="plant")
    timed("reports/withdraw", id=timed("reports/history", field_id=middle)[0]["id"])


def check_next_rain(history):
    before = ["fit" if history[-1][field] <= 2 else "wet" for field in FIELDS]
    assert statuses() == before
    new_rain = {"known_rain": KNOWN_RAIN, "at": {"earlier": "2025-01-01T18:00"}, "missed": []}
    assert timed("rains/opened_by_recording", **new_rain) == []
    timed("rains/record", **new_rain)
    assert statuses() == ["unknown"] * FIELD_COUNT

    rain = timed("rains/latest")
    correction = {"id": rain["id"], "change": {"was": rain["details"], "now": {"at": "2025-01-01T17:00"}}}
    assert timed("rains/opened_by", **correction) == []
    corrected = timed("rains/correct", **correction)
    check_screens(history)

    opened = [it["field_id"] for it in timed("rains/opened_by_deleting", id=rain["id"])]
    assert len(opened) == before.count("fit")
    timed("rains/delete", id=rain["id"], seen=corrected, agreed=opened)
    assert statuses() == before


with signed_in_server():
    for number in FIELDS:
        call("farm_fields/add", details={"name": f"Field {number}", "acres": 80})
    check_next_rain(enter_history())
    print("In ms:", ", ".join(f"{export} {seconds * 1000:.0f}" for export, seconds in slowest.items()))
