#!/usr/bin/env python3
"""Runs 200 people who'd work on any day of a 26-week roster through the built program.

Each run takes a few seconds. The limit leaves room for a slow machine.
"""
import json
import os
import subprocess
from datetime import date, timedelta

LIMIT_SECONDS = 60
DAYS = [str(date(2027, 1, 11) + timedelta(day)) for day in range(7 * 26)]
ANY_DAY = {"at_most": 2, "days": DAYS}


def make_shop(**wishes):
    return {"shifts": [{"id": f"p{number}-{day}", "date": DAYS[day], "from": "09:00", "to": "17:00",
                        "holder": f"p{number}"}
                       for number in range(200) for day in range(len(DAYS))
                       if (number + day) % 7 < 4],
            "people": [{"name": f"p{number}", "rest_minutes": 660, "weekly_minutes": 2400, **wishes}
                       for number in range(200)]}


def offer(shop, numbers, **wishes):
    """Each of these people offers one shift. Returns those shifts."""
    offered = []
    for number in numbers:
        shift = [shift for shift in shop["shifts"] if shift["holder"] == f"p{number}"][number % 100]
        shop["people"][number]["offers"] = [{"gives": shift["id"], **wishes}]
        offered.append(shift)
    return offered


def run(shop):
    return subprocess.run([os.environ["PROGRAM"], "-"], input=json.dumps(shop), text=True,
                          stdout=subprocess.PIPE, check=True, timeout=LIMIT_SECONDS).stdout


def test_no_offers():
    assert run(make_shop(extra=ANY_DAY)) == run(make_shop())


def test_give_aways(numbers, counts):
    shop = make_shop(extra=ANY_DAY)
    offer(shop, numbers, give_away=True)
    assert f"\nTrades: {counts}\n" in run(shop)


def test_offers_that_stay(numbers, everyones, offered):
    """Nobody has the skill for the offered shifts, so the phones look until trading ends."""
    shop = make_shop(**everyones)
    for shift in offer(shop, numbers, **offered):
        shift["skills"] = ["keys"]
    report = run(shop)
    assert "\nTrades: 0 completed, 0 collided, 0 expired\n" in report
    assert report.count(" keeps ") == len(numbers)


def test_no_two_shifts_alike():
    shop, plain = make_shop(extra=ANY_DAY), make_shop()
    for shift in shop["shifts"] + plain["shifts"]:
        number = int(shift["holder"][1:])
        shift.update({"from": f"09:{number % 60:02}", "to": f"17:{number // 60:02}"})
    assert run(shop) == run(plain)


test_no_offers()
test_no_two_shifts_alike()
test_give_aways(range(10), "10 completed, 22 collided, 0 expired")

# Those who are listed first propose, so here they all compete, and their diaries keep changing.
test_give_aways(range(190, 200), "10 completed, 1279 collided, 0 expired")
test_offers_that_stay(range(10, 200, 20), {"extra": ANY_DAY}, {"give_away": True})
test_offers_that_stay(range(200), {}, {"days": DAYS})
