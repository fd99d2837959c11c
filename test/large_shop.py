#!/usr/bin/env python3
"""Runs a large shop on a bad network through the built program, and checks the printed roster.

It then does the same with whole days, give-aways and extra shifts, and then with withdrawals too.
Its optional arguments are the number of people, and the replacements that each offer accepts.
"""
import json
import os
import random
import re
import subprocess
import sys
from collections import Counter
from datetime import datetime, timedelta

REST_MINUTES = 660
WEEKLY_MINUTES = 1900
FIRST_MONDAY = datetime(2027, 1, 11)


def make_shop(people_count, accepts_count):
    """Everyone starts within their limits, with four shifts in each of four weeks."""
    rng = random.Random(1)
    shifts, people, spans = [], [], {}
    for number in range(people_count):
        name = f"p{number}"
        skills = rng.sample(["till", "keys", "bakery"], 2)
        for day in [week * 7 + weekday for week in range(4) for weekday in rng.sample(range(7), 4)]:
            start = FIRST_MONDAY + timedelta(days=day, hours=rng.choice([6, 9, 12]))
            end = start + timedelta(hours=rng.choice([4, 6, 7]))
            shift_id = f"s{len(shifts)}"
            spans[shift_id] = (start, end)
            shifts.append({"id": shift_id, "date": f"{start:%F}", "from": f"{start:%R}",
                           "to": f"{end:%R}", "holder": name, "skills": [rng.choice(skills)]})
        people.append({"name": name, "skills": skills, "rest_minutes": REST_MINUTES,
                       "weekly_minutes": WEEKLY_MINUTES, "offers": [], "outages": []})

    offered = rng.sample(shifts, len(shifts) // 3)
    for shift in offered:
        wanted = [other["id"] for other in rng.sample(offered, accepts_count)
                  if other["holder"] != shift["holder"]]
        people[int(shift["holder"][1:])]["offers"].append({"gives": shift["id"], "accepts": wanted})
    for person in rng.sample(people, people_count // 2):
        start = rng.randrange(120)
        person["outages"].append({"kind": rng.choice(["crash", "offline"]), "from_seconds": start,
                                  "until_seconds": start + rng.randrange(1, 300)})

    network = {"max_delay_ms": 3000, "loss_percent": 15, "duplicate_percent": 10}
    crash = {"kind": "crash", "from_seconds": 40, "until_seconds": 55}
    return {"shifts": shifts, "people": people, "network": network, "store_outages": [crash]}, spans


def add_chains(shop):
    """Offers accept three days in place of most of their lists, and half are give-aways."""
    rng = random.Random(2)
    dates = sorted({shift["date"] for shift in shop["shifts"]})
    for person in shop["people"]:
        for offer in person["offers"]:
            offer.update(accepts=offer["accepts"][:3], days=rng.sample(dates, 3),
                         give_away=rng.random() < 0.5)
        if rng.random() < 0.3:
            person["extra"] = {"at_most": rng.choice([1, 2, 2**63 - 1]),
                               "days": rng.sample(dates, 5)}


def add_withdrawals(shop):
    """A third of the offers are withdrawn: at once, among the circles or among the chains."""
    rng = random.Random(3)
    for person in shop["people"]:
        for offer in person["offers"]:
            if rng.random() < 1 / 3:
                offer["withdraw_seconds"] = rng.choice([0, 10, 20, 40, 450, 460, 480])


def covers(wishes, shift):
    return shift["id"] in wishes.get("accepts", []) or shift["date"] in wishes.get("days", [])


def completed_parts(report):
    parts, is_completed = set(), False
    for line in report.split("\n\n")[1].splitlines()[1:]:
        if not line.startswith("    "):
            is_completed = line.split()[1] == "completed"
        elif is_completed:
            parts.add(line.strip().split("; withdrawn too late")[0])
    return parts


def check(shop, spans, report):
    rows = [line.split() for line in report.split("\n\n")[0].splitlines()[1:]]
    assert sorted(row[2] for row in rows) == sorted(spans), "each shift is listed once"
    shifts = {shift["id"]: shift for shift in shop["shifts"]}
    held = {person["name"]: [] for person in shop["people"]}
    for row in rows:
        held[row[3]].append(row[2])
    starting_counts = Counter(shift["holder"] for shift in shop["shifts"])
    parts = completed_parts(report)
    withdrawn = dict(re.findall(r"keeps (\S+)\n    withdrawn at (\d+)\.0s\n(?!    )", report))

    for person in shop["people"]:
        name, mine = person["name"], sorted(held[person["name"]], key=spans.get)
        given = [offer for offer in person["offers"] if offer["gives"] not in mine]
        taken = [shift for shift in mine if shifts[shift]["holder"] != name]
        given_away = [offer for offer in given if f"{name}: gives away {offer['gives']}" in parts]
        picked_up = [shift for shift in taken if f"{name}: picks up {shift}" in parts]
        assert len(mine) == starting_counts[name] - len(given_away) + len(picked_up), name
        assert len(given) - len(given_away) == len(taken) - len(picked_up), name
        assert all(offer.get("give_away") for offer in given_away), name
        assert len(picked_up) <= person.get("extra", {"at_most": 0})["at_most"], name
        assert all(offer.get("withdraw_seconds") != 0 for offer in given), name
        for offer in person["offers"]:
            is_withdrawn = "withdraw_seconds" in offer and offer not in given
            expected = str(offer["withdraw_seconds"]) if is_withdrawn else None
            assert withdrawn.get(offer["gives"]) == expected, offer
        for shift in taken:
            wishes = [person["extra"]] if shift in picked_up else given
            assert any(covers(entry, shifts[shift]) for entry in wishes), (name, shift)
            assert set(shifts[shift]["skills"]) <= set(person["skills"]), (name, shift)
        for earlier, later in zip(mine, mine[1:]):
            assert spans[later][0] - spans[earlier][1] >= timedelta(minutes=REST_MINUTES), name
        weeks = Counter()
        for start, end in map(spans.get, mine):
            weeks[start.isocalendar()[1]] += (end - start).seconds // 60
        assert max(weeks.values()) <= WEEKLY_MINUTES, name

    assert any(row[3] != shifts[row[2]]["holder"] for row in rows), "nothing was traded"
    assert "undecided" not in report and "behind" not in report


def run(shop, spans):
    report = subprocess.run([os.environ["PROGRAM"], "-"], input=json.dumps(shop), text=True,
                            stdout=subprocess.PIPE, check=True).stdout
    check(shop, spans, report)
    print(len(spans), "shifts.", report.split("\n\n")[1].splitlines()[0])
    return report


def main():
    people_count, accepts_count = map(int, sys.argv[1:] or [200, 30])
    shop, spans = make_shop(people_count, accepts_count)
    run(shop, spans)
    add_chains(shop)
    assert any("picks up" in part for part in completed_parts(run(shop, spans)))
    add_withdrawals(shop)
    assert "had withdrawn the offer" in run(shop, spans)


main()
