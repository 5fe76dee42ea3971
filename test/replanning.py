#!/usr/bin/env python3
"""Audits plans that keep published trips, after disruptions and from one period into the next."""
import json
import random
import re
from collections import Counter
from datetime import datetime, timedelta

from airline import START, moved, random_rules, schedule
from audit import EXAMPLE_RULES, read_flights, read_rules
from program import run
from replan_audit import audit_replan, worked


def replan(flights_csv, rules_json, published, start):
    output, saved, *_ = run(flights_csv, rules_json, published, start)
    audit_replan(flights_csv, rules_json, published, start, output, saved)
    assert run(flights_csv, rules_json, saved, start).saved == saved
    return output, saved


def retime(row, start, rng):
    minutes = rng.choice([-121, -120, -30, -5, 0, 5, 10, 30, 120, 121])
    if start and datetime.fromisoformat(row.split(",")[3]) < start and abs(minutes) > 120:
        row = "N" + row  # Its old leg counts as flown, and the audit needs a name for each.
    return moved(row, minutes, longer=rng.choice([-10, 0, 0, 15]))


def disrupt(seed, retimed_share):
    """Returns the output after some changes to flights, and perhaps a lower limit on flying."""
    rng = random.Random(seed)
    flights_csv, rules_json = schedule(rng.randint(2, 4), days=5, seed=seed), random_rules(rng)
    published = run(flights_csv, rules_json).saved

    header, *rows = flights_csv.splitlines(keepends=True)
    left = [row for row in rows if rng.random() < 0.96]
    rules = json.loads(rules_json)
    if rng.random() < 0.3:
        rules["duty"]["max_flying_minutes"] = rng.randint(120, 300)
    elif rng.random() < 0.5:  # The longest flight that a crew rides becomes too long to work.
        flights = read_flights(flights_csv, read_rules(rules_json))
        rides = [flights[name]["minutes"] for name in re.findall(r",ride,(\w+)", published)]
        rules["duty"]["max_flying_minutes"] = max(rides, default=300) - 1
    start = START + timedelta(minutes=5 * rng.randrange(1200)) if seed % 3 else None
    left = [retime(row, start, rng) if rng.random() < retimed_share else row for row in left]
    return replan(header + "".join(left), json.dumps(rules), published, start)[0]


def roll(seed):
    """Plans three weeks one by one as README.md says, and loses no flight by it."""
    whole = schedule(4, days=21, seed=seed)
    rules = read_rules(EXAMPLE_RULES)
    header, *rows = whole.splitlines(keepends=True)
    departs = {name: flight["departs"] for name, flight in read_flights(whole, rules).items()}
    saved, flown = f"trip,duty,role,{header}", set()
    for week in range(3):
        start, end = (START + timedelta(weeks=count, hours=12) for count in [week, week + 1])
        horizon = end + timedelta(minutes=rules["trip"]["max_minutes"])
        part = [row for row in rows if start <= departs[row.split(",")[0]] < horizon]
        _, saved = replan(header + "".join(part), EXAMPLE_RULES, saved, start)
        flown |= {name for name in worked(saved) if start <= departs[name] < end}
    assert flown == worked(run(whole, EXAMPLE_RULES, start=START + timedelta(hours=12)).saved)


if __name__ == "__main__":
    outcomes = ["more work", "isn't scheduled", "it breaks", "it rides", "its crew is at"]
    outcomes += ["retimed, more work", "retimed"]
    seen = Counter()
    for seed in range(200):
        print("seed", seed, flush=True)
        for retimed_share in [0, 0.2]:
            seen.update(re.findall("|".join(outcomes), disrupt(seed, retimed_share)))
    assert all(seen[outcome] for outcome in outcomes), seen

    for seed in range(3):
        roll(seed)
