#!/usr/bin/env python3
"""Plans, keeps and audits weeks of short, frequent flights, which mustn't be slow to plan."""
import itertools
import json
import random

from airline import schedule
from audit import EXAMPLE_RULES, audit
from program import run

ISLANDS = ["AMS", "A", "B", "C"]
HEADER = "flight,from,to,departs,arrives\n"

# The shuttles' week as it was planned before src/reach.stet thinned crowds, which took minutes.
# Being quicker may cost up to 1% more, but no coverage.
UNTHINNED_CENTS, UNTHINNED_UNCOVERED = 118_281_191, 36


def row(name, here, there, day, departs, minutes):
    times = [f"2027-03-{day:02}T{t // 60:02}:{t % 60:02}+01:00" for t in (departs, departs + minutes)]
    return ",".join([name, here, there, *times]) + "\n"


def shuttles(days):
    """Every airport has a flight to each other one, every 20 minutes."""
    return HEADER + "".join(
        row(f"{here}{there}{day}-{departs}", here, there, day, departs, 20)
        for day in range(1, days + 1)
        for here, there in itertools.permutations(ISLANDS, 2)
        for departs in range(360, 1260, 20)
    )


def hoppers(rng):
    """Aircraft that hop at random among a few airports for a week, and rules to go with them."""
    airports, rows = ["AMS", *"ABCDE"[: rng.randint(2, 5)]], []
    for _ in range(rng.randint(14, 18)):
        here = "AMS"
        for day in range(1, 8):
            now = 360 + rng.randrange(60)
            while now < 1260:
                there = rng.choice([airport for airport in airports if airport != here])
                minutes = rng.randint(15, 30)
                rows.append(row(f"H{len(rows)}", here, there, day, now, minutes))
                here, now = there, now + minutes + rng.randint(10, 25)

    rules = json.loads(EXAMPLE_RULES)
    rules["connection"]["min_minutes"] = rng.randint(0, 15)
    rules["duty"]["max_flights"] = rng.choice([5, 10, 100])
    return HEADER + "".join(rows), rules


def plan_and_keep(flights_csv, rules, most_seconds):
    rules_json = json.dumps(rules)
    afresh = run(flights_csv, rules_json)
    assert afresh.cpu_seconds <= most_seconds, (afresh.cpu_seconds, most_seconds)
    again = run(flights_csv, rules_json, afresh.saved)
    assert again.cpu_seconds <= most_seconds, (again.cpu_seconds, most_seconds)
    assert again.saved == afresh.saved
    return audit(flights_csv, rules_json, afresh.output)


if __name__ == "__main__":
    # An ordinary week of about as many flights sets the pace, whatever the machine.
    most_seconds = 2.5 * run(schedule(120, days=7), EXAMPLE_RULES).cpu_seconds
    rules = json.loads(EXAMPLE_RULES)
    rules["connection"]["min_minutes"] = 10

    uncovered, cents = plan_and_keep(shuttles(7), rules, most_seconds)
    assert uncovered == UNTHINNED_UNCOVERED and cents <= UNTHINNED_CENTS * 1.01, (uncovered, cents)

    for seed in range(3):
        print("seed", seed, flush=True)
        plan_and_keep(*hoppers(random.Random(seed)), most_seconds)
