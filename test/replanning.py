#!/usr/bin/env python3
"""Audits plans that keep published trips, after disruptions and from one period into the next."""
import csv
import io
import json
import random
import re
from collections import Counter
from datetime import datetime, timedelta

from airline import START, schedule
from audit import EXAMPLE_RULES, audit_period, audit_trip, read_flights, read_rules
from other_rules import random_rules
from program import run


def read_trips(plan_csv):
    """Returns each trip's legs, as a duty, a role and a flight's name."""
    trips = {}
    for row in csv.DictReader(io.StringIO(plan_csv)):
        leg = int(row["duty"]), row["role"], row["flight"]
        trips.setdefault(int(row["trip"]), []).append(leg)
    return trips


def worked(plan_csv):
    legs = [leg for trip in read_trips(plan_csv).values() for leg in trip]
    return {name for _, role, name in legs if role == "work"}


def reason_to_drop(legs, known, uncovered, rules):
    """A pattern for the reason, or None if the trip has to be kept."""
    duties = [[] for _ in range(legs[-1][0])]
    for duty, role, name in legs:
        if name not in known:
            return f"{name} isn't scheduled as saved"
        duties[duty - 1].append((role, known[name]))
    try:
        audit_trip(0, duties, rules)
    except AssertionError:
        return "it breaks [a-z_.]+"
    rides = [name for _, role, name in legs if role == "ride" and name in uncovered]
    return f"it rides {rides[0]}, which is uncovered" if rides else None


def times(flight):
    return flight["departs"], flight["arrives"]


def kept_label(is_retimed, has_more_work):
    return ", ".join(["retimed"] * is_retimed + ["more work"] * has_more_work) or "kept"


def audit_replan(flights_csv, rules_json, published, start, output, saved):
    """Flights may have been canceled, added or retimed, on either side of the start."""
    rules, start = read_rules(rules_json), start or START
    scheduled, was = read_flights(flights_csv, rules), read_flights(published, rules)
    flights = {n: f for n, f in scheduled.items() if f["departs"] >= start}
    past = {n: f for n, f in (was | scheduled).items() if f["departs"] < start}
    before, after = read_trips(published), read_trips(saved)
    known, uncovered = flights | past, set(flights) - worked(saved)
    followed = {
        name: known[name]
        for name in was.keys() & known.keys()
        if abs(known[name]["departs"] - was[name]["departs"]) <= timedelta(minutes=120)
    }
    assert all(times(flight) == times(known[n]) for n, flight in read_flights(saved, rules).items())

    labels, drops = dict.fromkeys(after, "new"), []
    for number, legs in sorted(before.items()):
        flown = [name for _, _, name in legs if name in past and name in followed]
        reason = reason_to_drop(legs, followed, uncovered, rules)
        assert (number in after) == (len(flown) < len(legs) and not reason), number
        if number in after:
            is_retimed = any(times(known[name]) != times(was[name]) for _, _, name in legs)
            labels[number] = kept_label(is_retimed, after[number] != legs)
            for (duty, role, name), now in zip(legs, after[number], strict=True):
                assert now in [(duty, role, name), (duty, role if name in past else "work", name)]
        elif len(flown) < len(legs):
            crew = f"; its crew is at {past[flown[-1]]['to']}" if flown else ""
            drops.append(f"  Trip {number}: {reason}{crew}\n")

    new = [number for number in after if number not in before]
    assert new == [max(before, default=0) + i + 1 for i in range(len(new))]
    assert not any(name in past for number in new for _, _, name in after[number])
    order = [(known[legs[0][2]]["departs"], number) for number, legs in after.items()]
    assert order == sorted(order)
    printed_legs = re.findall(r"^    (work|ride)  (\S+)", output, re.MULTILINE)
    assert printed_legs == [leg[1:] for legs in after.values() for leg in legs]

    tally = f"Trips: {len(after) - len(new):,} kept, {len(drops):,} dropped, {len(new):,} new\n"
    assert output.endswith(tally)
    rest, found = re.subn(f"Dropped trips\n{''.join(drops)}\n", "", output.removesuffix(tally))
    assert found == bool(drops), drops
    audit_period(flights, past, rules, [f"{n} ({label})" for n, label in labels.items()], rest)


def replan(flights_csv, rules_json, published, start):
    output, saved, *_ = run(flights_csv, rules_json, published, start)
    audit_replan(flights_csv, rules_json, published, start, output, saved)
    assert run(flights_csv, rules_json, saved, start).saved == saved
    return output, saved


def moved(row, minutes, longer=0):
    """A schedule's row, for a flight that leaves so much later and takes so much longer."""
    *cells, departs, arrives = row.strip().split(",")
    for time, later in [(departs, minutes), (arrives, minutes + longer)]:
        cells.append((datetime.fromisoformat(time) + timedelta(minutes=later)).isoformat())
    return ",".join(cells) + "\n"


def retime(row, start, rng):
    minutes = rng.choice([-121, -120, -30, -5, 0, 5, 10, 30, 120, 121])
    if start and datetime.fromisoformat(row.split(",")[3]) < start and abs(minutes) > 120:
        row = "N" + row  # Its old leg counts as flown, and the audit needs a name for each.
    return moved(row, minutes, longer=rng.choice([-10, 0, 0, 15]))


def disrupt(seed, retimed_share):
    """Returns the output after some changes to flights, and perhaps a lower limit on flying."""
    rng = random.Random(seed)
    flights_csv, rules_json = schedule(rng.randint(2, 4), days=5, seed=seed), random_rules(rng)
    published = run(flights_csv, rules_json).saved

    header, *rows = flights_csv.splitlines(keepends=True)
    left = [row for row in rows if rng.random() < 0.96]
    rules = json.loads(rules_json)
    if rng.random() < 0.3:
        rules["duty"]["max_flying_minutes"] = rng.randint(120, 300)
    elif rng.random() < 0.5:  # The longest flight that a crew rides becomes too long to work.
        flights = read_flights(flights_csv, read_rules(rules_json))
        rides = [flights[name]["minutes"] for name in re.findall(r",ride,(\w+)", published)]
        rules["duty"]["max_flying_minutes"] = max(rides, default=300) - 1
    start = START + timedelta(minutes=5 * rng.randrange(1200)) if seed % 3 else None
    left = [retime(row, start, rng) if rng.random() < retimed_share else row for row in left]
    return replan(header + "".join(left), json.dumps(rules), published, start)[0]


def roll(seed):
    """Plans three weeks one by one as README.md says, and loses no flight by it."""
    whole = schedule(4, days=21, seed=seed)
    rules = read_rules(EXAMPLE_RULES)
    header, *rows = whole.splitlines(keepends=True)
    departs = {name: flight["departs"] for name, flight in read_flights(whole, rules).items()}
    saved, flown = f"trip,duty,role,{header}", set()
    for week in range(3):
        start, end = (START + timedelta(weeks=count, hours=12) for count in [week, week + 1])
        horizon = end + timedelta(minutes=rules["trip"]["max_minutes"])
        part = [row for row in rows if start <= departs[row.split(",")[0]] < horizon]
        _, saved = replan(header + "".join(part), EXAMPLE_RULES, saved, start)
        flown |= {name for name in worked(saved) if start <= departs[name] < end}
    assert flown == worked(run(whole, EXAMPLE_RULES, start=START + timedelta(hours=12)).saved)


if __name__ == "__main__":
    outcomes = ["more work", "isn't scheduled", "it breaks", "it rides", "its crew is at"]
    outcomes += ["retimed, more work", "retimed"]
    seen = Counter()
    for seed in range(200):
        print("seed", seed, flush=True)
        for retimed_share in [0, 0.2]:
            seen.update(re.findall("|".join(outcomes), disrupt(seed, retimed_share)))
    assert all(seen[outcome] for outcome in outcomes), seen

    for seed in range(3):
        roll(seed)
