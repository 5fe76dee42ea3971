"""Reads a printed plan as a scheduler would, and checks each line against the input files.

It follows README.md, and shares nothing with the program. It needs flight numbers to be unique.
"""
import csv
import io
import itertools
import json
import math
import re
from datetime import datetime, timedelta, timezone
from fractions import Fraction
from pathlib import Path
from zoneinfo import ZoneInfo

import uncoverable

MOST_FLIGHTS_TO_SURVEY = 1000  # Beyond this, finding what can't be covered takes too long.

# The example's zones are left out, since made-up airlines have offsets of their own.
EXAMPLE = Path(__file__).resolve().parent.parent / "examples" / "rules.json"
EXAMPLE_RULES = json.dumps(json.loads(EXAMPLE.read_text()) | {"time_zones": {}})

# What a setting means if it's left out.
DEFAULTS = {
    "connection": {"min_minutes_at": {}, "max_minutes": math.inf},
    "duty": {"shorter": [], "max_flying_minutes": math.inf, "max_flights": math.inf},
    "rest": {"max_minutes": math.inf, "at_least_previous_duty": False},
    "trip": {"max_flying_minutes": math.inf},
    "pay": {"ride_percent": 100, "min_minutes_per_duty": 0, "duty_percent": 0, "away_percent": 0},
    "expenses": {"hotel_night_at": {}, "allowance_per_hour": 0},
}


def minutes(start, end):
    return (end - start) // timedelta(minutes=1)


def length(count):
    return f"{count // 60}:{count % 60:02}"


def on_clocks(time, airport, rules):
    """The same instant, at the fixed offset that the airport's zone has then, if it has a zone."""
    if airport not in rules["time_zones"]:
        return time
    offset = time.astimezone(ZoneInfo(rules["time_zones"][airport])).utcoffset()
    return time.astimezone(timezone(offset))


def local(time):
    return time.strftime("%Y-%m-%d %H:%M")


def money(cents):
    return f"{cents // 100:,}.{cents % 100:02}"


def share(count, percent):
    return math.ceil(Fraction(count * percent, 100))


def hourly(rate, count):
    return math.floor(Fraction(rate * 100 * count, 60) + Fraction(1, 2))


def noun(count, one, many=None):
    return f"{count:,} {one if count == 1 else many or one + 's'}"


def cells(flight):
    return (
        f"{flight['flight']} {flight['from']} {local(flight['departs'])} {flight['to']} "
        f"{local(flight['arrives'])} {length(flight['minutes'])}"
    )


def audit_duty(number, legs, rules):
    """Returns the duty's lines, its report and release times, and its minutes flown and earned."""
    duty, connection, pay = rules["duty"], rules["connection"], rules["pay"]
    report, release = legs[0][1]["report"], legs[-1][1]["release"]
    on_duty = minutes(report, release)
    worked = [flight["minutes"] for role, flight in legs if role == "work"]
    ridden = sum(flight["minutes"] for role, flight in legs if role == "ride")

    assert on_duty <= duty["max_minutes"]
    assert sum(worked) <= duty["max_flying_minutes"] and len(worked) <= duty["max_flights"]
    for window in duty["shorter"]:
        start, end, now = window["reporting_from"], window["before"], report.strftime("%H:%M")
        if start <= now < end if start < end else not end <= now < start:
            assert on_duty <= window["max_minutes"]
    for (_, inbound), (_, outbound) in zip(legs, legs[1:]):
        assert minutes(inbound["arrives"], outbound["departs"]) <= connection["max_minutes"]

    earned = max(
        sum(worked) + share(ridden, pay["ride_percent"]),
        share(on_duty, pay["duty_percent"]),
        pay["min_minutes_per_duty"],
    )
    heading = (
        f"Duty {number}: report {local(report)}, release {local(release)}, "
        f"{length(on_duty)} on duty, {length(sum(worked))} flying"
    )
    lines = [heading] + [f"{role} {cells(flight)}" for role, flight in legs]
    return lines, report, release, sum(worked), earned


def audit_trip(number, duties, rules):
    """Returns the lines that a trip should print, and its four costs in cents."""
    connection, rest, expenses = rules["connection"], rules["rest"], rules["expenses"]
    legs = [leg for duty in duties for leg in duty]
    base = legs[0][1]["from"]
    assert base in rules["bases"] and legs[-1][1]["to"] == base
    assert any(role == "work" for role, _ in legs)
    for (_, inbound), (_, outbound) in zip(legs, legs[1:]):
        assert inbound["to"] == outbound["from"]
        needed = connection["min_minutes_at"].get(inbound["to"], connection["min_minutes"])
        assert minutes(inbound["arrives"], outbound["departs"]) >= needed

    texts, reports, releases, flown, earned = zip(
        *(audit_duty(i + 1, duty, rules) for i, duty in enumerate(duties))
    )
    lines, hotels = list(texts[0]), 0
    for i in range(1, len(duties)):
        airport, rested = duties[i][0][1]["from"], minutes(releases[i - 1], reports[i])
        assert airport != base and rest["min_minutes"] <= rested <= rest["max_minutes"]
        if rest["at_least_previous_duty"]:
            assert rested >= minutes(reports[i - 1], releases[i - 1])
        nights = math.ceil(rested / 1440)
        hotels += int(100 * nights * expenses["hotel_night_at"].get(airport, expenses["hotel_night"]))
        lines.append(f"Layover in {airport}: {length(rested)} rest, {noun(nights, 'hotel night')}")
        lines += texts[i]

    away, limits = minutes(reports[0], releases[-1]), rules["trip"]
    assert away <= limits["max_minutes"] and len(duties) <= limits["max_duties"]
    assert sum(flown) <= limits["max_flying_minutes"]

    paid = max(sum(earned), share(away, rules["pay"]["away_percent"]))
    wages = hourly(rules["pay"]["per_hour"], paid)
    allowance = hourly(expenses["allowance_per_hour"], away)
    fares = int(100 * expenses["ride"]) * sum(role == "ride" for role, _ in legs)
    costs = [wages, allowance, hotels, fares]
    heading = (
        f"Trip {number} from {base}: {noun(len(duties), 'duty', 'duties')}, "
        f"{length(away)} away, cost {money(sum(costs))}"
    )
    footing = (
        f"Pay {money(wages)} for {length(paid)}, allowance {money(allowance)}, "
        f"hotels {money(hotels)}, rides {money(fares)}"
    )
    return [heading] + lines + [footing], costs


def uncovered_lines(flights, rules):
    """Returns the line for each flight that can't be covered, by the flight's name."""
    plain = [
        uncoverable.Flight(
            name,
            flight["from"],
            flight["to"],
            int(flight["departs"].timestamp()) // 60,
            int(flight["arrives"].timestamp()) // 60,
            flight["report"].hour * 60 + flight["report"].minute,
        )
        for name, flight in flights.items()
    ]
    reasons = uncoverable.obstacles(plain, rules)
    return {name: f"{cells(flights[name])} {reason}" for name, reason in reasons.items()}


def read_rules(rules_json):
    rules = {"time_zones": {}} | json.loads(rules_json, parse_float=Fraction)
    for section, defaults in DEFAULTS.items():
        rules[section] = defaults | rules[section]
    return rules


def read_flights(flights_csv, rules):
    flights = {row["flight"]: row for row in csv.DictReader(io.StringIO(flights_csv))}
    for flight in flights.values():
        for key, airport, edge, later in [
            ("departs", flight["from"], "report", -rules["duty"]["report_minutes"]),
            ("arrives", flight["to"], "release", rules["duty"]["release_minutes"]),
        ]:
            written = datetime.fromisoformat(flight[key].replace("Z", "+00:00"))
            flight[key] = on_clocks(written, airport, rules)
            flight[edge] = on_clocks(written + timedelta(minutes=later), airport, rules)
        flight["minutes"] = minutes(flight["departs"], flight["arrives"])
    return flights


def audit(flights_csv, rules_json, output):
    """Returns how many flights are uncovered, and the total cost in cents."""
    rules = read_rules(rules_json)
    return audit_period(read_flights(flights_csv, rules), {}, rules, itertools.count(1), output)


def audit_period(flights, past, rules, numbers, output):
    """The same for a plan whose trips have these numbers, and may have `past` flights too."""
    known = flights | past
    *blocks, summary = [
        [" ".join(line.split()) for line in block.splitlines()] for block in output.split("\n\n")
    ]
    listed = []
    if blocks and blocks[-1][0] == "Uncovered flights":
        listed = blocks.pop()[1:]
    uncovered = [line.split()[0] for line in listed]
    if len(flights) <= MOST_FLIGHTS_TO_SURVEY:
        expected = uncovered_lines(flights, rules)
        for block in blocks:
            if block[2].split()[1] in past:  # A crew that's under way needn't be reached.
                for line in block:
                    expected.pop(line.split()[1], None)
        assert sorted(listed) == sorted(expected.values()), set(listed) ^ set(expected.values())

    legs, totals = {"work": [], "ride": []}, [0, 0, 0, 0]
    openers = [block[2].split()[1] for block in blocks]
    for number, block in zip(numbers, blocks):
        duties = []
        for word, name, *_ in map(str.split, block):
            if word == "Duty":
                duties.append([])
            elif word in legs:
                duties[-1].append((word, known[name]))
                legs[word].append(name)
        lines, costs = audit_trip(number, duties, rules)
        assert lines == block, (lines, block)
        totals = [a + b for a, b in zip(totals, costs)]

    covered = [name for name in legs["work"] if name not in past]
    assert sorted(covered + uncovered) == sorted(flights)
    assert set(legs["ride"]) <= {*covered, *past}
    for names in openers, uncovered:
        departures = [known[name]["departs"] for name in names]
        assert departures == sorted(departures), names
    nights = sum(map(int, re.findall(r"rest, (\d+) hotel night", output)))
    assert summary == [
        f"{len(covered):,} of {noun(len(flights), 'flight')} covered by "
        f"{noun(len(blocks), 'trip')}, with {noun(nights, 'hotel night')} and "
        f"{noun(len(legs['ride']), 'ride')}",
        "Total cost {}: pay {}, allowance {}, hotels {}, rides {}".format(
            *map(money, [sum(totals)] + totals)
        ),
    ], summary
    return len(uncovered), sum(totals)
