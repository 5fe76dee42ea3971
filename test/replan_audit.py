"""Audits a plan that keeps published trips, and the file that it saves."""
import csv
import io
import re
from datetime import timedelta

from airline import START
from audit import audit_period, audit_trip, read_flights, read_rules


def read_trips(plan_csv):
    """Returns each trip's legs, as a duty, a role and a flight's name."""
    trips = {}
    for row in csv.DictReader(io.StringIO(plan_csv)):
        leg = int(row["duty"]), row["role"], row["flight"]
        trips.setdefault(int(row["trip"]), []).append(leg)
    return trips


def worked(plan_csv):
    legs = [leg for trip in read_trips(plan_csv).values() for leg in trip]
    return {name for _, role, name in legs if role == "work"}


def reason_to_drop(legs, known, uncovered, rules):
    """A pattern for the reason, or None if the trip has to be kept."""
    duties = [[] for _ in range(legs[-1][0])]
    for duty, role, name in legs:
        if name not in known:
            return f"{name} isn't scheduled as saved"
        duties[duty - 1].append((role, known[name]))
    try:
        audit_trip(0, duties, rules)
    except AssertionError:
        return "it breaks [a-z_.]+"
    rides = [name for _, role, name in legs if role == "ride" and name in uncovered]
    return f"it rides {rides[0]}, which is uncovered" if rides else None


def times(flight):
    return flight["departs"], flight["arrives"]


def kept_label(is_retimed, has_more_work):
    return ", ".join(["retimed"] * is_retimed + ["more work"] * has_more_work) or "kept"


def audit_replan(flights_csv, rules_json, published, start, output, saved):
    """Flights may have been canceled, added or retimed, on either side of the start."""
    rules, start = read_rules(rules_json), start or START
    scheduled, was = read_flights(flights_csv, rules), read_flights(published, rules)
    flights = {n: f for n, f in scheduled.items() if f["departs"] >= start}
    past = {n: f for n, f in (was | scheduled).items() if f["departs"] < start}
    before, after = read_trips(published), read_trips(saved)
    known, uncovered = flights | past, set(flights) - worked(saved)
    followed = {
        name: known[name]
        for name in was.keys() & known.keys()
        if abs(known[name]["departs"] - was[name]["departs"]) <= timedelta(minutes=120)
    }
    assert all(times(flight) == times(known[n]) for n, flight in read_flights(saved, rules).items())

    labels, drops = dict.fromkeys(after, "new"), []
    for number, legs in sorted(before.items()):
        flown = [name for _, _, name in legs if name in past and name in followed]
        reason = reason_to_drop(legs, followed, uncovered, rules)
        assert (number in after) == (len(flown) < len(legs) and not reason), number
        if number in after:
            is_retimed = any(times(known[name]) != times(was[name]) for _, _, name in legs)
            labels[number] = kept_label(is_retimed, after[number] != legs)
            for (duty, role, name), now in zip(legs, after[number], strict=True):
                assert now in [(duty, role, name), (duty, role if name in past else "work", name)]
        elif len(flown) < len(legs):
            crew = f"; its crew is at {past[flown[-1]]['to']}" if flown else ""
            drops.append(f"  Trip {number}: {reason}{crew}\n")

    new = [number for number in after if number not in before]
    assert new == [max(before, default=0) + i + 1 for i in range(len(new))]
    assert not any(name in past for number in new for _, _, name in after[number])
    order = [(known[legs[0][2]]["departs"], number) for number, legs in after.items()]
    assert order == sorted(order)
    printed_legs = re.findall(r"^    (work|ride)  (\S+)", output, re.MULTILINE)
    assert printed_legs == [leg[1:] for legs in after.values() for leg in legs]

    tally = f"Trips: {len(after) - len(new):,} kept, {len(drops):,} dropped, {len(new):,} new\n"
    assert output.endswith(tally)
    rest, found = re.subn(f"Dropped trips\n{''.join(drops)}\n", "", output.removesuffix(tally))
    assert found == bool(drops), drops
    audit_period(flights, past, rules, [f"{n} ({label})" for n, label in labels.items()], rest)
