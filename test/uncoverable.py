"""Works out which flights no legal trip can cover, and why, for schedules of hundreds of flights.

It goes another way than the program: it lists every duty, and then finds the latest that a trip can
begin before each, and the earliest that it can end after it. A crew may ride every leg but one, so
the limits on flying only rule out a flight that's too long by itself.
"""
from collections import defaultdict, namedtuple
from math import inf

TOO_LONG = "too long for one crew"
OUT_OF_REACH = "no crew can get there and fly it within the limits"
NO_WAY_HOME = "its crew couldn't get back to base within the limits"

# Times are minutes since 1970, and `clock` is the local minute of the day at report.
Flight = namedtuple("Flight", "name origin destination departs arrives clock")
Duty = namedtuple("Duty", "first last report release flights")


def longest_duty(first, rules):
    duty = rules["duty"]
    limits = [duty["max_minutes"]]
    now = "{:02}:{:02}".format(*divmod(first.clock, 60))
    for window in duty["shorter"]:
        start, end = window["reporting_from"], window["before"]
        if start <= now < end if start < end else not end <= now < start:
            limits.append(window["max_minutes"])
    return min(limits)


def can_connect(inbound, outbound, rules):
    connection = rules["connection"]
    needed = connection["min_minutes_at"].get(inbound.destination, connection["min_minutes"])
    return inbound.destination == outbound.origin and inbound.arrives + needed <= outbound.departs


def all_duties(flights, rules):
    """One for each first and last flight, with every flight that a crew can take on the way."""
    for i, first in enumerate(flights):
        report = first.departs - rules["duty"]["report_minutes"]
        lands_by = report + longest_duty(first, rules) - rules["duty"]["release_minutes"]
        ways = {}
        for last in flights[i:]:
            if last.arrives > lands_by:
                continue
            before = [
                way
                for inbound, way in ways.items()
                if can_connect(inbound, last, rules)
                and last.departs - inbound.arrives <= rules["connection"]["max_minutes"]
            ]
            if before or last is first:
                ways[last] = {last}.union(*before)
                release = last.arrives + rules["duty"]["release_minutes"]
                yield Duty(first, last, report, release, ways[last])


def can_rest(duty, outbound, rules):
    rest = rules["rest"]
    rested = outbound.departs - rules["duty"]["report_minutes"] - duty.release
    return (
        rest["min_minutes"] <= rested <= rest["max_minutes"]
        and (rested >= duty.release - duty.report or not rest["at_least_previous_duty"])
        and can_connect(duty.last, outbound, rules)
    )


def survey(base, duties, next_flights, limits):
    """Returns the flights that this base's crews can reach, and those that they can cover."""
    most = limits["max_duties"]

    # By a duty's first flight, and how many duties come before it, or from it on.
    latest_start = defaultdict(lambda: [-inf] * most)
    earliest_end = defaultdict(lambda: [inf] * (most + 1))
    for duty, onward in zip(duties, next_flights):
        if duty.first.origin == base:
            latest_start[duty.first][0] = duty.report
        for flight in onward if duty.last.destination != base else []:
            after_rest = [-inf] + latest_start[duty.first][:-1]
            latest_start[flight] = list(map(max, latest_start[flight], after_rest))

    reached, covered = set(), set()
    for duty, onward in reversed(list(zip(duties, next_flights))):
        ends = [inf] * (most + 1)
        if duty.last.destination == base:
            ends[1:] = [duty.release] * most
        else:
            for flight in onward:
                ends[1:] = map(min, ends[1:], earliest_end[flight])
        earliest_end[duty.first] = list(map(min, earliest_end[duty.first], ends))

        for done, start in enumerate(latest_start[duty.first]):
            if duty.release - start <= limits["max_minutes"]:
                reached |= duty.flights
            if ends[most - done] - start <= limits["max_minutes"]:
                covered |= duty.flights
    return reached, covered


def obstacles(flights, rules):
    """Returns the reason for each flight that has to be uncovered, by its name."""
    duty = rules["duty"]
    longest = min(
        duty["max_minutes"] - duty["report_minutes"] - duty["release_minutes"],
        duty["max_flying_minutes"],
        rules["trip"]["max_flying_minutes"],
    )
    workable = [flight for flight in flights if flight.arrives - flight.departs <= longest]
    workable.sort(key=lambda flight: flight.departs)
    leaving = defaultdict(list)
    for flight in workable:
        leaving[flight.origin].append(flight)

    duties = list(all_duties(workable, rules))
    next_flights = [
        [flight for flight in leaving[duty.last.destination] if can_rest(duty, flight, rules)]
        for duty in duties
    ]
    reasons = dict.fromkeys(flights, TOO_LONG) | dict.fromkeys(workable, OUT_OF_REACH)
    surveys = [survey(base, duties, next_flights, rules["trip"]) for base in rules["bases"]]
    reasons |= {flight: NO_WAY_HOME for reached, _ in surveys for flight in reached}
    covered = set().union(*(covered for _, covered in surveys))
    return {flight.name: reason for flight, reason in reasons.items() if flight not in covered}
