#!/usr/bin/env python3
"""Audits plans by Python's own time zones, around changes of clocks, however times are written."""
import csv
import io
import json
import random
from datetime import datetime, timedelta, timezone

from airline import START, random_rules, schedule
from audit import audit
from program import run

# Zones that change their clocks together, and when. The dates are past, so that the program's copy
# of the zones and Python's agree.
CHANGES = [
    (["Europe/Amsterdam", "Europe/London", "Europe/Athens"], "2021-03-28T01:00"),
    (["Europe/Amsterdam", "Europe/London", "Asia/Kathmandu"], "2021-10-31T01:00"),
    (["America/Chicago", "America/St_Johns", "America/Phoenix"], "2021-03-14T08:00"),
    (["America/Chicago", "America/Denver", "America/New_York"], "2021-11-07T07:00"),
    (["Australia/Lord_Howe"], "2021-04-03T15:00"),  # By half an hour.
    (["Pacific/Apia"], "2011-12-30T10:00"),  # By a whole day.
]


def written(flights, offset):
    """The schedule as CSV. `offset` gives the minutes from UTC to write an airport's time in."""

    def text(time, airport):
        return time.astimezone(timezone(timedelta(minutes=offset(airport)))).isoformat()

    return "flight,from,to,departs,arrives\n" + "".join(
        f"{name},{origin},{to},{text(departs, origin)},{text(arrives, to)}\n"
        for name, origin, to, departs, arrives in flights
    )


for seed in range(36):
    print("seed", seed, flush=True)
    rng = random.Random(seed)
    zones, change = CHANGES[seed % len(CHANGES)]

    # The clocks change early on the third day, when crews are reporting.
    early = START + timedelta(days=2, hours=5, minutes=5 * rng.randrange(-6, 24))
    shift = datetime.fromisoformat(f"{change}+00:00") - early
    flights = [
        (*row[:3], *(datetime.fromisoformat(time) + shift for time in row[3:]))
        for row in list(csv.reader(io.StringIO(schedule(3, days=4, seed=seed))))[1:]
    ]

    airports = sorted({airport for flight in flights for airport in flight[1:3]})
    rules = json.loads(random_rules(rng))
    opens = rng.choice(["01:30", "02:00", "02:30", "03:00"])
    night = {"reporting_from": opens, "before": "05:00", "max_minutes": 240}
    rules["duty"]["shorter"] = rules["duty"].get("shorter", []) + [night]
    zoned = rules["time_zones"] = {name: rng.choice(zones) for name in airports if name != "S01"}

    in_utc = written(flights, lambda airport: 0 if airport in zoned else 90)
    anyhow = written(flights, lambda airport: rng.randint(-1439, 1439) if airport in zoned else 90)
    output = run(in_utc, json.dumps(rules)).output
    audit(in_utc, json.dumps(rules), output)
    assert run(anyhow, json.dumps(rules)).output == output
