"""Makes schedules from long trips, and checks a plan's cost against those trips'."""
import json
import random
import re

from audit import EXAMPLE_RULES
from program import plan_and_audit, run


def known_plan(days, seed):
    """70 trips of four flights a day that only touch base at each end. It's the schedule too."""
    rng, rows = random.Random(seed), ["trip,duty,role,flight,from,to,departs,arrives"]
    for trip in range(1, 71):
        here, start = "AMS", rng.randrange(360, 700, 5)
        for duty in range(1, days + 1):
            for leg in range(4):
                there = rng.choice([f"S{i}" for i in range(15) if f"S{i}" != here])
                if (duty, leg) == (days, 3):
                    there = "AMS"
                times = ",".join(
                    f"2027-03-{trip % 7 + duty:02}T{t // 60:02}:{t % 60:02}+01:00"
                    for t in (start + 130 * leg, start + 130 * leg + 90)
                )
                rows.append(f"{trip},{duty},work,F{trip}-{duty}-{leg},{here},{there},{times}")
                here = there
    return "\n".join(rows) + "\n"


def check(days, seed):
    """Returns by what share the plan is dearer than the known trips, which is at most 5%."""
    known = known_plan(days, seed)
    limits = {"trip": {"max_minutes": 1440 * days, "max_duties": days}}
    rules_json = json.dumps(json.loads(EXAMPLE_RULES) | limits)
    kept = run(known, rules_json, published=known).output
    assert kept.endswith("Trips: 70 kept, 0 dropped, 0 new\n")
    known_cents = int(re.sub("[,.]", "", re.search("Total cost (.*?):", kept)[1]))

    uncovered, cents = plan_and_audit(known, rules_json)
    print(f"{days} days, seed {seed}: {cents / known_cents - 1:.2%} dearer", flush=True)
    assert uncovered == 0 and cents <= known_cents * 1.05
    return cents / known_cents - 1
