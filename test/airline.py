"""Makes up airlines: their rules, and aircraft that fly out of hubs and often sleep at a spoke.

python3 airline.py AIRCRAFT DAYS [SEED] prints a schedule.
The first hubs are the bases of examples/rules.json.
"""
import json
import math
import random
import sys
from datetime import datetime, timedelta, timezone

from audit import DEFAULTS

HUBS = ["AMS", "CPH", "LHR"]
START = datetime(2027, 3, 1, tzinfo=timezone.utc)


def schedule(aircraft, days, seed=1):
    rng = random.Random(seed)
    spokes = [f"S{i:02}" for i in range(aircraft + 3)]
    places = {name: (rng.uniform(-90, 90), rng.uniform(-90, 90)) for name in spokes}
    places.update(zip(HUBS, [(0, 0), (30, 30), (-35, 0)]))
    zones = {name: timezone(timedelta(hours=1 + round(x / 70))) for name, (x, _) in places.items()}

    rows = ["flight,from,to,departs,arrives"]
    for _ in range(aircraft):
        hub = rng.choices(HUBS, [5, 3, 2])[0]
        network = rng.sample(spokes, 4) + [rng.choice([h for h in HUBS if h != hub])]
        here = rng.choice([hub, network[0]])
        for day in range(days):
            now = START + timedelta(days=day, hours=5, minutes=5 * rng.randrange(24))
            while now < START + timedelta(days=day, hours=19, minutes=30):
                there = rng.choice(network) if here == hub else hub
                minutes = 5 * round((45 + math.dist(places[here], places[there])) / 5)
                lands = now + timedelta(minutes=minutes)
                departs = now.astimezone(zones[here]).isoformat(timespec="minutes")
                arrives = lands.astimezone(zones[there]).isoformat(timespec="minutes")
                rows.append(f"XA{len(rows)},{here},{there},{departs},{arrives}")
                here, now = there, lands + timedelta(minutes=5 * rng.randrange(7, 16))
    return "\n".join(rows) + "\n"


def moved(row, minutes, longer=0):
    """A schedule's row, for a flight that leaves so much later and takes so much longer."""
    *cells, departs, arrives = row.strip().split(",")
    for time, later in [(departs, minutes), (arrives, minutes + longer)]:
        cells.append((datetime.fromisoformat(time) + timedelta(minutes=later)).isoformat())
    return ",".join(cells) + "\n"


def random_rules(rng):
    # The schedules' times are multiples of five minutes, so trips often just meet or miss a limit.
    def minutes(least, most):
        return rng.randrange(least, most + 1, 5) - (rng.random() < 0.2 and least > 0)

    def amount(most):
        return rng.randint(0, most * 100) / 100

    def window():
        opens, closes = (f"{at // 60:02}:{at % 60:02}" for at in rng.sample(range(0, 1440, 5), 2))
        return {"reporting_from": opens, "before": closes, "max_minutes": minutes(240, 600)}

    rules = {
        "bases": rng.sample(HUBS, rng.randint(1, 3)),
        "connection": {
            "min_minutes": minutes(0, 60),
            "min_minutes_at": {rng.choice(HUBS): minutes(0, 120)},
            "max_minutes": minutes(90, 300),
        },
        "duty": {
            "report_minutes": minutes(0, 90),
            "release_minutes": minutes(0, 30),
            "max_minutes": minutes(300, 840),
            "shorter": [window(), window()],
            "max_flying_minutes": minutes(150, 540),
            "max_flights": rng.randint(1, 5),
        },
        "rest": {
            "min_minutes": minutes(360, 900),
            "max_minutes": minutes(960, 3600),
            "at_least_previous_duty": rng.random() < 0.8,
        },
        "trip": {
            "max_minutes": minutes(1200, 8640),
            "max_duties": rng.randint(1, 7),
            "max_flying_minutes": minutes(300, 1800),
        },
        "pay": {
            "per_hour": amount(400),
            "ride_percent": amount(100),
            "min_minutes_per_duty": minutes(0, 300),
            "duty_percent": amount(70),
            "away_percent": amount(35),
        },
        "expenses": {
            "hotel_night": amount(500),
            "hotel_night_at": {rng.choice(HUBS): amount(900), "S01": amount(900)},
            "ride": amount(300),
            "allowance_per_hour": amount(20),
        },
    }
    for section, optional in DEFAULTS.items():
        for name in optional:
            if rng.random() < 0.3:
                del rules[section][name]
    return json.dumps(rules)


if __name__ == "__main__":
    print(schedule(*map(int, sys.argv[1:])), end="")
