"""Makes up a schedule: aircraft that fly out of hubs, and often spend the night at a spoke.

Usage: python3 airline.py AIRCRAFT DAYS [SEED]. The first hubs are the bases of examples/rules.json.
"""
import math
import random
import sys
from datetime import datetime, timedelta, timezone

HUBS = ["AMS", "CPH", "LHR"]
START = datetime(2027, 3, 1, tzinfo=timezone.utc)


def schedule(aircraft, days, seed=1):
    rng = random.Random(seed)
    spokes = [f"S{i:02}" for i in range(aircraft + 3)]
    places = {name: (rng.uniform(-90, 90), rng.uniform(-90, 90)) for name in spokes}
    places.update(zip(HUBS, [(0, 0), (30, 30), (-35, 0)]))
    zones = {name: timezone(timedelta(hours=1 + round(x / 70))) for name, (x, _) in places.items()}

    rows = ["flight,from,to,departs,arrives"]
    for _ in range(aircraft):
        hub = rng.choices(HUBS, [5, 3, 2])[0]
        network = rng.sample(spokes, 4) + [rng.choice([h for h in HUBS if h != hub])]
        here = rng.choice([hub, network[0]])
        for day in range(days):
            now = START + timedelta(days=day, hours=5, minutes=5 * rng.randrange(24))
            while now < START + timedelta(days=day, hours=19, minutes=30):
                there = rng.choice(network) if here == hub else hub
                minutes = 5 * round((45 + math.dist(places[here], places[there])) / 5)
                lands = now + timedelta(minutes=minutes)
                departs = now.astimezone(zones[here]).isoformat(timespec="minutes")
                arrives = lands.astimezone(zones[there]).isoformat(timespec="minutes")
                rows.append(f"XA{len(rows)},{here},{there},{departs},{arrives}")
                here, now = there, lands + timedelta(minutes=5 * rng.randrange(7, 16))
    return "\n".join(rows) + "\n"


if __name__ == "__main__":
    print(schedule(*map(int, sys.argv[1:])), end="")
