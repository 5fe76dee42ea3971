#!/usr/bin/env python3
"""Audits plans under random rules, so that each setting is followed from the file to the output."""
import json
import random

from airline import HUBS, schedule
from audit import DEFAULTS
from program import plan_and_audit


def random_rules(rng):
    # The schedules' times are multiples of five minutes, so trips often just meet or miss a limit.
    def minutes(least, most):
        return rng.randrange(least, most + 1, 5) - (rng.random() < 0.2 and least > 0)

    def amount(most):
        return rng.randint(0, most * 100) / 100

    def window():
        opens, closes = (f"{at // 60:02}:{at % 60:02}" for at in rng.sample(range(0, 1440, 5), 2))
        return {"reporting_from": opens, "before": closes, "max_minutes": minutes(240, 600)}

    rules = {
        "bases": rng.sample(HUBS, rng.randint(1, 3)),
        "connection": {
            "min_minutes": minutes(0, 60),
            "min_minutes_at": {rng.choice(HUBS): minutes(0, 120)},
            "max_minutes": minutes(90, 300),
        },
        "duty": {
            "report_minutes": minutes(0, 90),
            "release_minutes": minutes(0, 30),
            "max_minutes": minutes(300, 840),
            "shorter": [window(), window()],
            "max_flying_minutes": minutes(150, 540),
            "max_flights": rng.randint(1, 5),
        },
        "rest": {
            "min_minutes": minutes(360, 900),
            "max_minutes": minutes(960, 3600),
            "at_least_previous_duty": rng.random() < 0.8,
        },
        "trip": {
            "max_minutes": minutes(1200, 8640),
            "max_duties": rng.randint(1, 7),
            "max_flying_minutes": minutes(300, 1800),
        },
        "pay": {
            "per_hour": amount(400),
            "ride_percent": amount(100),
            "min_minutes_per_duty": minutes(0, 300),
            "duty_percent": amount(70),
            "away_percent": amount(35),
        },
        "expenses": {
            "hotel_night": amount(500),
            "hotel_night_at": {rng.choice(HUBS): amount(900), "S01": amount(900)},
            "ride": amount(300),
            "allowance_per_hour": amount(20),
        },
    }
    for section, optional in DEFAULTS.items():
        for name in optional:
            if rng.random() < 0.3:
                del rules[section][name]
    return json.dumps(rules)


if __name__ == "__main__":
    for seed in range(60):
        print("seed", seed, flush=True)
        rng = random.Random(seed)
        plan_and_audit(schedule(rng.randint(2, 4), days=6, seed=seed), random_rules(rng))
