#!/usr/bin/env python3
"""Audits plans under random rules, so that each setting is followed from the file to the output."""
import random

from airline import random_rules, schedule
from program import plan_and_audit

if __name__ == "__main__":
    for seed in range(60):
        print("seed", seed, flush=True)
        rng = random.Random(seed)
        plan_and_audit(schedule(rng.randint(2, 4), days=6, seed=seed), random_rules(rng))
