#!/usr/bin/env python3
"""Plans schedules that were made from long trips, and compares the cost with those trips'."""
from known_trips import check

if __name__ == "__main__":
    for days in [6, 7, 12]:
        check(days, seed=1)
    for days in range(1, 15):
        check(days, seed=100 + days)
