#!/usr/bin/env python3
"""Plans 30 schedules of known trips of each length, for README.md's figures."""
import itertools
import sys
from multiprocessing import Pool
from pathlib import Path

sys.path.insert(0, str(Path(__file__).resolve().parent.parent / "test"))
from known_trips import check

if __name__ == "__main__":
    with Pool() as pool:
        gaps = pool.starmap(check, itertools.product(range(1, 15), range(1, 31)), chunksize=1)
    print(f"{sum(gaps) / len(gaps):.2%} dearer on average, and {max(gaps):.2%} at worst")
