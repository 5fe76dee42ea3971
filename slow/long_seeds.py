#!/usr/bin/env python3
"""Runs test/long_trips.py's check on 30 seeds of each length, for README.md's figures."""
import itertools
import sys
from multiprocessing import Pool
from pathlib import Path

sys.path.insert(0, str(Path(__file__).resolve().parent.parent / "test"))
from long_trips import check

if __name__ == "__main__":
    with Pool() as pool:
        pool.starmap(check, itertools.product(range(1, 15), range(1, 31)), chunksize=1)
