"""Runs the built program, $PROGRAM, for all the scripts."""
import os
import resource
import subprocess
import tempfile
import time
from collections import namedtuple
from pathlib import Path

from audit import EXAMPLE_RULES, audit

# `cpu_seconds` adds up all the cores, and changes little with other work on the machine.
# `wall_seconds` is how long a user waits.
Run = namedtuple("Run", "output saved cpu_seconds wall_seconds")


def clocks():
    return resource.getrusage(resource.RUSAGE_CHILDREN).ru_utime, time.monotonic()


def run(flights_csv, rules_json, published=None, start=None, saves=True):
    """Standard error is only shown on a failure, since made-up airlines draw many warnings."""
    with tempfile.TemporaryDirectory() as folder:
        flights, rules, plan = (Path(folder) / name for name in ["flights", "rules", "plan"])
        flights.write_text(flights_csv)
        rules.write_text(rules_json)
        command = [os.environ["PROGRAM"], flights, rules]
        if saves:
            command += ["--save", plan]
        if published:
            plan.write_text(published)
            command += ["--keep", plan]
        if start:
            command += ["--from", start.isoformat()]

        began = clocks()
        process = subprocess.run(command, capture_output=True, text=True)
        seconds = [now - then for now, then in zip(clocks(), began)]
        assert process.returncode == 0, (process.returncode, process.stderr)
        return Run(process.stdout, plan.read_text() if saves else None, *seconds)


def plan_and_audit(flights_csv, rules_json=EXAMPLE_RULES):
    """Plans afresh, by default with the example's rules, and returns what `audit` does."""
    return audit(flights_csv, rules_json, run(flights_csv, rules_json, saves=False).output)
