#!/usr/bin/env python3
"""Plans a week of a made-up airline with the built program, and audits what it prints."""
import os
import subprocess
from pathlib import Path

from airline import schedule
from audit import audit

rules = Path(__file__).resolve().parent.parent / "examples" / "rules.json"
flights = schedule(aircraft=25, days=7)
Path("flights.csv").write_text(flights)

output = subprocess.check_output([os.environ["PROGRAM"], "flights.csv", rules], text=True)
uncovered, cents = audit(flights, rules.read_text(), output)
assert uncovered == 55, uncovered

# A far longer search found a plan for 710,632. This one has to be within half a percent of that.
assert cents <= 714_185_00, cents
