#!/usr/bin/env python3
"""Plans and audits a month of 16,208 flights, in a minute or two. PROGRAM is the program."""
import sys
from pathlib import Path

sys.path.insert(0, str(Path(__file__).resolve().parent.parent / "test"))
from airline import schedule
from audit import plan_and_audit

uncovered, _ = plan_and_audit(schedule(aircraft=100, days=30))
assert uncovered == 313, uncovered
