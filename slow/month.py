#!/usr/bin/env python3
"""Plans, replans and audits a month of 16,208 flights, in a few minutes. PROGRAM is the program."""
import sys
from pathlib import Path

sys.path.insert(0, str(Path(__file__).resolve().parent.parent / "test"))
from airline import moved, schedule
from audit import EXAMPLE_RULES, audit
from program import run
from replan_audit import audit_replan

month = schedule(aircraft=100, days=30)
afresh = run(month, EXAMPLE_RULES)
uncovered, _ = audit(month, EXAMPLE_RULES, afresh.output)
assert uncovered == 313, uncovered

rows = month.splitlines(keepends=True)
canceled = "".join(rows[:40] + rows[42:])
delayed = rows[0] + "".join(moved(row, 5 * (i % 2)) for i, row in enumerate(rows[1:]))
for changed in canceled, delayed:
    again = run(changed, EXAMPLE_RULES, afresh.saved)
    audit_replan(changed, EXAMPLE_RULES, afresh.saved, None, again.output, again.saved)
    assert again.wall_seconds <= afresh.wall_seconds, (again.wall_seconds, afresh.wall_seconds)
