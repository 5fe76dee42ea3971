#!/usr/bin/env python3
"""Plans, replans and audits a month of 16,208 flights, in a few minutes. PROGRAM is the program."""
import sys
import time
from pathlib import Path

sys.path.insert(0, str(Path(__file__).resolve().parent.parent / "test"))
from airline import schedule
from audit import EXAMPLE_RULES, audit
from replanning import audit_replan, moved, run


def timed(*inputs):
    began = time.monotonic()
    return *run(*inputs), time.monotonic() - began


month = schedule(aircraft=100, days=30)
output, published, afresh = timed(month, EXAMPLE_RULES)
uncovered, _ = audit(month, EXAMPLE_RULES, output)
assert uncovered == 313, uncovered

rows = month.splitlines(keepends=True)
canceled = "".join(rows[:40] + rows[42:])
delayed = rows[0] + "".join(moved(row, 5 * (i % 2)) for i, row in enumerate(rows[1:]))
for changed in canceled, delayed:
    output, saved, again = timed(changed, EXAMPLE_RULES, published)
    audit_replan(changed, EXAMPLE_RULES, published, None, output, saved)
    assert again <= afresh, (again, afresh)
