#!/usr/bin/env python3
"""Plans a week of two made-up airlines with the built program, and audits what it prints."""
from airline import schedule
from program import plan_and_audit

# The costs are the lowest that any search found during tuning. A plan has to be within 0.5%.
for aircraft, expected_uncovered, best_known in [(25, 55, 710_632), (100, 173, 2_687_570)]:
    uncovered, cents = plan_and_audit(schedule(aircraft, days=7))
    assert uncovered == expected_uncovered, uncovered
    assert cents <= best_known * 100 * 1.005, cents
