import ./period { Period }
import ./samples { at, trip, usual_rules, work }
import ./trips { Trip }

test "unused airports come first, then missing zones, and then legs that count as flown" {
  other = work("AMS", "MAD", at(0, 700), 60)
  (out, home) = (work("AMS", "OSL", at(0, 800), 60), work("OSL", "AMS", at(0, 1000), 60))
  scheduled = [other.flight, home.flight]
  saved = [Trip { ..trip([[out, home]]), number: 3 }]
  outcome = planner.make_plan(scheduled, usual_rules(), Period { start: at(0, 900) }, saved)
  expect find(outcome, scheduled) == [
    :unused_airport("LHR"),
    :missing_zones(["AMS", "OSL"]),
    :unconfirmed_leg(UnconfirmedLeg { trip: 3, flight: out.flight }),
  ]
}
