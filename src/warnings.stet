// Finds what a scheduler should check by hand, though it doesn't stop the plan.
import ./planner { Outcome }
import ./plans { Plan }
import ./schedule { Airport, Flight }

pub type Warning =
  | unused_airport(Airport)  // If misspelled, it has lost its base, zone or own settings.
  | missing_zones(List<Airport>)
  | unconfirmed_leg(UnconfirmedLeg)

// A kept trip counts this leg as flown. If the flight was canceled, the crew is somewhere else.
pub data UnconfirmedLeg { trip: Int, flight: Flight }

// `scheduled` is the whole schedule, past or not.
pub fn find(outcome: Outcome, scheduled: [Flight]) -> List<Warning> {
  (rules, period) = (outcome.plan.rules, outcome.plan.period)
  unfinished = outcome.retimed.filter(trip => not period.has_passed(trip))
  flights = scheduled + unfinished.flat_map(trip => period.past_flights(trip))

  var warnings =
    rules.airports_missing_from(flights).map(airport => Warning.unused_airport(airport))
  zoneless = rules.airports_needing_zones(flights)
  if not zoneless.is_empty() { warnings.push(:missing_zones(zoneless)) }
  warnings + unconfirmed_legs(outcome.plan, scheduled).map(leg => Warning.unconfirmed_leg(leg))
}

// Each trip's earliest past leg that isn't in the schedule. A schedule may omit the past, so this
// ignores legs that depart before its first flight.
fn unconfirmed_legs(plan: Plan, scheduled: [Flight]) -> List<UnconfirmedLeg> {
  known = Set.of(scheduled)
  begins = scheduled.map(flight => flight.departs).min() else return []
  plan.trips.filter_map(trip => {
    past = plan.period.past_flights(trip)
    flight = try past.first_where(flight => flight.departs >= begins and not known.has(flight))
    UnconfirmedLeg { trip: trip.number, flight }
  })
}
