// Checks a plan against the published trips, and says why those that it lacks were dropped.
import ./legality { Setting, meets_limits }
import ./period { Period }
import ./plans { Plan }
import ./schedule { Airport, Flight }
import ./trips { Duty, Trip }

pub type Reason = unscheduled(Flight) | breaks(Setting) | rides_uncovered(Flight)

// Only a trip that was under way has a crew to bring home.
pub data Dropped { number: Int, reason: Reason, crew_at: Airport? = none }

pub type Flaw = past_trip | number_reused | trip_changed | dropped_for_nothing

// `retimed` has every published trip, at today's times.
pub fn explain(retimed: [Trip], plan: Plan) -> List<Dropped> {
  // A published trip that can still be flown keeps its number, its journey and all its work.
  claim if succeeds {
    every before in retimed {
      if is_unfinished(before, plan.period) and can_be_flown(before, plan) {
        any trip in plan.trips { keeps(trip, before, plan.period) }
      }
    }
  }

  // No other trip passes for a published one, and none that's wholly past is kept.
  claim if succeeds {
    every trip in plan.trips {
      if trip.status == :new {
        every before in retimed { before.number < trip.number }
      } else {
        is_unfinished(trip, plan.period)
          and any before in retimed { keeps(trip, before, plan.period) }
      }
    }
  }

  // No trip vanishes without a word, unless it's wholly past.
  claim if succeeds {
    every before in retimed {
      if is_unfinished(before, plan.period) {
        (any trip in plan.trips { keeps(trip, before, plan.period) })
          or any drop in result { drop.number == before.number }
      }
    }
  }

  for trip in plan.trips {
    if plan.period.has_passed(trip) { fail Flaw.past_trip }
    if trip.status == :new {
      if retimed.any(before => before.number >= trip.number) { fail Flaw.number_reused }
    } else if not retimed.any(before => is_same_trip(trip, before, plan.period)) {
      fail Flaw.trip_changed
    }
  }

  var dropped = List<Dropped>()
  for before in retimed {
    if plan.period.has_passed(before) { continue }
    if plan.trips.any(trip => is_same_trip(trip, before, plan.period)) { continue }
    reason = first_reason(before, plan) else fail Flaw.dropped_for_nothing
    crew_at = plan.period.past_flights(before).last().map(flight => flight.to)
    dropped.push(Dropped { number: before.number, reason, crew_at })
  }

  dropped
}

fn first_reason(trip: Trip, plan: Plan) -> Reason? {
  claim (result is none) == can_be_flown(trip, plan)

  legs = trip.legs()
  missing = legs.first_where(
    leg => not plan.period.is_past(leg.flight) and not plan.flights.has(leg.flight)
  )
  if missing is some(leg) { return :unscheduled(leg.flight) }
  if legality.broken_setting(trip, plan.rules) is some(setting) { return :breaks(setting) }
  ride = try legs.first_where(leg => leg.role == :ride and plan.uncovered.has(leg.flight))
  :rides_uncovered(ride.flight)
}

fn is_same_trip(trip: Trip, before: Trip, period: Period) -> Bool {
  claim result == keeps(trip, before, period)

  if trip.number != before.number or trip.duties.size != before.duties.size { return false }
  if trip.is_retimed != before.is_retimed { return false }
  for i, duty in trip.duties {
    if not is_same_duty(duty, before.duties[i], period) { return false }
  }

  trip.status == if trip.duties == before.duties { :kept } else { :more_work }
}

fn is_same_duty(duty: Duty, before: Duty, period: Period) -> Bool {
  claim result == keeps_duty(duty, before, period)

  if duty.legs.size != before.legs.size { return false }
  for i, leg in duty.legs {
    if leg.flight != before.legs[i].flight { return false }
    if leg.role == before.legs[i].role { continue }
    if leg.role == :ride or period.is_past(leg.flight) { return false }
  }

  true
}

// What follows says what's promised of a published trip.

spec fn is_to_come(flight: Flight, period: Period) -> Bool {
  if period.start is some(start) { flight.departs >= start }
}

spec fn is_unfinished(trip: Trip, period: Period) -> Bool {
  any duty in trip.duties {
    any leg in duty.legs { is_to_come(leg.flight, period) }
  }
}

spec fn can_be_flown(trip: Trip, plan: Plan) -> Bool {
  plan.rules.bases.has(trip.base)
    and meets_limits(trip, plan.rules)
    and every leg in trip.duties.flat_map(duty => duty.legs) {
      (if is_to_come(leg.flight, plan.period) { plan.flights.has(leg.flight) })
        and if leg.role == :ride { not plan.uncovered.has(leg.flight) }
    }
}

spec fn keeps(trip: Trip, before: Trip, period: Period) -> Bool {
  trip.number == before.number
    and trip.status != :new
    and trip.is_retimed == before.is_retimed
    and (trip.status == :kept) == (trip.duties == before.duties)
    and trip.duties.size == before.duties.size
    and every i in 0..trip.duties.size { keeps_duty(trip.duties[i], before.duties[i], period) }
}

// All that may change is that a ride which is still to come becomes work.
spec fn keeps_duty(duty: Duty, before: Duty, period: Period) -> Bool {
  duty.legs.size == before.legs.size and every i in 0..duty.legs.size {
    (now, was) = (duty.legs[i], before.legs[i])
    now == was
      or (now.flight == was.flight and now.role == :work and is_to_come(was.flight, period))
  }
}
