// A plan can only be made here, so whatever is printed has passed these checks.
import ./legality { is_round_trip, meets_limits }
import ./pay
import ./period { Period }
import ./rules { Rules }
import ./schedule { Flight }
import ./trips { Leg, Trip }

pub type Plan {
  pub readonly flights: List<Flight>,
  pub readonly rules: Rules,
  pub readonly period: Period,
  pub readonly trips: List<Trip>,
  pub readonly uncovered: List<Flight>,
}
  claim every trip in @trips { is_round_trip(trip, @rules) and meets_limits(trip, @rules) }
  claim every trip in @trips { works_a_flight(trip) }

  // Every flight has exactly one working crew or is listed as uncovered, and never both.
  claim every flight in @flights {
    working_crews(@trips, flight) == if @uncovered.has(flight) { 0 } else { 1 }
  }

  // The uncovered list has nothing else in it, and repeats nothing that the schedule doesn't.
  claim @uncovered == @flights.filter(flight => working_crews(@trips, flight) == 0)

  // Nobody works or rides a flight that's not in the schedule, or that has no crew to fly it. A
  // past leg counts as flown.
  claim every leg in all_legs(@trips) {
    @period.is_past(leg.flight) or (@flights.has(leg.flight) and not @uncovered.has(leg.flight))
  }

  claim every trip in @trips { not is_backdated(trip, @period) }

  // No new trip is needless.
  claim every trip in @trips {
    every rider in @trips { not could_take_over(rider, trip, @rules) }
  }

spec fn all_legs(trips: [Trip]) -> [Leg] {
  trips.flat_map(trip => trip.duties.flat_map(duty => duty.legs))
}

spec fn working_crews(trips: [Trip], flight: Flight) -> Int {
  all_legs(trips).count(leg => leg.role == :work and leg.flight == flight)
}

spec fn works_a_flight(trip: Trip) -> Bool {
  any duty in trip.duties {
    any leg in duty.legs { leg.role == :work }
  }
}

spec fn is_backdated(trip: Trip, period: Period) -> Bool {
  trip.status == :new and any duty in trip.duties {
    any leg in duty.legs { period.start is some(start) and leg.flight.departs < start }
  }
}

// One crew rides all that a new trip works, and could work it within the limits for no more money.
spec fn could_take_over(rider: Trip, trip: Trip, rules: Rules) -> Bool {
  busier = rider.taking_over(trip.flights(:work))
  trip.status == :new
    and (every duty in trip.duties {
      every leg in duty.legs {
        if leg.role == :work { rider.has(leg.flight, :ride) }
      }
    })
    and is_round_trip(busier, rules)
    and meets_limits(busier, rules)
    and pay.cost(busier, rules).total()
      <= pay.cost(rider, rules).total() + pay.cost(trip, rules).total()
}

spec fn is_sound(flights: [Flight], rules: Rules, trips: [Trip], period: Period) -> Bool {
  (every trip in trips { is_round_trip(trip, rules) and meets_limits(trip, rules) })
    and (every trip in trips { works_a_flight(trip) and not is_backdated(trip, period) })
    and (every trip in trips {
      every rider in trips { not could_take_over(rider, trip, rules) }
    })
    and every leg in all_legs(trips) {
      crews = working_crews(trips, leg.flight)
      if period.is_past(leg.flight) { crews <= 1 } else { flights.has(leg.flight) and crews == 1 }
    }
}

pub type Flaw =
  | illegal_trip
  | only_rides
  | backdated_trip
  | unknown_flight
  | two_crews
  | ride_without_crew
  | needless_trip

pub fn Plan.of(flights: [Flight], rules: Rules, trips: [Trip], period: Period = Period {}) -> Plan {
  claim if succeeds { result.flights == flights and result.trips == trips }
  claim if succeeds { identical(result.rules, rules) and result.period == period }

  // A plan that keeps the rules is never refused.
  claim if is_sound(flights, rules, trips, period) { succeeds }

  if not trips.all(trip => legality.is_legal(trip, rules)) { fail Flaw.illegal_trip }
  if not trips.all(trip => has_work(trip)) { fail Flaw.only_rides }
  if trips.any(trip => trip.status == :new and period.has_begun(trip)) { fail Flaw.backdated_trip }

  legs = trips.flat_map(trip => trip.duties.flat_map(duty => duty.legs))
  scheduled = Set.of(flights)
  if not legs.all(leg => period.is_past(leg.flight) or scheduled.has(leg.flight)) {
    fail Flaw.unknown_flight
  }

  worked = worked_once(legs) else fail Flaw.two_crews
  if not legs.all(leg => period.is_past(leg.flight) or worked.has(leg.flight)) {
    fail Flaw.ride_without_crew
  }

  if trips.any(trip => trips.any(rider => can_take_over(rider, trip, rules))) {
    fail Flaw.needless_trip
  }

  Plan {
    flights,
    rules,
    period,
    trips,
    uncovered: flights.filter(flight => not worked.has(flight)),
  }
}

fn has_work(trip: Trip) -> Bool {
  claim result == works_a_flight(trip)

  trip.duties.any(duty => duty.legs.any(leg => leg.role == :work))
}

pub fn can_take_over(rider: Trip, trip: Trip, rules: Rules) -> Bool {
  claim result == could_take_over(rider, trip, rules)

  rides_it_all = trip.duties.all(duty => {
    duty.legs.all(leg => leg.role == :ride or rider.has(leg.flight, :ride))
  })

  if trip.status != :new or not rides_it_all { return false }
  both = rider.taking_over(trip.flights(:work))
  legality.is_legal(both, rules)
    and pay.cost(both, rules).total()
      <= pay.cost(rider, rules).total() + pay.cost(trip, rules).total()
}

// Returns the flights that these legs work, or none if one is worked twice.
fn worked_once(legs: [Leg]) -> Set<Flight>? {
  claim if result is some(found) {
    every flight: Flight {
      legs.count(leg => leg.role == :work and leg.flight == flight) == Int(found.has(flight))
    }
  }

  claim if result is none {
    any twice in legs {
      legs.count(leg => leg.role == :work and leg.flight == twice.flight) > 1
    }
  }

  var worked = Set<Flight>()
  for at, leg in legs {
    invariant every flight: Flight {
      legs[..at].count(done => done.role == :work and done.flight == flight)
        == Int(worked.has(flight))
    }

    if leg.role == :ride { continue }
    if worked.has(leg.flight) { return none }
    worked.add(leg.flight)
  }

  worked
}
