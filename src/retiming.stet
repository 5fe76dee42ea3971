// Finds the flights that a saved trip's legs follow in today's schedule.
import ./schedule { Flight }
import ./trips { Duty, Leg, Trip }

const max_shift_minutes = 120

// The schedule's flights, by their number and airports.
pub type Timetable { services: Map<(Text, Text, Text), List<Flight>> }
  claim every key, flights in @services {
    every flight in flights { service(flight) == key }
  }

pub fn Timetable.new(flights: [Flight]) -> Timetable {
  Timetable { services: flights.group_by(flight => service(flight)) }
}

fn service(flight: Flight) -> (Text, Text, Text) { (flight.number, flight.from, flight.to) }

// The trip at today's times, and in the schedule's offsets. A leg stays as it was saved if it has
// no flight to follow. Work only moves from a saved flight to one that it `may_have`.
pub fn Timetable.retime(self, saved: Trip, may_have: fn(Flight, Flight) -> Bool) -> Trip {
  claim is_retiming(result, saved)

  duties = saved.duties.map(duty => Duty {
    legs: duty.legs.map(leg => Leg { ..leg, flight: @follow(leg, may_have) else leg.flight }),
  })

  Trip { ..saved, duties, is_retimed: has_new_times(duties, saved.duties) }
}

fn Timetable.follow(self, leg: Leg, may_have: fn(Flight, Flight) -> Bool) -> Flight? {
  claim if result is some(flight) { may_follow(leg.flight, flight) }

  saved = leg.flight
  choices = @near(saved).filter(flight => {
    leg.role == :ride or has_same_times(saved, flight) or may_have(saved, flight)
  })

  choices.min_by(flight => (shift(saved, flight), flight.departs))
}

// The flights that could be a saved one, retimed.
pub fn Timetable.near(self, saved: Flight) -> List<Flight> {
  claim every flight in result { may_follow(saved, flight) }

  flights = @services.get(service(saved)) else return []
  flights.filter(flight => shift(saved, flight) <= max_shift_minutes)
}

// How many minutes a departure has moved, either way.
pub fn shift(saved: Flight, flight: Flight) -> Int { (flight.departs - saved.departs).abs() }

fn has_same_times(saved: Flight, flight: Flight) -> Bool {
  flight.departs == saved.departs and flight.arrives == saved.arrives
}

fn has_new_times(duties: [Duty], saved: [Duty]) -> Bool {
  for i, duty in duties {
    for j, leg in duty.legs {
      if not has_same_times(saved[i].legs[j].flight, leg.flight) { return true }
    }
  }

  false
}

// What follows says what retiming may change, and when it has to be marked.

pub spec fn is_retiming(trip: Trip, saved: Trip) -> Bool {
  trip.number == saved.number
    and trip.base == saved.base
    and trip.duties.size == saved.duties.size
    and (every i, duty in trip.duties { follows_duty(duty, saved.duties[i]) })
    and trip.is_retimed == any i, duty in trip.duties {
      any j, leg in duty.legs {
        was = saved.duties[i].legs[j].flight
        leg.flight.departs != was.departs or leg.flight.arrives != was.arrives
      }
    }
}

spec fn follows_duty(duty: Duty, saved: Duty) -> Bool {
  duty.legs.size == saved.legs.size and every i, leg in duty.legs {
    was = saved.legs[i]
    leg.role == was.role and (leg.flight == was.flight or may_follow(was.flight, leg.flight))
  }
}

spec fn may_follow(saved: Flight, flight: Flight) -> Bool {
  flight.number == saved.number
    and flight.from == saved.from
    and flight.to == saved.to
    and -120 <= flight.departs - saved.departs <= 120
}

pub spec fn are_retimings(trips: [Trip], saved: [Trip]) -> Bool {
  trips.size == saved.size and every i, trip in trips { is_retiming(trip, saved[i]) }
}
