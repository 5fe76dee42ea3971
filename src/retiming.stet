// Finds the flights that a saved trip's legs follow in today's schedule.
import ./period { Period }
import ./schedule { Flight }
import ./trips { Duty, Leg, Trip }

const max_shift_minutes = 120

// The schedule's flights, by their number and airports.
pub type Timetable { services: Map<(Text, Text, Text), List<Flight>>, period: Period }

pub fn Timetable.new(flights: [Flight], period: Period) -> Timetable {
  Timetable { services: flights.group_by(flight => service(flight)), period }
}

fn service(flight: Flight) -> (Text, Text, Text) { (flight.number, flight.from, flight.to) }

// The trip at today's times, and in the schedule's offsets. A leg stays as it was saved if it's
// past, or has no flight to follow. No work moves to a flight that another crew has `taken`.
pub fn Timetable.retime(self, saved: Trip, taken: Set<Flight>) -> Trip {
  duties = saved.duties.map(duty => Duty {
    legs: duty.legs.map(leg => Leg { ..leg, flight: @follow(leg, taken) else leg.flight }),
  })

  Trip { ..saved, duties, is_retimed: has_new_times(duties, saved.duties) }
}

fn Timetable.follow(self, leg: Leg, taken: Set<Flight>) -> Flight? {
  saved = leg.flight
  if @period.is_past(saved) { return none }
  choices = @near(saved).filter(flight => {
    leg.role == :ride or has_same_times(saved, flight) or not taken.has(flight)
  })

  choices.min_by(flight => (shift(saved, flight), flight.departs))
}

// The flights in the period that could be a saved one, retimed.
pub fn Timetable.near(self, saved: Flight) -> List<Flight> {
  flights = @services.get(service(saved)) else return []
  flights.filter(
    flight => shift(saved, flight) <= max_shift_minutes and not @period.is_past(flight)
  )
}

// How many minutes a departure has moved, either way.
pub fn shift(saved: Flight, flight: Flight) -> Int { (flight.departs - saved.departs).abs() }

fn has_same_times(saved: Flight, flight: Flight) -> Bool {
  flight.departs == saved.departs and flight.arrives == saved.arrives
}

fn has_new_times(duties: [Duty], saved: [Duty]) -> Bool {
  for i, duty in duties {
    for j, leg in duty.legs {
      if not has_same_times(saved[i].legs[j].flight, leg.flight) { return true }
    }
  }

  false
}
