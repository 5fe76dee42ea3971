// The time that's being planned. Whatever departs before it is past.
import ./clock { Minute }
import ./schedule { Flight }
import ./trips { Trip }

// If it has no start, nothing is past.
pub data Period { start: Minute? = none }

pub fn Period.is_past(self, flight: Flight) -> Bool {
  @start is some(start) and flight.departs < start
}

pub fn Period.has_begun(self, trip: Trip) -> Bool {
  trip.duties.any(duty => duty.legs.any(leg => @is_past(leg.flight)))
}

pub fn Period.has_passed(self, trip: Trip) -> Bool {
  trip.duties.all(duty => duty.legs.all(leg => @is_past(leg.flight)))
}

pub fn Period.past_flights(self, trip: Trip) -> List<Flight> {
  trip.legs().map(leg => leg.flight).filter(flight => @is_past(flight))
}
