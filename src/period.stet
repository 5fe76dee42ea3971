// The time that's being planned. Whatever departs before it is past.
import ./clock { Minute }
import ./schedule { Flight }
import ./trips { Trip }

// If it has no start, nothing is past.
pub data Period { start: Minute? = none }

pub fn Period.is_past(self, flight: Flight) -> Bool {
  @start is some(start) and flight.departs < start
}

pub fn Period.has_begun(self, trip: Trip) -> Bool {
  trip.duties.any(duty => duty.legs.any(leg => @is_past(leg.flight)))
}
