// A trip is a row of duties with a layover between each two, and a duty is a row of legs.
import ./rules { Rules }
import ./schedule { Airport, Flight }

pub type Role = work | ride

pub data Leg { flight: Flight, role: Role }
pub data Duty { legs: List<Leg> } where legs.size > 0

// Whether a trip was published already, and if so, whether it now works flights that it was to
// ride.
pub type Status = new | kept | more_work

pub data Trip {
  base: Airport,
  duties: List<Duty>,
  number: Int = 0,  // A new trip gets its number once the search is over.
  status: Status = :new,
  is_retimed: Bool = false,  // A departure or an arrival isn't the one that was published.
} where duties.size > 0

pub fn Duty.first(self) -> read Flight { @legs[0].flight }
pub fn Duty.last(self) -> read Flight { @legs[@legs.size - 1].flight }

pub fn Duty.report(self, rules: Rules) -> Int { @first().departs - rules.duty.report_minutes }
pub fn Duty.release(self, rules: Rules) -> Int { @last().arrives + rules.duty.release_minutes }

// From report to release, whether the crew works or rides.
pub fn Duty.minutes(self, rules: Rules) -> Int { @release(rules) - @report(rules) }

pub fn Duty.leg_count(self, role: Role) -> Int { @legs.count(leg => leg.role == role) }

pub fn Duty.leg_minutes(self, role: Role) -> Int {
  @legs.sum(leg => if leg.role == role { leg.flight.minutes() } else { 0 })
}

pub fn Duty.rest_before(self, next: Duty, rules: Rules) -> Int {
  next.report(rules) - @release(rules)
}

pub fn Trip.first(self) -> read Duty { @duties[0] }
pub fn Trip.last(self) -> read Duty { @duties[@duties.size - 1] }

pub fn Trip.minutes_away(self, rules: Rules) -> Int {
  @last().release(rules) - @first().report(rules)
}

pub fn Trip.leg_count(self, role: Role) -> Int { @duties.sum(duty => duty.leg_count(role)) }
pub fn Trip.leg_minutes(self, role: Role) -> Int { @duties.sum(duty => duty.leg_minutes(role)) }

pub fn Trip.legs(self) -> List<Leg> { @duties.flat_map(duty => duty.legs) }

pub fn Trip.flights(self, role: Role) -> List<Flight> {
  claim every flight: Flight { result.has(flight) == @has(flight, role) }

  @legs().filter(leg => leg.role == role).map(leg => leg.flight)
}

pub fn Trip.has(self, flight: Flight, role: Role) -> Bool {
  @duties.any(duty => duty.legs.any(leg => leg.role == role and leg.flight == flight))
}

// The same journey, in which this crew also works these flights that it was to ride. If the trip
// was published, it's marked as having more work.
pub fn Trip.taking_over(self, flights: [Flight]) -> Trip {
  claim result.base == @base and result.duties.size == @duties.size
  claim every i, duty in @duties {
    result.duties[i].legs.size == duty.legs.size and every j, leg in duty.legs {
      taken = result.duties[i].legs[j]
      taken.flight == leg.flight
        and (taken.role == :work) == (leg.role == :work or flights.has(leg.flight))
    }
  }

  duties = @duties.map(duty => Duty {
    legs: duty.legs.map(leg => if flights.has(leg.flight) {
      Leg { ..leg, role: :work }
    } else {
      leg
    }),
  })

  Trip { ..self, duties, status: if @status == :new { :new } else { :more_work } }
}
