// Which flights can follow which, and the clocks that a crew carries from one to the next. A flight
// is known here by its position in the schedule.
import ./pay
import ./rules { Money, Rules }
import ./schedule { Flight }
import ./trips { Duty, Leg, Role, Trip }

pub type Network {
  pub readonly flights: List<Flight>,
  pub readonly rules: Rules,
  pub surcharge: F64 = 0.0,             // The cents that the search adds to each night and ride.
  pub readonly duty_limits: List<Int>,  // The longest duty that may begin with each flight.
  feeders: List<Feeders>,
  by_arrival: List<Int>,  // Sorted by airport and time, so that each flight's feeders are a run.
}

data Feeders { connecting: Run, resting: Run }
data Run { start: Int, end: Int }

pub fn Network.new(take flights: List<Flight>, take rules: Rules) -> Network {
  require every i in 1..flights.size { flights[i - 1].departs <= flights[i].departs }

  by_arrival =
    List.filled_by(flights.size, i => i).sorted_by(i => (flights[i].to[..], flights[i].arrives))

  off_duty = rules.duty.release_minutes + rules.duty.report_minutes
  longest_wait = rules.connection.max_minutes else rules.duty.max_minutes
  longest_rest = rules.rest.max_minutes else rules.trip.max_minutes
  feeders = flights.map(flight => {
    shortest_wait = rules.connection.min_at(flight.from)
    shortest_stay = max(shortest_wait, rules.rest.min_minutes + off_duty)
    Feeders {
      connecting: landed_before(flights, by_arrival, flight, shortest_wait, longest_wait),
      resting: landed_before(flights, by_arrival, flight, shortest_stay, longest_rest + off_duty),
    }
  })

  duty_limits = flights.map(flight => Int(rules.max_duty_from(flight)))
  Network { flights, rules, duty_limits, feeders, by_arrival }
}

// The flights that land where `next` leaves, from `least` to `most` minutes before it does.
fn landed_before(flights: [Flight], by_arrival: [Int], next: Flight, least: Int, most: Int) -> Run {
  start = by_arrival.partition_point(i => {
    (flights[i].to[..], Int(flights[i].arrives)) < (next.from[..], next.departs - most)
  })

  end = by_arrival.partition_point(i => {
    (flights[i].to[..], Int(flights[i].arrives)) <= (next.from[..], next.departs - least)
  })

  Run { start, end: max(start, end) }
}

// The flights from which a crew can connect to this one in the same duty.
pub fn Network.connecting(self, flight: Int) -> [Int] {
  run = @feeders[flight].connecting
  @by_arrival[run.start..run.end]
}

// The flights after which a crew can lay over, and then begin a duty with this one.
pub fn Network.resting(self, flight: Int) -> [Int] {
  run = @feeders[flight].resting
  @by_arrival[run.start..run.end]
}

// Where a trip stands against its limits on time. These don't depend on who works and who rides.
pub data Clocks { trip_start: Int, duties: Int, duty_start: Int, deadline: Int }

// Whether these clocks leave a crew at least as free as the others do, after the same flight.
pub fn Clocks.are_as_free_as(self, other: Clocks) -> Bool {
  @trip_start >= other.trip_start
    and @duties <= other.duties
    and @duty_start >= other.duty_start
    and @deadline >= other.deadline
}

pub fn Network.report(self, flight: Int) -> Int {
  @flights[flight].departs - @rules.duty.report_minutes
}

pub fn Network.release(self, flight: Int) -> Int {
  @flights[flight].arrives + @rules.duty.release_minutes
}

// The clocks of a trip that begins with this flight, or none if it's too long for that.
pub fn Network.begin_trip(self, flight: Int) -> Clocks? { @begin_duty(flight, @report(flight), 1) }

// Whether a crew on one of the `connecting` flights has the time for this one.
pub fn Network.can_connect(self, clocks: Clocks, flight: Int) -> Bool {
  @release(flight) <= clocks.deadline
}

// The clocks of a crew that rests after `inbound`, one of the `resting` flights, and then takes
// `flight`. It's none if that breaks a limit.
pub fn Network.lay_over(self, clocks: Clocks, inbound: Int, flight: Int) -> Clocks? {
  if clocks.duties == @rules.trip.max_duties { return none }

  released = @release(inbound)
  is_short = @report(flight) - released < released - clocks.duty_start
  if is_short and @rules.rest.at_least_previous_duty { return none }
  @begin_duty(flight, clocks.trip_start, clocks.duties + 1)
}

fn Network.begin_duty(self, flight: Int, trip_start: Int, duties: Int) -> Clocks? {
  duty_start = @report(flight)
  deadline = min(duty_start + @duty_limits[flight], trip_start + @rules.trip.max_minutes)
  if @release(flight) > deadline { return none }
  Clocks { trip_start, duties, duty_start, deadline }
}

// The search for coverage drops a crew when another is as free. This is why that loses nothing: the
// freer crew can make any move that the other can, and is still as free after it.
pub proof fn freer_crew_can_follow(
  network: Network,
  freer: Clocks,
  other: Clocks,
  inbound: Int,
  flight: Int,
) {
  require 0 <= flight < network.flights.size
  require freer.are_as_free_as(other), other.duties <= network.rules.trip.max_duties
  claim if network.can_connect(other, flight) { network.can_connect(freer, flight) }
  claim if network.lay_over(other, inbound, flight) returns some(rested)
      and network.lay_over(freer, inbound, flight) returns followed {
    followed is some(fresher) and fresher.are_as_free_as(rested)
  }
}

// A trip as the search holds it.
pub type Route = List<Step>
pub data Step { flight: Int, role: Role, begins_duty: Bool }

// The flights that a route works.
pub fn worked(route: [Step]) -> List<Int> {
  route.filter(step => step.role == :work).map(step => step.flight)
}

pub fn Network.trip(self, route: [Step]) -> Trip {
  var duties = List<Duty>()
  for step in route {
    leg = Leg { flight: @flights[step.flight], role: step.role }
    if step.begins_duty {
      duties.push(Duty { legs: [leg] })
    } else {
      duties[duties.size - 1].legs.push(leg)
    }
  }

  Trip { base: @flights[route[0].flight].from, duties }
}

pub fn Network.cost(self, route: [Step]) -> Money { pay.cost(@trip(route), @rules).total() }

// Of two ways to work the same flights, the one with the lower score is better. That's the cheaper,
// or else the one with fewer nights and rides.
pub fn score_trips(trips: [Trip], rules: Rules) -> (i128, Int) {
  costs = trips.map(trip => pay.cost(trip, rules))
  (costs.sum(cost => i128(cost.total().units)), costs.sum(cost => cost.nights + cost.rides))
}

pub fn Network.score(self, routes: [Route]) -> (i128, Int) {
  score_trips(routes.map(route => @trip(route)), @rules)
}

// These are prices as the search sees them, in cents and with the surcharge.
pub fn Network.fare(self) -> F64 { F64(@rules.expenses.ride.units) + @surcharge }

pub fn Network.room(self, airport: Str) -> F64 {
  F64(@rules.expenses.hotel_at(airport).units) + @surcharge
}

pub fn Network.price(self, route: [Step]) -> F64 {
  cost = pay.cost(@trip(route), @rules)
  F64(cost.total().units) + @surcharge * F64(cost.nights + cost.rides)
}
