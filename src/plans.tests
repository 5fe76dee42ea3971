import ./rules { Expenses, PayRules }
import ./samples { ride, trip, usual_rules, work }

const out = work("AMS", "OSL", 480, 60)
const back = work("OSL", "AMS", 600, 60)
const later = work("OSL", "AMS", 660, 60)
const flights: List<Flight> = [out.flight, back.flight, later.flight]

fn plan_of(trips: [Trip]) -> Plan { Plan.of(flights, usual_rules(), trips) }

test "the flights that nobody works are uncovered" {
  expect plan_of([]).uncovered == flights
  expect plan_of([trip([[out, back]])]).uncovered == [later.flight]
}

test "a crew may ride on a flight that another works" {
  trips = [trip([[out, back]]), trip([[ride("AMS", "OSL", 480, 60), later]])]
  expect plan_of(trips).uncovered.is_empty()
}

test "a ride doesn't give a flight its crew" {
  expect plan_of([trip([[ride("AMS", "OSL", 480, 60), later]])]) fails :ride_without_crew
}

test "a trip that only rides is refused, though a duty may" {
  (ride_out, ride_back) = (Leg { ..out, role: :ride }, Leg { ..back, role: :ride })
  expect plan_of([trip([[out, back]]), trip([[ride_out, ride_back]])]) fails :only_rides

  morning = work("OSL", "AMS", 1920, 60)
  trips = [trip([[out, back]]), trip([[ride_out], [morning]])]
  expect Plan.of(flights + [morning.flight], usual_rules(), trips).uncovered == [later.flight]
}

test "two crews can't work one flight" {
  expect plan_of([trip([[out, back]]), trip([[out, later]])]) fails :two_crews
}

test "an illegal trip or a retimed flight is refused" {
  expect plan_of([trip([[out]])]) fails :illegal_trip
  retimed = Leg { flight: Flight { ..back.flight, arrives: 659 }, role: :work }
  expect plan_of([trip([[out, retimed]])]) fails :unknown_flight
}

// Each of two crews works one way, and rides the other.
const halves: List<Trip> = [
  trip([[out, Leg { ..back, role: :ride }]]),
  trip([[Leg { ..out, role: :ride }, back]]),
]

test "a trip is refused if another crew rides its work, unless that crew may not work it" {
  expect plan_of(halves) fails :needless_trip

  var rules = usual_rules()
  rules.duty.max_flying_minutes = 120
  expect Plan.of(flights, rules, halves) fails :needless_trip
  rules.duty.max_flying_minutes = 119
  expect Plan.of(flights, rules, halves).trips == halves
}

// One flight's pay rounds down to nothing, but that of both rounds up to a cent.
test "a trip stays if taking it over would cost a cent more" {
  short: List<Leg> = [work("AMS", "OSL", 480, 20), work("OSL", "AMS", 600, 20)]
  trips = [0, 1].map(ridden => {
    var legs = short
    legs[ridden].role = :ride
    trip([legs])
  })

  var rules = usual_rules()
  rules.pay = PayRules { per_hour: 0.01, ride_percent: 0 }
  rules.expenses = Expenses { hotel_night: 0, ride: 0 }
  expect Plan.of(short.map(leg => leg.flight), rules, trips).trips == trips
  rules.pay.per_hour = 0
  expect Plan.of(short.map(leg => leg.flight), rules, trips) fails :needless_trip
}

test "a kept trip is never needless, but its crew may make a new one so" {
  kept = halves.map(half => Trip { ..half, status: :kept })
  expect plan_of(kept).trips == kept
  expect plan_of([kept[0], halves[1]]) fails :needless_trip
}

test "a past leg needs no flight or crew, and only a kept trip may have one" {
  period = Period { start: 481 }
  begun = trip([[Leg { ..out, role: each(:work, :ride) }, back]])
  expect Plan.of(flights[1..], usual_rules(), [begun], period) fails :backdated_trip
  expect Plan.of(flights[1..], usual_rules(), [Trip { ..begun, status: :kept }], period).uncovered
    == [later.flight]
}
