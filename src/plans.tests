import ./samples { ride, trip, usual_rules, work }

const out = work("AMS", "OSL", 480, 60)
const back = work("OSL", "AMS", 600, 60)
const later = work("OSL", "AMS", 660, 60)
const flights: List<Flight> = [out.flight, back.flight, later.flight]

fn plan_of(trips: [Trip]) -> Plan { Plan.of(flights, usual_rules(), trips) }

test "the flights that nobody works are uncovered" {
  expect plan_of([]).uncovered == flights
  expect plan_of([trip([[out, back]])]).uncovered == [later.flight]
}

test "a crew may ride on a flight that another works" {
  trips = [trip([[out, back]]), trip([[ride("AMS", "OSL", 480, 60), later]])]
  expect plan_of(trips).uncovered.is_empty()
}

test "a ride doesn't give a flight its crew" {
  expect plan_of([trip([[ride("AMS", "OSL", 480, 60), later]])]) fails :ride_without_crew
}

test "a trip that only rides is refused, though a duty may" {
  (ride_out, ride_back) = (Leg { ..out, role: :ride }, Leg { ..back, role: :ride })
  expect plan_of([trip([[out, back]]), trip([[ride_out, ride_back]])]) fails :only_rides

  morning = work("OSL", "AMS", 1920, 60)
  trips = [trip([[out, back]]), trip([[ride_out], [morning]])]
  expect Plan.of(flights + [morning.flight], usual_rules(), trips).uncovered == [later.flight]
}

test "two crews can't work one flight" {
  expect plan_of([trip([[out, back]]), trip([[out, later]])]) fails :two_crews
}

test "an illegal trip or a retimed flight is refused" {
  expect plan_of([trip([[out]])]) fails :illegal_trip
  retimed = Leg { flight: Flight { ..back.flight, arrives: 659 }, role: :work }
  expect plan_of([trip([[out, retimed]])]) fails :unknown_flight
}
