import ./samples { at, flight, ride, trip, usual_rules, work }

const departure = at(2, 1200)

// Flights that land in London these many minutes before the last flight leaves it.
fn arrivals(gaps: [Int]) -> Network {
  inbound = gaps.map(gap => flight("AMS", "LHR", departure - gap - 60, 60))
  Network(inbound + [flight("LHR", "AMS", departure, 60)], usual_rules())
}

test "a flight's feeders are those that land within the limits, to the minute" {
  expect arrivals([241, 240, 45, 44]).connecting(4) == [1, 2]
  expect arrivals([2236, 2235, 675, 674]).resting(4) == [1, 2]
}

test "a flight that lands elsewhere is no feeder" {
  network = Network([flight("AMS", "OSL", 0, 60), flight("LHR", "AMS", 120, 60)], usual_rules())
  expect network.connecting(1).is_empty() and network.resting(1).is_empty()
}

test "a duty ends by its own limit or the trip's, whichever comes first" {
  network = arrivals([700])
  report = departure - 60
  rested = Clocks { trip_start: report - 1000, duties: 2, duty_start: report - 1000, deadline: 0 }
  expect network.lay_over(rested, 0, 1)
    == Clocks { trip_start: report - 1000, duties: 3, duty_start: report, deadline: report + 720 }
  expect network.lay_over(Clocks { ..rested, trip_start: report - 4185 }, 0, 1)?.deadline
    == report + 135
  expect network.lay_over(Clocks { ..rested, trip_start: report - 4186 }, 0, 1) is none
  expect network.lay_over(Clocks { ..rested, duties: 3 }, 0, 1) is none
}

test "a route becomes a trip" {
  legs = [work("AMS", "OSL", 0, 60), ride("OSL", "LHR", 100, 60), work("LHR", "AMS", 900, 60)]
  network = Network(legs.map(leg => leg.flight), usual_rules())
  route = List.filled_by(3, i => Step { flight: i, role: legs[i].role, begins_duty: i != 1 })
  expect network.trip(route) == trip([[legs[0], legs[1]], [legs[2]]])
}
