import ./model { Draw }
import ./pay
import ./samples { at, flight, usual_rules }

fn obstacles(flights: [Flight]) -> List<Obstacle?> {
  survey(Network(flights, usual_rules())).map(finding => match finding {
    :route(_) => none
    :blocked(obstacle) => some(obstacle)
  })
}

test "a flight that can't be covered says why" {
  expect obstacles([
    flight("LHR", "AMS", at(0, 700), 60),
    flight("AMS", "OSL", at(0, 800), 60),
    flight("OSL", "AMS", at(0, 1000), 60),
    flight("AMS", "LHR", at(0, 1200), 60),
  ]) == [:out_of_reach, none, none, :no_way_home]
}

test "nobody rides home on a flight that's too long to have a crew" {
  expect obstacles([flight("AMS", "JFK", at(0, 800), 480), flight("JFK", "AMS", at(1, 800), 481)])
    == [:no_way_home, :too_long]
}

// Two crews can get to Madrid. The one that left base later has had the longer duty, so only the
// other can rest enough for the flight home.
test "a crew with less time left isn't dropped if it needs less rest" {
  flights = [
    flight("AMS", "LHR", at(0, 700), 60),
    flight("AMS", "CPH", at(0, 2200), 60),
    flight("LHR", "OSL", at(0, 2330), 120),
    flight("CPH", "OSL", at(0, 2345), 120),
    flight("OSL", "MAD", at(1, 400), 225),
    flight("MAD", "AMS", at(1, 1900), 120),
  ]

  expect obstacles(flights) == [none, :no_way_home, none, :no_way_home, none, none]
}

const seeds = 1500
const flight_count = 12

test "a flight gets a route just when some trip could work it" {
  set_time_limit(120s)
  (flights, rules) = model.airline(each(Draw.all), each(0..seeds), flight_count)
  coverable = model.flyable_trips(flights, rules).flat_map(trip => model.flights_of(trip, :work))

  network = Network(flights, rules)
  for crowd in [usual_crowd, 0] {
    for i, finding in survey(network, crowd) {
      expect (finding is :route(_)) == coverable.has(flights[i])
      :route(route) = finding else continue
      expect legality.is_legal(network.trip(route), rules)
      expect model.flights_of(network.trip(route), :work) == [flights[i]]
    }
  }
}

test "thinning every crowd blocks the same flights as thinning none, for the same reasons" {
  set_time_limit(120s)
  (flights, rules) = model.airline(each(Draw.all), each(0..100), 60)
  network = Network(flights, rules)
  thorough = survey(network, crowd: Int.max_value())
  for i, finding in survey(network, crowd: 0) {
    expect finding == thorough[i] or (finding is :route(_) and thorough[i] is :route(_))
  }
}

// Without this, "a flight gets a route just when some trip could work it" could go on passing while
// it tried only short trips.
test "the drawn airlines have many flights that only a long trip can work" {
  set_time_limit(120s)
  var needing_duties = [0; 7], needing_long_layover = 0
  for seed in 0..seeds {
    (flights, rules) = model.airline(:chained, seed, flight_count)
    trips = model.flyable_trips(flights, rules)
    for flight in flights {
      working = trips.filter(trip => model.flights_of(trip, :work).has(flight))
      fewest = working.map(trip => trip.duties.size).min() else continue
      needing_duties[fewest] += 1
      needing_long_layover += Int(
        working.all(trip => pay.cost(trip, rules).nights >= trip.duties.size)
      )
    }
  }

  expect needing_duties[3] >= 800 and needing_duties[4] >= 100
  expect needing_long_layover >= 1000
}
