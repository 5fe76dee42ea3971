import random
import ./model
import ./samples { at, flight, usual_rules }

fn obstacles(flights: [Flight]) -> List<Obstacle?> {
  survey(Network(flights, usual_rules())).map(finding => match finding {
    :route(_) => none
    :blocked(obstacle) => some(obstacle)
  })
}

test "a flight that can't be covered says why" {
  expect obstacles([
    flight("LHR", "AMS", at(0, 700), 60),
    flight("AMS", "OSL", at(0, 800), 60),
    flight("OSL", "AMS", at(0, 1000), 60),
    flight("AMS", "LHR", at(0, 1200), 60),
  ]) == [:out_of_reach, none, none, :no_way_home]
}

test "nobody rides home on a flight that's too long to have a crew" {
  expect obstacles([flight("AMS", "JFK", at(0, 800), 480), flight("JFK", "AMS", at(1, 800), 481)])
    == [:no_way_home, :too_long]
}

test "a flight gets a route just when some trip could work it" {
  var rng = random.new(each(0..400))
  rules = model.random_rules(edit rng)
  flights = model.random_flights(edit rng, 12)
  coverable = model.flyable_trips(flights, rules).flat_map(trip => model.flights_of(trip, :work))

  network = Network(flights, rules)
  for i, finding in survey(network) {
    expect (finding is :route(_)) == coverable.has(flights[i])
    :route(route) = finding else continue
    expect legality.is_legal(network.trip(route), rules)
    expect model.flights_of(network.trip(route), :work) == [flights[i]]
  }
}
