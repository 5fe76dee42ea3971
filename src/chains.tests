import ./model
import ./rules { TripRules }
import ./samples { at, flight, usual_rules }
import ./schedule { Airport }

// Two crews set out a day apart, and share a hotel. The one that has waited longest would take the
// wrong flight out of it, and be away for a day too many.
test "chains swap their remainders, so that each crew is home in time" {
  stops: List<Airport> = ["AMS", "OSL", "OSL", "OSL", "OSL", "OSL", "AMS"]
  flights = [0, 1, 2, 3, 4, 5].flat_map(day => [
    flight(stops[day], stops[day + 1], at(day, if day == 5 { 900 } else { 800 }), 60),
    flight(stops[day], stops[day + 1], at(day + 1, 830), 60),
  ])

  var rules = usual_rules()
  rules.trip = TripRules { max_minutes: at(6, 0), max_duties: 6 }
  network = Network(flights.sorted_by(leg => leg.departs), rules)
  expect draft(network, List.filled_by(12, i => i)).map(route => route.size) == [6, 6]
}

test "every open flight stays in one chain, which has faults just if it's illegal" {
  set_time_limit(120s)
  seed = each(0..200)
  (flights, rules) = model.airline(each(model.Draw.all), seed, 40)
  network = Network(flights, rules)
  var rng = random.new(seed)
  open = List.filled_by(40, i => i).filter(i => i % 10 != seed % 20)
  var chains = Chains(network, open)
  for slack in [100_000, first_slack, 0] {
    chains.anneal(edit rng, slack)
    routes = chains.routes()
    expect routes.flat_map(route => route.map(step => step.flight)).sorted() == open
    for route in routes {
      is_legal = legality.is_legal(network.trip(route), rules)
      expect (chains.score(route[0].flight).faults == 0) == is_legal
    }
  }
}
