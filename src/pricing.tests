import random { Rng }
import ./model { Draw }
import ./schedule { Flight }
import ./trips { Trip }

fn random_demand(edit rng: Rng) -> Demand {
  match rng.below(10) {
    0 => :grounded
    1 | 2 => :crewed
    else => :open(F64(rng.below(200_000)))
  }
}

// A trip's cost less the worth of its flights, or none if it uses a flight that it mustn't.
fn net_cost(trip: Trip, rules: Rules, demands: Map<Flight, Demand>) -> F64? {
  if model.flights_of(trip, :ride).any(flight => demands.get(flight) == :grounded) { return none }

  var net = F64(pay.cost(trip, rules).total().units)
  for flight in model.flights_of(trip, :work) {
    :open(worth) = try demands.get(flight) else return none
    net -= worth
  }

  net
}

test "every bargain is legal and real, and a wide search finds the best" {
  set_time_limit(120s)
  seed = each(0..300)
  (flights, rules) = model.airline(each(Draw.all), seed, 12)
  var rng = random.stream(seed, 1), demands = Map<Flight, Demand>()
  for flight in flights { demands[flight] = random_demand(edit rng) }

  network = Network(flights, rules)
  var best_found = 0.0
  for base in rules.bases {
    for (width, toll) in [(1, 0.0), (1, 5_000.0), (10_000, 0.0)] {
      for route in Pricer(network, base).bargains(network, demands.values(), width, toll) {
        trip = network.trip(route)
        expect trip.base == base and legality.is_legal(trip, rules)
        net = net_cost(trip, rules, demands) else panic("the trip uses a flight that it mustn't")
        expect net <= 0.0
        best_found = min(best_found, net)
      }
    }
  }

  // The search doesn't round pay or allowance, so it may misjudge each of two trips by a cent.
  for trip in model.legal_trips(flights, rules) {
    if net_cost(trip, rules, demands) is some(net) { expect best_found <= net + 2.0 }
  }
}
