// Turns a schedule into a checked plan.
import ./detours
import ./network { Network, Route }
import ./period { Period }
import ./plans { Plan }
import ./reach { Obstacle }
import ./rules { Rules }
import ./schedule { Flight }
import ./selection
import ./takeovers

// The flights have to be in order of departure. Also returns why each uncovered one is uncovered.
pub fn make_plan(
  scheduled: [Flight],
  rules: Rules,
  period: Period = Period {},
) -> (Plan, Map<Flight, Obstacle>) {
  claim result.0.flights == scheduled.filter(flight => not period.is_past(flight))
  claim identical(result.0.rules, rules)

  flights = scheduled.filter(flight => not period.is_past(flight))
  network = Network(flights, rules)
  var reserves = List<Route>(), obstacles = Map<Flight, Obstacle>()
  for i, finding in reach.survey(network) {
    match finding {
      :route(route) => reserves.push(route)
      :blocked(obstacle) => obstacles[flights[i]] = obstacle
    }
  }

  var trips = best_routes(network, reserves).map(route => network.trip(route))
  trips.sort_by(trip => (trip.first().first().departs, trip.base[..]))
  for i, edit trip in trips { trip.number = i + 1 }
  plan = Plan.of(flights, rules, trips) catch flaw { panic("the search made a bad plan: {flaw}") }
  if plan.uncovered != obstacles.keys() { panic("a flight that had a route was left uncovered") }
  (plan, obstacles)
}

fn best_routes(network: Network, reserves: [Route]) -> List<Route> {
  choices = selection.surcharges(network, reserves).map(surcharge => {
    var surcharged = copy network
    surcharged.surcharge = surcharge
    routes = selection.select(surcharged, reserves).map(route => {
      detours.remove(network, route, budget: network.cost(route))
        else panic("a selected route is legal")
    })

    takeovers.apply(network, routes)
  })

  choices.min_by(routes => network.score(routes)) else panic("there's at least one search")
}
