// Takes needless rides out of a route. Selection leaves some in, when a trip loses its flights to
// another crew and rides them instead, or when riding costs no more than waiting.
import ./network { Network, Route, Step, worked }
import ./pay
import ./pricing { Demand, Pricer }

// A route has few flights, so the search among them can be wide.
const width = 16

// Returns the cheapest way found to work the same flights with only this route's legs, from any
// base. Of ways that cost the same, it takes the one with the fewest legs.
pub fn remove(network: Network, route: [Step]) -> Route {
  var rules = copy network.rules
  rules.expenses.ride = max(rules.expenses.ride, 0.01)
  own = Network(route.map(step => network.flights[step.flight]), rules)

  // Each flight is worth more than the whole trip costs, so the best bargains work them all.
  worth = F64(pay.cost(network.trip(route), own.rules).total().units) * 2.0 + 100.0
  demands = route.map(step => if step.role == :work { Demand.open(worth) } else { :crewed })

  var best = copy route
  for base in own.rules.bases {
    for bargain in Pricer(own, base).bargains(own, demands, width, toll: 0.0) {
      other = bargain.map(step => Step { ..step, flight: route[step.flight].flight })
      if worked(other) != worked(route) { continue }
      if (network.cost(other), other.size) < (network.cost(best), best.size) { best = other }
    }
  }

  best
}
