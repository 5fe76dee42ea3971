// Takes needless rides out of a route. Selection leaves some in, when a trip loses its flights to
// another crew and rides them instead, or when riding costs no more than waiting.
import ./legality
import ./network { Network, Route, Step, worked }
import ./pricing { Demand, Pricer }
import ./rules { Money }

// A route has few flights, so the search among them can be wide.
const width = 16

// Returns the best legal way found to work the same flights with only this route's legs, from any
// base, or none if that's over the budget. Of ways with the same score, it takes the one with the
// fewest legs. The route itself may have too much flying, which moving a layover can mend.
pub fn remove(network: Network, route: [Step], budget: Money) -> Route? {
  var own = Network(route.map(step => network.flights[step.flight]), network.rules)
  own.surcharge = 0.01  // Enough to break a tie, and too little to outweigh a cent.

  // Each flight is worth more than the whole trip may cost, so the best bargains work them all.
  worth = F64(budget.units) * 2.0 + 100.0
  demands = route.map(step => if step.role == :work { Demand.open(worth) } else { :crewed })

  var ways = List<Route>()
  if legality.is_legal(network.trip(route), network.rules) { ways.push(route) }
  for base in own.rules.bases {
    for bargain in Pricer(own, base).bargains(own, demands, width, toll: 0.0) {
      other = bargain.map(step => Step { ..step, flight: route[step.flight].flight })
      if worked(other) == worked(route) { ways.push(other) }
    }
  }

  ways.retain(way => network.cost(way) <= budget)
  ways.min_by(way => (network.score([way]), way.size))
}
