// Selects a cheap set of trips, by column generation and diving. The market says what each flight
// is worth, the search finds trips that are bargains at those worths, and the two take turns. Then
// the surest trips are awarded a few at a time, with more turns in between to mend what's left.
import parallel
import ./market { Market }
import ./network { Network, Route }
import ./pricing { Pricer }

// These were tuned on schedules from test/airline.py. They count rounds and not seconds, so that
// the same input always gives the same plan.
const opening_rounds = 50
const rounds_per_award = 2
const awards_to_clear = 25  // Each award takes about one in this many of the open flights.
const widest = 16

// A small schedule can afford a wide search.
fn search_width(flight_count: Int) -> Int { (4_000 / max(flight_count, 1)).clamp(1, widest) }

// Each reserve is a legal route that works one flight. Returns routes that work each of those
// flights once, and ride no others.
pub fn select(network: Network, reserves: [Route]) -> List<Route> {
  pricers = network.rules.bases.map(base => Pricer(network, base))
  var market = Market(network, reserves), chosen = List<Route>(), rounds = opening_rounds
  while market.open_count() > 0 {
    for round in 0..rounds {
      market.settle()
      market.add(network, bargains(network, pricers, market, round))
    }

    market.settle()
    chosen.append(market.award(network, market.open_count().ceil_div(awards_to_clear)))
    rounds = rounds_per_award
  }

  chosen
}

fn bargains(network: Network, pricers: [Pricer], market: Market, round: Int) -> List<Route> {
  demands = market.demands()
  width = search_width(network.flights.size)

  // A toll finds bargains that fit together, which the widest search does by itself. It also hides
  // the slightest ones, so every other round has none.
  toll = if width < widest and round % 2 == 0 { market.step() } else { 0.0 }
  parallel
    .map(pricers, pricer => pricer.bargains(network, demands, width, toll))
    .flat_map(routes => routes)
}
