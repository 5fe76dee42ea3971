// Selects a cheap set of trips, by column generation and diving. The market says what each flight
// is worth, the search finds trips that are bargains at those worths, and the two take turns. Then
// the surest trips are awarded a few at a time, with more turns in between to mend what's left.
import parallel
import ./market { Market }
import ./network { Network, Route }
import ./pricing { Pricer }

// These were tuned on schedules from test/airline.py. They count rounds and not seconds, so that
// the same input always gives the same plan.
const opening_rounds = 50
const rounds_per_award = 2
const awards_to_clear = 25  // Each award takes about one in this many of the open flights.
const widest = 16

// A small schedule can afford a wide search, and several tries.
fn search_width(flight_count: Int) -> Int { (4_000 / max(flight_count, 1)).clamp(1, widest) }
fn search_tries(flight_count: Int) -> Int { (1_000 / max(flight_count, 1)).clamp(1, 16) }

// Each reserve is a legal route that works one flight. Returns routes that work each of those
// flights once, and ride no others.
pub fn select(network: Network, reserves: [Route]) -> List<Route> {
  pricers = network.rules.bases.map(base => Pricer(network, base))
  tries = search_tries(network.flights.size)
  dive(network, pricers, Market(network, reserves), opening_rounds, tries)
}

// Awards trips until no flight is open. An award is never taken back, so the first time that no
// trip is sure, this follows up to `tries` of the rivals to the end, and keeps the cheapest ending.
fn dive(
  network: Network,
  pricers: [Pricer],
  take start: Market,
  first_rounds: Int,
  tries: Int,
) -> List<Route> {
  var market = start, chosen = List<Route>(), rounds = first_rounds
  while market.open_count() > 0 {
    for round in 0..rounds {
      market.settle()
      market.add(network, bargains(network, pricers, market, round))
    }

    market.settle()
    count = market.open_count().ceil_div(awards_to_clear)
    rivals = min(tries, market.rival_count())
    if rivals > 1 {
      endings = List.filled_by(rivals, skip => {
        var rest = copy market
        awarded = rest.award(network, count, skip)
        awarded + dive(network, pricers, rest, rounds_per_award, tries: 1)
      })

      cheapest = endings.min_by(routes => routes.sum(route => i128(network.cost(route).units)))
      return chosen + (cheapest else panic("each rival has an ending"))
    }

    chosen.append(market.award(network, count))
    rounds = rounds_per_award
  }

  chosen
}

fn bargains(network: Network, pricers: [Pricer], market: Market, round: Int) -> List<Route> {
  demands = market.demands()
  width = search_width(network.flights.size)

  // A toll finds bargains that fit together, which the widest search does by itself. It also hides
  // the slightest ones, so every other round has none.
  toll = if width < widest and round % 2 == 0 { market.step() } else { 0.0 }
  parallel
    .map(pricers, pricer => pricer.bargains(network, demands, width, toll))
    .flat_map(routes => routes)
}
