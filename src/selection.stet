// Selects a cheap set of trips, by column generation and diving. The market says what each flight
// is worth, the search finds trips that are bargains at those worths, and the two take turns. Then
// the surest trips are awarded a few at a time, with more turns in between to mend what's left.
import parallel
import ./chains
import ./market { Market }
import ./network { Network, Route, worked }
import ./pricing { Pricer }

// These were tuned on schedules from test/airline.py. They count rounds and not seconds, so that
// the same input always gives the same plan.
const opening_rounds = 50
const rounds_per_award = 2
const awards_to_clear = 25  // Each award takes about one in this many of the open flights.
const widest = 16

// A small schedule can afford a wide search, and several tries.
fn search_width(flight_count: Int) -> Int { (4_000 / max(flight_count, 1)).clamp(1, widest) }
fn search_tries(flight_count: Int) -> Int { (1_000 / max(flight_count, 1)).clamp(1, 16) }

// Tuned too. A smaller share of a usual reserve's cost leaves more rides in a large plan.
const surcharge_per_reserve_cost = 0.01
const most_flights_to_search_twice = 500
const most_flights_to_always_search_twice = 50

// The surcharges to search with, one search for each.
//
// A surcharge on every night and ride breaks ties in favor of fewer, but it can also outweigh a
// small saving, so a schedule that can afford it is searched both with and without. A larger one
// only gets a surcharge if something is free, since its plans seldom tie otherwise.
pub fn surcharges(network: Network, reserves: [Route]) -> List<F64> {
  costs = reserves.map(route => network.cost(route).units).filter(cost => cost > 0).sorted()
  usual = if costs.is_empty() { 1 } else { costs[costs.size / 2] }
  surcharge = surcharge_per_reserve_cost * F64(usual)

  size = network.flights.size
  if network.rules.has_free_price() {
    if size <= most_flights_to_search_twice { [0.0, surcharge] } else { [surcharge] }
  } else {
    if size <= most_flights_to_always_search_twice { [0.0, surcharge] } else { [0.0] }
  }
}

// Each reserve is a legal route that works one flight. Returns routes that work each of those
// flights once, and ride no others but those that are `crewed` already.
pub fn select(network: Network, reserves: [Route], crewed: [Int]) -> List<Route> {
  pricers = network.rules.bases.map(base => Pricer(network, base))
  tries = search_tries(network.flights.size)
  var market = Market(network, reserves, crewed)
  market.add(network, chains.draft(network, reserves.flat_map(route => worked(route))))
  dive(network, pricers, market, opening_rounds, tries)
}

// Awards trips until no flight is open. An award is never taken back, so the first time that no
// trip is sure, this follows up to `tries` of the rivals to the end, and keeps the best ending.
fn dive(
  network: Network,
  pricers: [Pricer],
  take start: Market,
  first_rounds: Int,
  tries: Int,
) -> List<Route> {
  var market = start, chosen = List<Route>(), rounds = first_rounds
  while market.open_count() > 0 {
    for round in 0..rounds {
      market.settle()
      market.add(network, bargains(network, pricers, market, round))
    }

    market.settle()
    count = market.open_count().ceil_div(awards_to_clear)
    rivals = min(tries, market.rival_count())
    if rivals > 1 {
      endings = List.filled_by(rivals, skip => {
        var rest = copy market
        awarded = rest.award(network, count, skip)
        awarded + dive(network, pricers, rest, rounds_per_award, tries: 1)
      })

      best = endings.min_by(routes => network.score(routes))
      return chosen + (best else panic("each rival has an ending"))
    }

    chosen.append(market.award(network, count))
    rounds = rounds_per_award
  }

  chosen
}

fn bargains(network: Network, pricers: [Pricer], market: Market, round: Int) -> List<Route> {
  demands = market.demands()
  width = search_width(network.flights.size)

  // A toll finds bargains that fit together, which the widest search does by itself. It also hides
  // the slightest ones, so every other round has none.
  toll = if width < widest and round % 2 == 0 { market.step() } else { 0.0 }
  parallel
    .map(pricers, pricer => pricer.bargains(network, demands, width, toll))
    .flat_map(routes => routes)
}
