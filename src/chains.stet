// Drafts long trips that fit together, for the market to start from.
//
// Bargains are found one at a time, and when each has dozens of flights, nearly any two overlap. So
// this links all the flights into chains at once, each flight in just one. Chains that meet at an
// airport then swap their remainders until they're legal and cheap, by threshold annealing.
import random { Rng }
import ./clock { minutes_per_day }
import ./legality
import ./network { Network, Route, Step }
import ./pay

// These were tuned on test/long_trips.py. The market does as well by itself unless at least one
// flight in ten is in a long chain.
const long_duties = 5
const flights_per_long_one = 10
const rounds = 100
const first_slack = 450
const most_sweeps = 50
const tries_per_flight = 4

// What a fault weighs, in minutes of pay. A trip's limits weigh far less than a duty's, since any
// layover can mend those, and they mustn't stand in the way of mending a duty.
const weight_per_duty_minute = 100
const trip_minutes_per_weight = 16
const weight_per_wrong_airport = 3000

// Returns legal routes that have no rides, and work only `open` flights, none of them twice.
pub fn draft(network: Network, open: [Int]) -> List<Route> {
  if network.rules.trip.max_duties < long_duties { return [] }

  var chains = Chains(network, open)
  long = chains.routes().filter(route => route.count(step => step.begins_duty) >= long_duties)
  if long.sum(route => route.size) * flights_per_long_one <= open.size { return [] }

  var rng = random.new(0)  // The seed is fixed, so the same input always gives the same plan.
  for left in reverse 0..rounds { chains.anneal(edit rng, slack: first_slack * left / rounds) }
  chains.routes().filter(route => legality.is_legal(network.trip(route), network.rules))
}

// A flight's place in its chain. A base is known by its position in the rules.
data Link {
  from_base: Int?,
  to_base: Int?,
  is_open: Bool = false,
  before: Int? = none,
  after: Int? = none,
}

type Chains { network: read Network, open: [Int], links: List<Link> }

// Away from base, each flight takes the crew that has waited longest, and one that's on duty first.
fn Chains.new(network: Network, open: [Int]) -> Chains {
  bases = network.rules.bases
  links = network.flights.map(flight => {
    Link { from_base: bases.find(flight.from), to_base: bases.find(flight.to) }
  })

  var chains = Chains { network, open, links }
  for flight in open {
    chains.links[flight].is_open = true
    if chains.links[flight].from_base is not none { continue }
    feeders = network.connecting(flight) + network.resting(flight)
    waiting = feeders.first_where(i => chains.links[i].is_open and chains.links[i].after is none)
    chains.join(waiting, flight)
  }

  chains
}

fn Chains.join(edit self, inbound: Int?, outbound: Int?) {
  if inbound is some(flight) { @links[flight].after = outbound }
  if outbound is some(flight) { @links[flight].before = inbound }
}

fn Chains.firsts(self) -> List<Int> { @open.filter(flight => @links[flight].before is none) }
fn Chains.routes(self) -> List<Route> { @firsts().map(first => @route(first)) }

fn Chains.route(self, first: Int) -> Route {
  var route: Route = [Step { flight: first, role: :work, begins_duty: true }], last = first
  while @links[last].after is some(flight) {
    route.push(Step { flight, role: :work, begins_duty: @is_layover(last, flight) })
    last = flight
  }

  route
}

fn Chains.rest(self, inbound: Int, flight: Int) -> Int {
  @network.report(flight) - @network.release(inbound)
}

fn Chains.is_layover(self, inbound: Int, flight: Int) -> Bool {
  @rest(inbound, flight) >= @network.rules.rest.min_minutes
}

// Offers every flight another crew, and spends the other tries on chains that have faults.
fn Chains.anneal(edit self, edit rng: Rng, slack: Int) {
  var flights = copy @open, tries = 0
  for _ in 0..most_sweeps {
    for flight in flights {
      feeders = if rng.chance(0.5) { @network.connecting(flight) } else { @network.resting(flight) }
      inbound = rng.choice(feeders) else continue
      if @links[inbound].is_open { @try_swap(inbound, flight, slack) }
    }

    tries += flights.size
    if flights.is_empty() or tries >= tries_per_flight * @open.size { return }
    faulty = @firsts().filter(first => @score(first).faults > 0)
    flights = faulty.flat_map(first => @route(first).map(step => step.flight))
  }
}

// Gives a flight the crew of `inbound`, and its own crew whatever that one was to do next. That's
// undone if it scores over `slack` worse. Only at a base may it cut a chain in two.
fn Chains.try_swap(edit self, inbound: Int, flight: Int, slack: Int) {
  (other_in, other_out) = (@links[flight].before, @links[inbound].after)
  if other_in == inbound { return }
  is_cut = other_in is some(landed)
    and other_out is some(next)
    and not @network.connecting(next).has(landed)
    and not @network.resting(next).has(landed)
  if is_cut and @links[flight].from_base is none { return }

  before = @total([inbound, flight, none])
  @join(inbound, flight)
  if is_cut {
    @join(other_in, none)
    @join(none, other_out)
  } else {
    @join(other_in, other_out)
  }

  if @total([flight, other_in, other_out]) > before + slack {
    @join(inbound, other_out)
    @join(other_in, flight)
  }
}

// The pay and faults of the chains that have these flights, counting each chain once.
fn Chains.total(self, flights: [Int?; 3]) -> Int {
  var firsts: [Int?; 3] = [none; 3], sum = 0
  for i, flight in flights {
    var first = flight else continue
    while @links[first].before is some(earlier) { first = earlier }
    if firsts.has(first) { continue }
    firsts[i] = first
    score = @score(first)
    sum += score.paid_minutes + score.faults
  }

  sum
}

data Score { paid_minutes: Int, faults: Int }

fn Chains.score(self, first: Int) -> Score {
  rules = @network.rules
  base = @links[first].from_base
  var duty = @duty(first), duties = 0, earned = 0, flying = 0, over_duty = 0, wrong_airports = 0
  loop {
    duties += 1
    flying += duty.flying
    earned += pay.duty_paid_minutes(rules.pay, duty.flying, 0, duty.minutes)
    over_duty += duty.minutes_over
    next = @links[duty.last].after else break
    rest = @rest(duty.last, next)
    over_duty += over(rest, rules.rest.max_minutes)
    if rules.rest.at_least_previous_duty { over_duty += over(duty.minutes, rest) }
    wrong_airports += Int(base is not none and @links[next].from_base == base)
    duty = @duty(next)
  }

  end = @links[duty.last].to_base
  wrong_airports += Int(base is none) + Int(end is none or (base is not none and end != base))
  away = @network.release(duty.last) - @network.report(first)
  over_trip = over(away, rules.trip.max_minutes)
    + minutes_per_day * over(duties, rules.trip.max_duties)
    + over(flying, rules.trip.max_flying_minutes)

  Score {
    paid_minutes: pay.trip_paid_minutes(rules.pay, earned, away),
    faults: over_duty * weight_per_duty_minute
      + over_trip.ceil_div(trip_minutes_per_weight)
      + wrong_airports * weight_per_wrong_airport,
  }
}

// A duty of a chain. A flight too many counts as an hour over its limits.
data Stint { last: Int, minutes: Int, flying: Int, minutes_over: Int }

fn Chains.duty(self, first: Int) -> Stint {
  var last = first, count = 1, flying = @network.flights[first].minutes()
  while @links[last].after is some(next) and not @is_layover(last, next) {
    count += 1
    flying += @network.flights[next].minutes()
    last = next
  }

  limits = @network.rules.duty
  minutes = @network.release(last) - @network.report(first)
  minutes_over = over(minutes, @network.duty_limits[first])
    + over(flying, limits.max_flying_minutes)
    + 60 * over(count, limits.max_flights)
  Stint { last, minutes, flying, minutes_over }
}

fn over(amount: Int, limit: Int?) -> Int {
  if limit is some(most) { max(amount - most, 0) } else { 0 }
}
