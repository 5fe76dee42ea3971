// Works out what each flight is worth, by letting candidate trips compete to cover it.
//
// This is the linear relaxation of choosing trips: each gets a share from 0 up, and the shares that
// work a flight have to add up to 1. It's solved roughly, by coordinate descent on the augmented
// Lagrangian, and a flight's worth is its multiplier. Amounts are floats, in cents.
import ./network { Network, Route, Step, worked }
import ./pricing { Demand }

data Candidate {
  route: Route,
  worked: List<Int>,
  cost: F64,
  share: F64 = 0.0,
  is_reserve: Bool = false,
}

fn Candidate.new(network: Network, take route: Route) -> Candidate {
  cost = network.price(route)
  Candidate { worked: worked(route), route, cost }
}

fn Candidate.net_cost(self, lots: [Lot]) -> F64 {
  @cost - @worked.sum(flight => lots[flight].worth)
}

// A flight in the market. `cover` is its candidates' shares, less `surplus`, which is the crews too
// many that would pay a fare and ride.
data Lot { status: Status, worth: F64, cover: F64 = 0.0, surplus: F64 = 0.0 }

type Status = open | crewed | grounded

pub type Market { lots: List<Lot>, candidates: List<Candidate>, fare: F64, least_step: F64 }

// These were tuned on schedules from test/airline.py.
const passes = 10
const sweeps_per_pass = 2
const step_per_worth = 0.05
const least_step_per_reserve_cost = 0.001
const candidates_per_flight = 6
const sure_share = 0.9
const least_share = 0.01

// Each reserve is a route that works one flight. A flight with no reserve is grounded, unless it's
// `crewed` already. Reserves are never thrown out, so an open flight always has a candidate.
pub fn Market.new(network: Network, reserves: [Route], crewed: [Int] = []) -> Market {
  candidates = reserves.map(route => Candidate { ..Candidate(network, route), is_reserve: true })
  var lots = List.filled(network.flights.size, Lot { status: :grounded, worth: 0.0 })
  for flight in crewed { lots[flight].status = :crewed }
  for flight in candidates.flat_map(candidate => candidate.worked) {
    wages = F64(network.rules.pay.per_hour.units) * F64(network.flights[flight].minutes()) / 60.0
    lots[flight] = Lot { status: :open, worth: wages }
  }

  mean_cost = candidates.sum(candidate => candidate.cost) / F64(max(candidates.size, 1))
  least_step = least_step_per_reserve_cost * max(mean_cost, 1.0)
  Market { lots, candidates, fare: network.fare(), least_step }
}

pub fn Market.open_count(self) -> Int { @lots.count(lot => lot.status == :open) }

pub fn Market.demands(self) -> List<Demand> {
  @lots.map(lot => match lot.status {
    :open => Demand.open(lot.worth)
    :crewed => :crewed
    :grounded => :grounded
  })
}

// Adds routes that work only open flights. If there are many candidates, the worst make way.
pub fn Market.add(edit self, network: Network, routes: [Route]) {
  room = candidates_per_flight * @open_count()
  if @candidates.size > room + @open_count() {
    cutoff = @candidates.map(candidate => candidate.net_cost(@lots)).sorted_by(net => net)[room]
    @candidates.retain(candidate => {
      candidate.is_reserve or candidate.share > 0.0 or candidate.net_cost(@lots) < cutoff
    })
  }

  for route in routes { @candidates.push(Candidate(network, route)) }
}

// How far a flight's worth falls when it gets one more crew. Small steps keep the worths from
// swinging while good candidates are still missing.
pub fn Market.step(self) -> F64 {
  require @open_count() > 0

  total_worth = @lots.sum(lot => if lot.status == :open { lot.worth.abs() } else { 0.0 })
  max(step_per_worth * total_worth / F64(@open_count()), @least_step)
}

// Moves the shares and worths toward their balance.
pub fn Market.settle(edit self) {
  if @open_count() == 0 { return }

  step = @step()
  for _ in 0..passes {
    for edit lot in @lots {
      if lot.status == :open { lot.worth += step * (1.0 - lot.cover) }
    }

    for _ in 0..sweeps_per_pass { @adjust_shares(step) }
  }
}

// Gives each candidate in turn the share at which it breaks even, or none if it can't. The more a
// flight is covered, the less it's worth.
fn Market.adjust_shares(edit self, step: F64) {
  for edit candidate in @candidates {
    net_cost = candidate.net_cost(@lots)
    if net_cost >= 0.0 and candidate.share == 0.0 { continue }

    change = max(-net_cost / (step * F64(candidate.worked.size)), -candidate.share)
    candidate.share += change
    for flight in candidate.worked { @lots[flight].add_cover(change, step) }
  }

  for edit lot in @lots {
    if lot.status != :open { continue }
    change = max(-(@fare + lot.worth) / step, -lot.surplus)
    lot.surplus += change
    lot.add_cover(-change, step)
  }
}

fn Lot.add_cover(edit self, change: F64, step: F64) {
  @cover += change
  @worth -= step * change
}

// How many candidates have a share, or 0 if one is sure, since it has about a whole share.
pub fn Market.rival_count(self) -> Int {
  if @candidates.any(candidate => candidate.share >= sure_share) { return 0 }
  @candidates.count(candidate => candidate.share >= least_share)
}

// Takes the candidates with the largest shares but the first `skip`, until they work at least
// `count` flights or no more fit. No flight is ever worked by two of the routes that this returns.
pub fn Market.award(edit self, network: Network, count: Int, skip: Int = 0) -> List<Route> {
  @candidates.sort_by(candidate => -candidate.share)
  var awarded = List<Route>(), crewed = 0
  for candidate in @candidates[skip..] {
    if crewed >= count { break }
    if candidate.worked.any(flight => @lots[flight].status != :open) { continue }
    for flight in candidate.worked { @lots[flight].status = :crewed }
    crewed += candidate.worked.size
    awarded.push(candidate.route)
  }

  // The rest ride the flights that they've lost, which keeps them legal.
  for edit candidate in @candidates {
    if candidate.worked.all(flight => @lots[flight].status == :open) { continue }
    route = candidate.route.map(step => {
      if @lots[step.flight].status == :open { step } else { Step { ..step, role: :ride } }
    })

    candidate = Candidate {
      ..Candidate(network, route),
      share: candidate.share,
      is_reserve: candidate.is_reserve,
    }
  }

  @candidates.retain(candidate => not candidate.worked.is_empty())
  awarded
}
