// Looks for bargains: trips that cost less than the flights that they work are worth.
//
// It goes through the flights in order of departure, and keeps only the best few partial trips at
// each. That can miss a bargain, which costs money but never legality or coverage. Amounts are
// floats, in cents, and only guide the search.
import ./legality { is_within }
import ./network { Clocks, Network, Route, Step }
import ./pay
import ./rules { Rules }
import ./trail { Partial, Trail }

// A flight that has its crew can only be ridden, and one that will never have a crew can't even be
// that.
pub type Demand = open(worth: F64) | crewed | grounded

// A partial trip, as it stands when its last flight lands.
data Crew {
  clocks: Clocks,
  duty_flights: Int = 0,
  duty_flying: Int = 0,
  duty_riding: Int = 0,
  trip_flying: Int = 0,
  earned: Int = 0,      // The minutes of pay for its earlier duties.
  spent: F64 = 0.0,     // Hotels, fares and tolls, less the worth of the flights it has worked.
  net_cost: F64 = 0.0,  // The same, with the pay and allowance that are due if it ends here.
}

// The minutes of pay for all its duties, if it's released at this time.
inline fn Crew.earned_by(self, release: Int, rules: Rules) -> Int {
  length = release - @clocks.duty_start
  @earned + pay.duty_paid_minutes(rules.pay, @duty_flying, @duty_riding, length)
}

inline fn Crew.priced(self, release: Int, rules: Rules) -> Crew {
  away = release - @clocks.trip_start
  paid = pay.trip_paid_minutes(rules.pay, @earned_by(release, rules), away)
  hourly = rules.pay.per_hour.units * paid + rules.expenses.allowance_per_hour.units * away
  Crew { ..self, net_cost: @spent + F64(hourly) / 60.0 }
}

// A partial trip only competes with those that have had as many duties, and as many flights in the
// last. Otherwise long ones, which have gathered more worth, would crowd out the rest.
const stages = 5

fn Crew.duty_stage(self) -> Int { min(@clocks.duties, stages) - 1 }
fn Crew.stage(self) -> Int { @duty_stage() * stages + min(@duty_flights, stages - 1) }

// The best `width` partial trips of each stage, cheapest first.
type Beam { width: Int, by_stage: List<List<Partial<Crew>>> = List.filled(stages * stages, []) }

inline fn Beam.offer(edit self, candidate: Partial<Crew>) {
  net_cost = candidate.state.net_cost
  edit kept = @by_stage[candidate.state.stage()]
  if kept.size == @width {
    if kept[kept.size - 1].state.net_cost <= net_cost { return }
    _ = kept.pop()
  }

  kept.insert(kept.partition_point(other => other.state.net_cost <= net_cost), candidate)
}

// Empties the beam, and returns what it held, cheapest first.
fn Beam.drain(edit self) -> List<Partial<Crew>> {
  var all = List<Partial<Crew>>()
  for edit kept in @by_stage {
    all.extend(kept)
    kept.clear()
  }

  all.sort_by(partial => partial.state.net_cost)
  all
}

// Searches for one base. `home_by` is the earliest that a crew on each flight could be released
// there, going by connections and rests alone.
pub type Pricer { base: Text, home_by: List<Int> }

pub fn Pricer.new(network: Network, base: Str) -> Pricer {
  var home_by = List.filled(network.flights.size, Int.max_value())
  for flight in reverse 0..network.flights.size {
    if network.flights[flight].to == base { home_by[flight] = network.release(flight) }
    for feeders in [network.connecting(flight), network.resting(flight)] {
      for inbound in feeders { home_by[inbound] = min(home_by[inbound], home_by[flight]) }
    }
  }

  Pricer { base, home_by }
}

const bargains_per_arrival = 4

// A bargain has to save a cent, or a part of the surcharge if that's less.
fn least_saving(network: Network) -> F64 {
  if network.surcharge > 0.0 { min(network.surcharge / 10.0, 1.0) } else { 1.0 }
}

// `sleepers` lists, for each flight so far, the partial trips that may lay over after it.
type Sweep { beam: Beam, trail: Trail<Crew> = Trail.new(), sleepers: List<List<Int>> = [] }

// A greater `width` is slower, and misses fewer.
//
// Each time that a partial trip goes on to work a flight, it costs later flights `toll` more.
// Without that, all the departures from a hub take the same best crew, and of all those bargains
// only one can be used.
pub fn Pricer.bargains(
  self,
  network: Network,
  demands: [Demand],
  width: Int,
  toll: F64,
) -> List<Route> {
  var sweep = Sweep { beam: Beam { width } }, found = List<Route>()
  for flight, demand in demands {
    if demand is not :grounded {
      sweep.gather(network, @base, Departure { flight, demand, home_by: @home_by[flight] })
    }

    kept = sweep.beam.drain()
    sweep.trail.add_flight(kept)
    for partial in kept {
      if partial.step.role == :work and partial.parent is some(parent) {
        sweep.trail.state(parent).spent += toll
      }
    }

    start = sweep.trail.start(flight)
    if network.flights[flight].to != @base {
      sweep.sleepers.push(best_of_each_duty(kept, start, width))
      continue
    }

    sweep.sleepers.push([])
    for i, partial in kept.first_items(bargains_per_arrival) {
      if partial.state.net_cost <= -least_saving(network) {
        found.push(sweep.trail.route(start + i))
      }
    }
  }

  found
}

// After a rest, the flights of the last duty no longer matter, so fewer partial trips will do.
fn best_of_each_duty(kept: [Partial<Crew>], start: Int, width: Int) -> List<Int> {
  var best = List<Int>(), counts = [0; stages]
  for i, partial in kept {
    edit count = counts[partial.state.duty_stage()]
    if count < width { best.push(start + i) }
    count += 1
  }

  best
}

data Departure { flight: Int, demand: Demand, home_by: Int }

// Offers the beam every crew that can connect to a flight, or begin a duty with it.
fn Sweep.gather(edit self, network: Network, base: Str, next: Departure) {
  for inbound in network.connecting(next.flight) {
    for parent in @trail.start(inbound)..@trail.end(inbound) {
      crew = @trail.partials[parent].state
      if network.can_connect(crew.clocks, next.flight) {
        @beam.board(network, next, crew, parent, begins_duty: false)
      }
    }
  }

  airport = network.flights[next.flight].from
  if airport == base {
    clocks = network.begin_trip(next.flight) else return
    return @beam.board(network, next, Crew { clocks }, none, begins_duty: true)
  }

  room = network.room(airport)
  for inbound in network.resting(next.flight) {
    release = network.release(inbound)
    hotel = room * F64(pay.hotel_nights(network.report(next.flight) - release))
    for parent in @sleepers[inbound] {
      tired = @trail.partials[parent].state
      clocks = network.lay_over(tired.clocks, inbound, next.flight) else continue
      earned = tired.earned_by(release, network.rules)
      crew = Crew { clocks, trip_flying: tired.trip_flying, earned, spent: tired.spent + hotel }
      @beam.board(network, next, crew, parent, begins_duty: true)
    }
  }
}

// Offers a crew as passengers, and also as the working crew if it may be.
inline fn Beam.board(
  edit self,
  network: Network,
  next: Departure,
  crew: Crew,
  parent: Int?,
  begins_duty: Bool,
) {
  rules = network.rules
  is_last_duty = crew.clocks.duties == rules.trip.max_duties
  if next.home_by > crew.clocks.trip_start + rules.trip.max_minutes { return }
  if is_last_duty and next.home_by > crew.clocks.deadline { return }

  minutes = network.flights[next.flight].minutes()
  release = network.release(next.flight)
  step = Step { flight: next.flight, role: :ride, begins_duty }
  fare = network.fare()
  rider = Crew { ..crew, duty_riding: crew.duty_riding + minutes, spent: crew.spent + fare }
  @offer(Partial { state: rider.priced(release, rules), step, parent })

  :open(worth) = next.demand else return
  worker = Crew {
    ..crew,
    duty_flights: crew.duty_flights + 1,
    duty_flying: crew.duty_flying + minutes,
    trip_flying: crew.trip_flying + minutes,
    spent: crew.spent - worth,
  }

  is_allowed = is_within(worker.duty_flights, rules.duty.max_flights)
    and is_within(worker.duty_flying, rules.duty.max_flying_minutes)
    and is_within(worker.trip_flying, rules.trip.max_flying_minutes)
  if not is_allowed { return }
  @offer(Partial {
    state: worker.priced(release, rules),
    step: Step { ..step, role: :work },
    parent,
  })
}
