// Small random airlines, and a slow model that tries every trip. It shares nothing with the search.
import random { Rng }
import time
import ./legality
import ./pay
import ./rules {
  ConnectionRules, DutyRules, Expenses, Money, PayRules, RestRules, Rules, Share, ShorterDuty,
  TripRules,
}
import ./samples
import ./schedule { Airport, Flight }
import ./trips { Duty, Leg, Role, Trip }

const airports: List<Airport> = ["AMS", "LHR", "OSL", "CPH", "MAD"]

// Times and limits are close to multiples of half an hour, so that trips often just meet a limit or
// just miss it.
fn minutes(edit rng: Rng, least_halves: Int, most_halves: Int) -> Int {
  rng.between(least_halves, most_halves) * 30 + Int(rng.chance(0.15))
}

fn perhaps(edit rng: Rng, limit: Int) -> Int? {
  if rng.chance(0.6) { limit } else { none }
}

// Unrelated flights among three airports, within 30 hours.
pub fn random_flights(edit rng: Rng, count: Int) -> List<Flight> {
  var flights = List<Flight>()
  for i in 0..count {
    from = rng.below(3)
    to = (from + rng.between(1, 2)) % 3
    departs = minutes(edit rng, 0, 60)
    flight = samples.flight(airports[from], airports[to], departs, minutes(edit rng, 1, 6))
    flights.push(Flight { ..flight, number: "F{i}", from_offset: from * 60, to_offset: to * 60 })
  }

  flights.sorted_by(flight => flight.departs)
}

// Flights among five airports, in chains as aircraft fly them, over as much as a week or two.
pub fn chained_flights(edit rng: Rng, count: Int) -> List<Flight> {
  offsets = [60, 0, 345, 60, -210]
  var flights = List<Flight>(), from = 0, departs = minutes(edit rng, 10, 40)
  for i in 0..count {
    to = (from + rng.between(1, 4)) % 5
    flight = samples.flight(airports[from], airports[to], departs, minutes(edit rng, 2, 7))
    flights.push(Flight {
      ..flight,
      number: "F{i}",
      from_offset: offsets[from],
      to_offset: offsets[to],
    })

    from = to
    departs = flight.arrives + time_on_ground(edit rng)
    if rng.chance(0.2) {  // The next flight is another aircraft's first.
      from = rng.below(2)
      departs = minutes(edit rng, 10, 96)
    }
  }

  flights.sorted_by(flight => flight.departs)
}

// The same among four airports, from aircraft that all start on the same day and keep coming back
// to their bases. Crews have many more choices here, so the cheapest plan is harder to find.
pub fn busy_flights(edit rng: Rng, count: Int) -> List<Flight> {
  var flights = List<Flight>()
  while flights.size < count {
    base = rng.below(2)
    var from = base, departs = minutes(edit rng, 10, 30)
    legs = min(rng.between(3, 8), count - flights.size)
    for leg in 1..=legs {
      to = if leg == legs and from != base { base } else { (from + rng.between(1, 3)) % 4 }
      flight = samples.flight(airports[from], airports[to], departs, minutes(edit rng, 2, 7))
      flights.push(Flight { ..flight, number: "F{flights.size}" })
      from = to
      departs = flight.arrives + time_on_ground(edit rng)
    }
  }

  flights.sorted_by(flight => flight.departs)
}

// The flights of each aircraft that shuttles between a hub and its own spoke. They all meet at the
// hub twice a day for three days, and land and leave within `spread` minutes of one another.
pub fn banked_fleet(edit rng: Rng, hub: Airport, aircraft: Int, spread: Int) -> List<List<Flight>> {
  var fleet = List<List<Flight>>()
  for i in 0..aircraft {
    spoke: Airport = "S{i}"
    length = 120 + rng.between(-spread, spread)
    var flights = List<Flight>()
    for bank in [8 * 60, 16 * 60] {
      lands = bank - rng.between(0, spread)
      leaves = bank + 60 + rng.between(0, spread)
      for day in 0..3 {
        flights.push(samples.flight(spoke, hub, samples.at(day, 0) + lands - length, length))
        flights.push(samples.flight(hub, spoke, samples.at(day, 0) + leaves, length))
      }
    }

    fleet.push(flights.sorted_by(flight => flight.departs))
  }

  fleet
}

// A turn, a night, or more than a day.
fn time_on_ground(edit rng: Rng) -> Int {
  match rng.below(10) {
    0..=5 => minutes(edit rng, 1, 5)
    6..=8 => minutes(edit rng, 18, 36)
    else => minutes(edit rng, 48, 100)
  }
}

// Rules for trips of a day or so.
pub fn random_rules(edit rng: Rng) -> Rules {
  night = ShorterDuty {
    reporting_from: time.TimeOfDay.from_ms_since_midnight(rng.between(12, 23) * 3_600_000),
    before: time.TimeOfDay.from_ms_since_midnight(rng.between(0, 6) * 3_600_000),
    max_minutes: minutes(edit rng, 5, 16),
  }

  Rules {
    bases: copy airports[..rng.between(1, 2)],
    connection: ConnectionRules {
      min_minutes: minutes(edit rng, 0, 2),
      min_minutes_at: Map.of_pairs([(airports[1], minutes(edit rng, 0, 6))]),
      max_minutes: perhaps(edit rng, minutes(edit rng, 4, 12)),
    },
    duty: DutyRules {
      report_minutes: minutes(edit rng, 0, 2),
      release_minutes: minutes(edit rng, 0, 1),
      max_minutes: minutes(edit rng, 8, 28),
      shorter: [night],
      max_flying_minutes: perhaps(edit rng, minutes(edit rng, 5, 10)),
      max_flights: perhaps(edit rng, rng.between(1, 3)),
    },
    rest: RestRules {
      min_minutes: minutes(edit rng, 1, 12),
      max_minutes: perhaps(edit rng, minutes(edit rng, 16, 40)),
      at_least_previous_duty: rng.chance(0.5),
    },
    trip: TripRules {
      max_minutes: minutes(edit rng, 24, 70),
      max_duties: rng.between(1, 4),
      max_flying_minutes: perhaps(edit rng, minutes(edit rng, 5, 16)),
    },
    pay: PayRules {
      per_hour: Money(rng.below(200)),
      ride_percent: Share(rng.between(0, 100)),
      min_minutes_per_duty: minutes(edit rng, 0, 8),
      duty_percent: Share(rng.between(0, 60)),
      away_percent: Share(rng.between(0, 40)),
    },
    expenses: Expenses {
      hotel_night: Money(rng.below(300)),
      hotel_night_at: Map.of_pairs([(airports[2], Money(rng.below(600)))]),
      ride: Money(rng.below(200)),
      allowance_per_hour: Money(rng.below(10)),
    },
  }
}

// Rules for trips of up to six days, with prices and percents that have decimals.
pub fn multi_day_rules(edit rng: Rng) -> Rules {
  var rules = random_rules(edit rng)
  early = rng.between(0, 23)
  rules.duty.shorter.push(ShorterDuty {
    reporting_from: time.TimeOfDay.from_ms_since_midnight(early * 1_800_000),
    before: time.TimeOfDay.from_ms_since_midnight((early + rng.between(1, 12)) * 1_800_000),
    max_minutes: minutes(edit rng, 8, 20),
  })

  rules.duty.max_minutes = minutes(edit rng, 14, 28)
  rules.duty.max_flying_minutes = perhaps(edit rng, minutes(edit rng, 6, 16))
  rules.rest = RestRules {
    min_minutes: minutes(edit rng, 8, 22),
    max_minutes: perhaps(edit rng, minutes(edit rng, 36, 100)),
    at_least_previous_duty: rng.chance(0.5),
  }

  rules.trip = TripRules {
    max_minutes: minutes(edit rng, 72, 288),
    max_duties: rng.between(2, 6),
    max_flying_minutes: perhaps(edit rng, minutes(edit rng, 12, 48)),
  }

  rules.pay.per_hour = Money.units(rng.below(20_000))
  rules.pay.ride_percent = Share.units(rng.between(0, 10_000))
  rules.pay.duty_percent = Share.units(rng.between(0, 6_000))
  rules.expenses.ride = Money.units(rng.below(30_000))
  rules
}

// The ways of drawing an airline. Its rules are drawn too, unless they're ordinary ones.
pub type Draw = unrelated | chained | chained_ordinary | busy | busy_ordinary

pub fn airline(draw: Draw, seed: Int, flight_count: Int) -> (List<Flight>, Rules) {
  var rng = random.new(seed)
  rules = match draw {
    :unrelated => random_rules(edit rng)
    :chained | :busy => multi_day_rules(edit rng)
    :chained_ordinary | :busy_ordinary => samples.example_rules()
  }

  flights = match draw {
    :unrelated => random_flights(edit rng, flight_count)
    :chained | :chained_ordinary => chained_flights(edit rng, flight_count)
    :busy | :busy_ordinary => busy_flights(edit rng, flight_count)
  }

  (flights, rules)
}

pub fn legal_trips(flights: [Flight], rules: Rules) -> List<Trip> {
  var found = List<Trip>()
  for flight in flights {
    for role in Role.all {
      trip = Trip { base: flight.from, duties: [Duty { legs: [Leg { flight, role }] }] }
      if rules.bases.has(trip.base) { grow(trip, flights, rules, edit found) }
    }
  }

  found
}

fn grow(trip: Trip, flights: [Flight], rules: Rules, edit found: List<Trip>) {
  if is_hopeless(trip, rules) { return }
  if legality.is_legal(trip, rules) { found.push(trip) }

  last = trip.last().last()
  for flight in flights {
    if flight.from != last.to or flight.departs < last.arrives { continue }
    for role in Role.all {
      var same_duty = trip, next_duty = trip
      same_duty.duties[trip.duties.size - 1].legs.push(Leg { flight, role })
      next_duty.duties.push(Duty { legs: [Leg { flight, role }] })
      grow(same_duty, flights, rules, edit found)
      grow(next_duty, flights, rules, edit found)
    }
  }
}

// Whether a trip has plainly broken a limit already, so that no more legs can mend it.
fn is_hopeless(trip: Trip, rules: Rules) -> Bool {
  count = trip.duties.size
  count > rules.trip.max_duties
    or trip.minutes_away(rules) > rules.trip.max_minutes
    or trip.last().minutes(rules) > rules.duty.max_minutes
    or (count > 1
      and trip.duties[count - 2].rest_before(trip.last(), rules) < rules.rest.min_minutes)
}

pub fn flights_of(trip: Trip, role: Role) -> List<Flight> {
  trip.duties.flat_map(duty => duty.legs).filter(leg => leg.role == role).map(leg => leg.flight)
}

// Drops the trips that ride on a flight that no trip works, until there are none.
pub fn flyable_trips(flights: [Flight], rules: Rules) -> List<Trip> {
  var left = legal_trips(flights, rules)
  loop {
    worked = Set.of(left.flat_map(trip => flights_of(trip, :work)))
    count = left.size
    left.retain(trip => flights_of(trip, :ride).all(flight => worked.has(flight)))
    if left.size == count { return left }
  }
}

// The least that it costs to work every flight that can be worked.
pub fn least_cost(flights: [Flight], rules: Rules) -> Money { best_totals(flights, rules).0 }

// That cost, and the fewest nights and rides of any plan that has it, found over all sets of
// flights.
pub fn best_totals(flights: [Flight], rules: Rules) -> (Money, Int) {
  var by_trip = Map<Int, (Money, Int)>()  // Of the best trip that works each set.
  for trip in flyable_trips(flights, rules) {
    worked = flights_of(trip, :work)
      .sum(flight => 1 << (flights.find(flight) else panic("it's one of them")))
    cost = pay.cost(trip, rules)
    keep_better(edit by_trip, worked, (cost.total(), cost.nights + cost.rides))
  }

  var by_plan = Map.of_pairs([(0, (Money(0), 0))])
  for worked, totals in by_trip {
    for covered, so_far in copy by_plan {
      if (covered & worked) != 0 { continue }
      keep_better(edit by_plan, covered | worked, (so_far.0 + totals.0, so_far.1 + totals.1))
    }
  }

  by_plan.get(by_plan.keys().max() else 0) else panic("that's one of its keys")
}

fn keep_better(edit best: Map<Int, (Money, Int)>, worked: Int, totals: (Money, Int)) {
  edit kept = best.get_or_insert(worked, totals)
  if totals < kept { kept = totals }
}
