import random
import ./model { Draw }
import ./pay
import ./rules { Expenses, Money, PayRules, Share, TripRules }
import ./samples { at, flight, moved, usual_rules }
import ./schedule { Airport }

fn total_cost(plan: Plan) -> Money { plan.trips.sum(trip => pay.cost(trip, plan.rules).total()) }

// The search doesn't promise the cheapest plan, and in this case it misses.
table known_excess(seed: Int) -> Money {
  102  => 34.83
  else => 0
}

test "a few unrelated flights get the cheapest plan there is, with one known exception" {
  set_time_limit(120s)
  seed = each(0..1000)
  var rng = random.new(seed)
  rules = model.random_rules(edit rng)
  flights = model.random_flights(edit rng, 13)
  plan = make_plan(flights, rules).plan
  expect total_cost(plan) == model.least_cost(flights, rules) + known_excess(seed)
}

// How much more a plan costs than the cheapest, rounded up to a hundredth of a percent.
fn excess(cost: Money, least: Money) -> Share {
  expect cost >= least
  if cost == least {
    0
  } else {
    Share.units(((cost - least).units * 10_000).ceil_div(least.units))
  }
}

// README.md gives the figures of the next three tests. If the search changes them, change it too.
// In the worst case here, the market is sure of a trip that the cheapest plan doesn't have.
test "chained flights nearly always get the cheapest plan, and one gets a much dearer one" {
  set_time_limit(120s)
  (draw, dearer, over_one_percent, worst) = each(
    (Draw.chained_ordinary, 0, 0, Share(0)),
    (Draw.busy_ordinary, 0, 0, Share(0)),
    (Draw.chained, 2, 1, Share(20.47)),
    (Draw.busy, 3, 0, Share(0.87)),
  )

  excesses = List.filled_by(600, seed => {
    (flights, rules) = model.airline(draw, seed, 16)
    excess(total_cost(make_plan(flights, rules).plan), model.least_cost(flights, rules))
  })

  expect (excesses.count(over => over > 0), excesses.count(over => over > 1), excesses.max())
    == (dearer, over_one_percent, some(worst))
}

// A large schedule gets a narrower search. This one's cheapest plan is known, because it's made of
// small ones that are too far apart for a trip to join.
test "2,100 flights get a plan within 1% of the cheapest" {
  set_time_limit(120s)
  seed = each(0..12)
  (_, rules) = model.airline(if seed == 0 { :busy_ordinary } else { :busy }, seed, 0)
  var flights = List<Flight>(), least = Money(0)
  for part in 0..150 {
    (few, _) = model.airline(:busy_ordinary, part, 14)
    least += model.least_cost(few, rules)
    flights.append(few.map(leg => moved(leg, at(50 * part, 0))))
  }

  expect excess(total_cost(make_plan(flights, rules).plan), least) <= 1
}

// Crews could keep to their own aircraft, so the chance to change at a hub should cost nothing.
// With seed 8, the few crews that the search keeps at the hub have all flown too much to go on.
test "aircraft that meet at a hub cost within 1% of keeping apart, with one known exception" {
  set_time_limit(120s)
  seed = each(0..9)
  var rng = random.new(seed)
  rules = if seed < 3 { samples.example_rules() } else { model.multi_day_rules(edit rng) }
  var flights = List<Flight>(), apart = Money(0)
  for own in model.banked_fleet(edit rng, "AMS", aircraft: 100, spread: seed % 3 * 15) {
    apart += model.least_cost(own, rules)
    coverable = model.flyable_trips(own, rules).flat_map(trip => model.flights_of(trip, :work))
    flights.extend(own.filter(leg => coverable.has(leg)))
  }

  plan = make_plan(flights.sorted_by(leg => leg.departs), rules).plan
  expect plan.uncovered.is_empty()
  if seed == 8 {
    expect excess(total_cost(plan), apart) == 6.46
  } else {
    expect total_cost(plan).units * 100 <= apart.units * 101
  }
}

test "a hub with 100 spokes costs no more than 100 hubs with one" {
  set_time_limit(120s)
  rules = samples.example_rules()
  flights = List.filled_by(100, i => two_banks_a_day("S{i}")).flat_map(legs => legs)
  plan = make_plan(flights.sorted_by(leg => leg.departs), rules).plan
  expect total_cost(plan) <= model.least_cost(two_banks_a_day("S0"), rules) * 100
}

// An aircraft that sleeps at its spoke, and meets all the others in AMS twice a day.
fn two_banks_a_day(spoke: Airport) -> List<Flight> {
  [0, 1, 2, 3].flat_map(day => [
    flight(spoke, "AMS", at(day, 600), 120),
    flight("AMS", spoke, at(day, 900), 120),
    flight(spoke, "AMS", at(day, 1400), 120),
    flight("AMS", spoke, at(day, 1700), 120),
  ])
}

// No crew may work all four. The market splits the shares among trips that clash, and the one with
// the largest would leave F1 by itself. In the cheapest plan, one crew waits in DDD between F0 and
// F3.
test "four flights get the cheapest plan, though it doesn't have the likeliest trip" {
  flights = schedule.parse("""
    flight,from,to,departs,arrives
    F0,AAA,DDD,2027-02-27T11:00Z,2027-02-27T13:01Z
    F1,DDD,BBB,2027-02-27T15:01Z,2027-02-27T19:01+01:00
    F2,BBB,DDD,2027-02-28T22:01+01:00,2027-03-01T00:01Z
    F3,DDD,AAA,2027-03-01T00:31Z,2027-03-01T03:31Z
    """)

  airline = rules.parse(`
    {"bases": ["AAA", "BBB"],
     "connection": {"min_minutes": 0, "min_minutes_at": {"AAA": 90}},
     "duty": {"report_minutes": 0, "release_minutes": 0, "max_minutes": 510, "max_flights": 4},
     "rest": {"min_minutes": 390},
     "trip": {"max_minutes": 5341, "max_duties": 3, "max_flying_minutes": 511},
     "pay": {"per_hour": 24.42, "ride_percent": 39.54, "min_minutes_per_duty": 300,
             "duty_percent": 38.54},
     "expenses": {"hotel_night": 434, "ride": 284.96, "hotel_night_at": {"AAA": 398.67}}}
    `)

  expect model.least_cost(flights, airline) == 2794.32
  expect total_cost(make_plan(flights, airline).plan) == 2794.32
}

test "a schedule that's too large for the model still gets a plan that passes the checks" {
  set_time_limit(120s)
  var rng = random.new(each(0..10))
  rules = model.random_rules(edit rng)
  flights = model.random_flights(edit rng, 50)
  Outcome { plan, obstacles, .. } = make_plan(flights, rules)
  worked = plan.trips.flat_map(trip => model.flights_of(trip, :work))
  expect worked.size + obstacles.size == 50
}

test "crews ride or stay the night, whichever is cheaper" {
  flights = [
    flight("AMS", "OSL", at(0, 1000), 120),
    flight("AMS", "OSL", at(0, 1700), 120),
    flight("OSL", "AMS", at(0, 1300), 120),
    flight("OSL", "AMS", at(0, 2000), 120),
    flight("AMS", "OSL", at(0, 1730), 120),
    flight("AMS", "OSL", at(1, 600), 120),
    flight("OSL", "AMS", at(1, 900), 120),
    flight("OSL", "AMS", at(1, 930), 120),
  ].sorted_by(leg => leg.departs)

  for (hotel_night, nights, rides) in [(Money(100), 1, 0), (Money(5000), 0, 2)] {
    var rules = usual_rules()
    rules.expenses.hotel_night = hotel_night
    costs = make_plan(flights, rules).plan.trips.map(trip => pay.cost(trip, rules))
    expect costs.sum(cost => cost.nights) == nights and costs.sum(cost => cost.rides) == rides
  }

  // One night is fewer than two rides, but that only counts if it isn't a cent dearer.
  for (hotel_night, expected) in [(Money(400), (1, 0)), (Money(400.01), (0, 2))] {
    rules = Rules {
      ..usual_rules(),
      pay: PayRules { per_hour: 0 },
      expenses: Expenses { hotel_night, ride: 200 },
    }

    expect nights_and_rides(make_plan(flights, rules).plan) == expected
  }
}

// The crew for the last flight home can wait for it in OSL, or go to LHR and back for the same pay.
test "a crew doesn't ride out and back for nothing, even if rides are free" {
  flights = [
    flight("AMS", "OSL", at(0, 800), 60),
    flight("OSL", "LHR", at(0, 930), 60),
    flight("LHR", "OSL", at(0, 1115), 60),
    flight("OSL", "AMS", at(0, 1245), 60),
    flight("OSL", "AMS", at(0, 1300), 60),
  ]

  var rules = usual_rules()
  (rules.expenses.ride, rules.pay.ride_percent) = (0, 0)
  rides = make_plan(flights, rules).plan.trips.flat_map(trip => model.flights_of(trip, :ride))
  expect rides == [flights[0]]
}

// Drawn rules in which nothing is free, or rides are, or all but hotels.
fn with_each_free(drawn: Rules) -> Rules {
  var rules = drawn
  free = each(0, 1, 2)
  if free >= 1 { (rules.expenses.ride, rules.pay.ride_percent) = (0, 0) }
  if free == 2 {
    (rules.pay.per_hour, rules.expenses.allowance_per_hour) = (0, 0)
  }

  rules
}

// The model may also move the crew's layovers, and drop its other rides.
test "no crew that rides all of another's work could take it over for the same money or less" {
  set_time_limit(120s)
  (flight_count, seeds) = each((16, 200), (60, 5))
  (flights, drawn) = model.airline(each(Draw.all), each(0..seeds), flight_count)
  rules = with_each_free(drawn)
  trips = make_plan(flights, rules).plan.trips
  for trip in trips {
    for rider in trips {
      taken = model.flights_of(trip, :work)
      if not taken.all(leg => model.flights_of(rider, :ride).has(leg)) { continue }
      both = Set.of(taken + model.flights_of(rider, :work))
      own = rider.duties.flat_map(duty => duty.legs).map(leg => leg.flight)
      for other in model.legal_trips(own, rules) {
        if Set.of(model.flights_of(other, :work)) != both { continue }
        expect pay.cost(other, rules).total()
          > pay.cost(trip, rules).total() + pay.cost(rider, rules).total()
      }
    }
  }
}

test "no trip could work its flights for the same money or less with only some of its rides" {
  set_time_limit(120s)
  (flight_count, seeds) = each((16, 200), (60, 5))
  (flights, drawn) = model.airline(each(Draw.all), each(0..seeds), flight_count)
  rules = with_each_free(drawn)
  for trip in make_plan(flights, rules).plan.trips {
    own = trip.duties.flat_map(duty => duty.legs).map(leg => leg.flight)
    for other in model.legal_trips(own, rules) {
      if model.flights_of(other, :work) != model.flights_of(trip, :work) { continue }
      expect other.leg_count(:ride) == trip.leg_count(:ride)
        or pay.cost(other, rules).total() > pay.cost(trip, rules).total()
    }
  }
}

test "flights at the very same times each get their own crew" {
  legs = [flight("AMS", "OSL", at(0, 800), 60), flight("OSL", "AMS", at(0, 1000), 60)]
  flights = legs.flat_map(leg => List.filled_by(5, i => Flight { ..leg, number: "F{i}" }))
  plan = make_plan(flights, usual_rules()).plan
  expect plan.trips.size == 5 and plan.uncovered.is_empty()
}

test "a trip may take every duty and minute that the limits allow, and no more" {
  duties = each(5, 100)
  flights = List.filled_by(duties, i => {
    flight(
      if i == 0 { "AMS" } else { "OSL" },
      if i == duties - 1 { "AMS" } else { "OSL" },
      i * 1000,
      60,
    )
  })

  away = (duties - 1) * 1000 + 135
  for (max_duties, max_minutes, trips) in [
    (duties, away, 1),
    (duties - 1, away, 0),
    (duties, away - 1, 0),
  ] {
    var rules = usual_rules()
    rules.trip = TripRules { max_minutes, max_duties }
    rules.rest.max_minutes = 1000  // So that no crew can skip a flight.
    expect make_plan(flights, rules).plan.trips.size == trips
  }
}

test "no price is so low or so high that a flight is dropped" {
  (flights, usual) = model.airline(:busy, each(0..5), 16)
  var rules = usual
  rules.pay.per_hour = each(Money(0), Money(100_000_000))
  rules.pay.min_minutes_per_duty = each(0, 100_000)
  rules.expenses = Expenses {
    hotel_night: each(Money(0), Money(100_000_000)),
    ride: each(Money(0), Money(100_000_000)),
  }

  coverable = model.flyable_trips(flights, rules).flat_map(trip => model.flights_of(trip, :work))
  expect make_plan(flights, rules).plan.uncovered == flights.filter(leg => not coverable.has(leg))
}

const week_flights: Str = embed "../test/week.csv"
const week_rules: Str = embed "../test/week.json"

// A scheduler was once given a plan for this week in which one trip did nothing but work ZZ103. The
// plan has to be at least as cheap as that one, with the crew that rode ZZ103 working it instead.
test "no crew is sent out for ZZ103, when another rides it and could work it" {
  (wasteful_plan, saved_by_taking_over) = (Money(129_037.87), Money(1_746.37))
  plan = make_plan(schedule.parse(week_flights), rules.parse(week_rules)).plan
  expect plan.uncovered.size == 5
  expect total_cost(plan) <= wasteful_plan - saved_by_taking_over
}

fn nights_and_rides(plan: Plan) -> (Int, Int) {
  costs = plan.trips.map(trip => pay.cost(trip, plan.rules))
  (costs.sum(cost => cost.nights), costs.sum(cost => cost.rides))
}

test "a week of salaried crews who ride free has 14 nights and 3 rides, whatever a room costs" {
  var airline = rules.parse(week_rules)
  airline.pay.per_hour = 0
  hotel_night = each(Money(380), Money(0), Money(0.01), Money(100_000_000))
  airline.expenses = Expenses { hotel_night, ride: 0 }
  plan = make_plan(schedule.parse(week_flights), airline).plan
  expect plan.uncovered.size == 5 and total_cost(plan) == hotel_night * 14
  expect nights_and_rides(plan) == (14, 3)
}

// Prices at which many plans cost the same.
type Tie = free_rides | free_rooms | all_free | unpaid_rides | room_costs_two_rides | round_prices

fn with_ties(drawn: Rules, tie: Tie) -> Rules {
  (per_hour, hotel_night, ride): (Money, Money, Money) = match tie {
    :free_rides => (0, 400, 0)
    :free_rooms => (0, 0, 200)
    :all_free => (0, 0, 0)
    :unpaid_rides => (300, 400, 0)
    :room_costs_two_rides => (0, 400, 200)
    :round_prices => (300, 400, 200)
  }

  Rules {
    ..drawn,
    pay: PayRules { per_hour, ride_percent: 0 },
    expenses: Expenses { hotel_night, ride },
  }
}

// Like cheapness, this isn't promised. README.md gives the figures.
test "of the cheapest plans, the one with the fewest nights and rides wins, with one known exception" {
  set_time_limit(120s)
  (tie, draw, seed) = (each(Tie.all), each(Draw.all), each(0..100))
  (flights, drawn) = model.airline(draw, seed, 14)
  rules = with_ties(drawn, tie)
  plan = make_plan(flights, rules).plan
  (nights, rides) = nights_and_rides(plan)
  (least, fewest) = model.best_totals(flights, rules)
  known_extra = if (tie, draw, seed) == (Tie.free_rides, Draw.busy_ordinary, 15) { 3 } else { 0 }
  expect total_cost(plan) == least and nights + rides == fewest + known_extra
}

// Schedules of this size are only searched once.
test "700 flights with something free get the cheapest plan, and nearly the fewest nights and rides" {
  set_time_limit(120s)
  rules = with_ties(samples.example_rules(), each(Tie.free_rides, Tie.free_rooms, Tie.all_free))
  var flights = List<Flight>(), least = Money(0), fewest = 0
  for part in 0..50 {
    (few, _) = model.airline(:busy_ordinary, part, 14)
    best = model.best_totals(few, rules)
    (least, fewest) = (least + best.0, fewest + best.1)
    flights.append(few.map(leg => moved(leg, at(50 * part, 0))))
  }

  plan = make_plan(flights, rules).plan
  (nights, rides) = nights_and_rides(plan)
  expect total_cost(plan) == least
  expect (nights + rides) * 100 <= fewest * 105
}

// Cancels and delays a few flights, and may lower the limits on flying or begin partway through.
fn disrupted(flights: [Flight], rules: Rules, seed: Int) -> (List<Flight>, Rules, Period) {
  var rng = random.stream(seed, 1), left = List<Flight>(), stricter = rules
  for leg in flights {
    delay = if rng.chance(0.05) { 15 } else { 0 }
    if rng.chance(0.95) { left.push(moved(leg, delay)) }
  }

  if rng.chance(0.25) { stricter.duty.max_flying_minutes = rng.between(150, 300) }
  if rng.chance(0.25) { stricter.duty.max_flights = rng.between(1, 2) }
  start = flights[rng.below(flights.size)].departs
  period = if rng.chance(0.6) { Period { start } } else { Period {} }
  (left.sorted_by(leg => leg.departs), stricter, period)
}

test "keeping trips uncovers no flight, and keeping the result changes nothing" {
  set_time_limit(120s)
  (flight_count, seeds) = each((16, 200), (60, 5))
  seed = each(0..seeds)
  (first_flights, first_rules) = model.airline(each(Draw.all), seed, flight_count)
  published = make_plan(first_flights, first_rules).plan.trips
  (flights, rules, period) = disrupted(first_flights, first_rules, seed)

  plan = make_plan(flights, rules, period, published).plan
  afresh = make_plan(flights, rules, period).plan
  expect plan.uncovered.all(leg => afresh.uncovered.has(leg))
  for saved in [plan.trips, afresh.trips] {
    expect make_plan(flights, rules, period, saved).plan.trips
      == saved.map(trip => Trip { ..trip, status: :kept, is_retimed: false })
  }
}
