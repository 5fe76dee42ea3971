import random
import ./model
import ./pay
import ./rules { Money, TripRules }
import ./samples { at, flight, usual_rules }

fn total_cost(plan: Plan) -> Money { plan.trips.sum(trip => pay.cost(trip, plan.rules).total()) }

// The search doesn't promise the cheapest plan. In these two cases the market gives half a share
// each to three trips that clash, and the one that's awarded leads to a dearer plan.
table known_excess(seed: Int) -> Money {
  102  => 34.83
  666  => 130.41
  else => 0
}

test "a small airline gets the cheapest plan there is, with two known exceptions" {
  set_time_limit(120s)
  seed = each(0..1000)
  var rng = random.new(seed)
  rules = model.random_rules(edit rng)
  flights = model.random_flights(edit rng, 13)
  (plan, _) = make_plan(flights, rules)
  expect total_cost(plan) == model.least_cost(flights, rules) + known_excess(seed)
}

test "a schedule that's too large for the model still gets a plan that passes the checks" {
  set_time_limit(120s)
  var rng = random.new(each(0..10))
  rules = model.random_rules(edit rng)
  flights = model.random_flights(edit rng, 50)
  (plan, obstacles) = make_plan(flights, rules)
  worked = plan.trips.flat_map(trip => model.flights_of(trip, :work))
  expect worked.size + obstacles.size == 50
}

test "crews ride or stay the night, whichever is cheaper" {
  flights = [
    flight("AMS", "OSL", at(0, 1000), 120),
    flight("AMS", "OSL", at(0, 1700), 120),
    flight("OSL", "AMS", at(0, 1300), 120),
    flight("OSL", "AMS", at(0, 2000), 120),
    flight("AMS", "OSL", at(0, 1730), 120),
    flight("AMS", "OSL", at(1, 600), 120),
    flight("OSL", "AMS", at(1, 900), 120),
    flight("OSL", "AMS", at(1, 930), 120),
  ].sorted_by(leg => leg.departs)

  for (hotel_night, nights, rides) in [(Money(100), 1, 0), (Money(5000), 0, 2)] {
    var rules = usual_rules()
    rules.expenses.hotel_night = hotel_night
    costs = make_plan(flights, rules).0.trips.map(trip => pay.cost(trip, rules))
    expect costs.sum(cost => cost.nights) == nights and costs.sum(cost => cost.rides) == rides
  }
}

test "flights at the very same times each get their own crew" {
  legs = [flight("AMS", "OSL", at(0, 800), 60), flight("OSL", "AMS", at(0, 1000), 60)]
  flights = legs.flat_map(leg => List.filled_by(5, i => Flight { ..leg, number: "F{i}" }))
  (plan, _) = make_plan(flights, usual_rules())
  expect plan.trips.size == 5 and plan.uncovered.is_empty()
}

test "a trip may take every duty and minute that the limits allow, and no more" {
  duties = each(5, 100)
  flights = List.filled_by(duties, i => {
    flight(
      if i == 0 { "AMS" } else { "OSL" },
      if i == duties - 1 { "AMS" } else { "OSL" },
      i * 1000,
      60,
    )
  })

  away = (duties - 1) * 1000 + 135
  for (max_duties, max_minutes, trips) in [
    (duties, away, 1),
    (duties - 1, away, 0),
    (duties, away - 1, 0),
  ] {
    var rules = usual_rules()
    rules.trip = TripRules { max_minutes, max_duties }
    rules.rest.max_minutes = 1000  // So that no crew can skip a flight.
    expect make_plan(flights, rules).0.trips.size == trips
  }
}
