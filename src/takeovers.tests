import ./rules { Expenses, PayRules }
import ./samples { at, flight, ride, trip, usual_rules, work }

// Out and back, with time in OSL for either a connection or, if the rules allow, a rest.
fn out_and_back(rules: Rules) -> Network {
  Network([flight("AMS", "OSL", at(0, 800), 20), flight("OSL", "AMS", at(0, 1200), 20)], rules)
}

fn working(flights: [Int], rests: Bool = false) -> Route {
  [0, 1].map(leg => Step {
    flight: leg,
    role: if flights.has(leg) { :work } else { :ride },
    begins_duty: leg == 0 or rests,
  })
}

const halves: List<Route> = [working([0]), working([1])]

test "a crew takes over what it rides, just if it may fly that much" {
  var rules = usual_rules()
  rules.duty.max_flying_minutes = 40
  expect apply(out_and_back(rules), halves) == [working([0, 1])]
  rules.duty.max_flying_minutes = 39
  expect apply(out_and_back(rules), halves) == halves
}

test "a crew rests in between if that lets it take over, unless the room costs too much" {
  var rules = usual_rules()
  (rules.duty.max_flights, rules.rest.min_minutes) = (1, 120)
  rules.expenses.hotel_night = 100
  expect apply(out_and_back(rules), halves) == [working([0, 1], rests: true)]
  rules.expenses.hotel_night = 1000
  expect apply(out_and_back(rules), halves) == halves
}

// One flight's pay rounds down to nothing, but that of both rounds up to a cent.
test "a takeover may cost the same, but not a cent more" {
  var rules = usual_rules()
  rules.pay = PayRules { per_hour: 0.01, ride_percent: 0 }
  rules.expenses = Expenses { hotel_night: 0, ride: 0 }
  expect apply(out_and_back(rules), halves) == halves
  rules.pay.per_hour = 0
  expect apply(out_and_back(rules), halves) == [working([0, 1])]
}

test "a kept crew takes over a new trip, but never moves a layover to do so" {
  var rules = usual_rules()
  (rules.rest.min_minutes, rules.expenses.hotel_night) = (120, 100)
  network = out_and_back(rules)
  kept = Trip { ..network.trip(halves[0]), number: 7, status: :kept }
  added = network.trip(halves[1])
  expect by_kept_crews([kept], [added], rules)
    == [Trip { ..network.trip(working([0, 1])), number: 7, status: :more_work }]

  rules.duty.max_flights = 1
  expect by_kept_crews([kept], [added], rules) == [kept, added]
}

test "a kept crew doesn't take over just part of a new trip" {
  kept = Trip {
    ..trip([[ride("AMS", "OSL", 480, 60), work("OSL", "AMS", 600, 60)]]),
    status: :kept,
  }

  added = trip([[work("AMS", "OSL", 480, 60), work("OSL", "AMS", 660, 60)]])
  expect by_kept_crews([kept], [added], usual_rules()) == [kept, added]
}
