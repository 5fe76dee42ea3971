import ./rules { Expenses, PayRules }
import ./samples { at, flight, usual_rules }

// Out and back, with time in OSL for either a connection or, if the rules allow, a rest.
fn out_and_back(rules: Rules) -> Network {
  Network([flight("AMS", "OSL", at(0, 800), 20), flight("OSL", "AMS", at(0, 1200), 20)], rules)
}

fn working(flights: [Int], rests: Bool = false) -> Route {
  [0, 1].map(leg => Step {
    flight: leg,
    role: if flights.has(leg) { :work } else { :ride },
    begins_duty: leg == 0 or rests,
  })
}

const halves: List<Route> = [working([0]), working([1])]

test "a crew takes over what it rides, just if it may fly that much" {
  var rules = usual_rules()
  rules.duty.max_flying_minutes = 40
  expect apply(out_and_back(rules), halves) == [working([0, 1])]
  rules.duty.max_flying_minutes = 39
  expect apply(out_and_back(rules), halves) == halves
}

test "a crew rests in between if that lets it take over, unless the room costs too much" {
  var rules = usual_rules()
  (rules.duty.max_flights, rules.rest.min_minutes) = (1, 120)
  rules.expenses.hotel_night = 100
  expect apply(out_and_back(rules), halves) == [working([0, 1], rests: true)]
  rules.expenses.hotel_night = 1000
  expect apply(out_and_back(rules), halves) == halves
}

// One flight's pay rounds down to nothing, but that of both rounds up to a cent.
test "a takeover may cost the same, but not a cent more" {
  var rules = usual_rules()
  rules.pay = PayRules { per_hour: 0.01, ride_percent: 0 }
  rules.expenses = Expenses { hotel_night: 0, ride: 0 }
  expect apply(out_and_back(rules), halves) == halves
  rules.pay.per_hour = 0
  expect apply(out_and_back(rules), halves) == [working([0, 1])]
}
