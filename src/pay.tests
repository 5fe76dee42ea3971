import ./rules { Expenses }
import ./samples { at, ride, trip, usual_rules, work }
import ./trips { Leg }

fn cost_of(duties: [List<Leg>]) -> Cost { cost(trip(duties), usual_rules()) }

fn out_and_back(each_way: Int, wait: Int) -> List<Leg> {
  [work("AMS", "OSL", 480, each_way), work("OSL", "AMS", 480 + each_way + wait, each_way)]
}

test "a duty earns its flying, its share of duty time or the guarantee, whichever is most" {
  expect cost_of([out_and_back(120, 30)]).paid_minutes == 240
  expect cost_of([out_and_back(60, 240)]).paid_minutes == 218  // Half of 435, rounded up.
  expect cost_of([out_and_back(60, 30)]).paid_minutes == 180
}

test "a ride earns its share and costs a fare" {
  price = cost_of([[work("AMS", "OSL", 480, 200), ride("OSL", "AMS", 710, 201)]])
  expect price == Cost {
    paid_minutes: 301,
    wages: 602,
    allowance: 50.60,
    nights: 0,
    hotels: 0,
    rides: 1,
    fares: 80,
  }

  expect price.total() == 732.60
}

test "a long trip earns its share of the time away, and pays each airport's hotel" {
  price = cost_of([
    [work("AMS", "LHR", at(0, 800), 60)],
    [work("LHR", "OSL", at(1, 800), 60)],
    [work("OSL", "AMS", at(2, 2000), 60)],
  ])

  expect price.paid_minutes == 934  // A quarter of 62:15, rounded up.
  expect price.nights == 3 and price.hotels == 300 + 2 * 200
  expect price.wages == 1868 and price.allowance == 373.50 and price.total() == 2941.50
}

test "a rest of 24 hours is one night, and a minute more is two" {
  for (rest, nights) in [(600, 1), (1440, 1), (1441, 2)] {
    duties = trip([[work("AMS", "OSL", 480, 60)], [work("OSL", "AMS", 615 + rest, 60)]])
    expect cost(duties, usual_rules()).nights == nights
  }
}

test "half a cent rounds up" {
  expect by_the_hour(0.01, 29) == 0 and by_the_hour(0.01, 30) == 0.01
}

test "the dearest trip that the rules' ranges allow doesn't overflow" {
  rules = Rules {
    ..usual_rules(),
    pay: PayRules { per_hour: 100_000_000, min_minutes_per_duty: 100_000 },
    expenses: Expenses { hotel_night: 100_000_000, ride: 0, allowance_per_hour: 100_000_000 },
  }

  longest = trip(List.filled_by(100, i => [work("OSL", "OSL", i * 1000, 60)]))
  expect cost(longest, rules).wages == 16_666_666_666_666.67
}
