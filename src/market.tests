import ./samples { at, flight, usual_rules }

// Two flights out and two back. A crew may take either of each.
fn shuttle() -> Network {
  flights = [
    flight("AMS", "OSL", at(0, 800), 120),
    flight("AMS", "OSL", at(0, 900), 120),
    flight("OSL", "AMS", at(0, 1130), 120),
    flight("OSL", "AMS", at(0, 1230), 120),
  ]

  Network(flights, usual_rules())
}

fn route(out: Int, back: Int, worked: [Int]) -> Route {
  [out, back].map(leg => {
    Step { flight: leg, role: if worked.has(leg) { :work } else { :ride }, begins_duty: leg == out }
  })
}

fn shuttle_market(routes: [Route]) -> Market {
  reserves: List<Route> = [route(0, 2, [0]), route(1, 2, [1]), route(1, 2, [2]), route(1, 3, [3])]
  var market = Market(shuttle(), reserves)
  market.add(shuttle(), routes)
  for _ in 0..50 { market.settle() }
  market
}

test "the cheapest cover gets the shares, and the worths add up to its cost" {
  market = shuttle_market([route(0, 3, [0, 3]), route(0, 2, [0, 2]), route(1, 3, [1, 3])])
  shares = market.candidates.map(candidate => candidate.share.to_fixed(2))
  expect shares == ["0.00", "0.00", "0.00", "0.00", "0.00", "1.00", "1.00"]

  // Each of the two trips is paid for 4:00, and is away for 6:45.
  expect market.lots.sum(lot => lot.worth).round() == 2.0 * (48_000.0 + 4_050.0)
}

test "a candidate that loses a flight rides it" {
  var market = shuttle_market([route(0, 2, [0, 2]), route(0, 3, [0, 3])])
  for edit candidate in market.candidates { candidate.share = 0.0 }
  market.candidates[4].share = 1.0

  expect market.award(shuttle(), 1) == [route(0, 2, [0, 2])]
  expect market.open_count() == 2 and market.demands()[0] == :crewed
  expect market.candidates.map(candidate => candidate.route)
    == [route(1, 2, [1]), route(1, 3, [3]), route(0, 3, [3])]
}

test "a flight with no reserve is grounded" {
  var market = Market(shuttle(), [])
  market.settle()
  expect market.demands().all(demand => demand == :grounded)
  expect market.award(shuttle(), 1).is_empty()
}
