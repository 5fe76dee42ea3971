import ./samples { at, flight, ride, trip, usual_rules, work }

test "a report has each trip's duties, layovers and cost, and then the uncovered flights" {
  out = work("AMS", "LHR", at(0, 800), 60)
  back = work("LHR", "AMS", at(0, 1000), 70)
  morning = work("LHR", "AMS", at(1, 700), 60)
  uncovered = Flight { ..flight("AMS", "OSL", at(1, 2300), 120), number: "A\nB", to_offset: 60 }
  var trips = [trip([[out, back]]), trip([[ride("AMS", "LHR", at(0, 800), 60)], [morning]])]
  (trips[0].number, trips[1].number) = (1, 2)
  plan = Plan.of([out.flight, back.flight, morning.flight, uncovered], usual_rules(), trips)

  expect write(plan, Map.of_pairs([(uncovered, Obstacle.no_way_home)])) == """
    Trip 1 from AMS: 1 duty, 4:25 away, cost 386.50
      Duty 1: report 1970-01-01 07:00, release 1970-01-01 11:25, 4:25 on duty, 2:10 flying
        work  AMS480  AMS 1970-01-01 08:00  LHR 1970-01-01 09:00  1:00
        work  LHR600  LHR 1970-01-01 10:00  AMS 1970-01-01 11:10  1:10
      Pay 360.00 for 3:00, allowance 26.50, hotels 0.00, rides 0.00

    Trip 2 from AMS: 2 duties, 25:15 away, cost 1,289.50
      Duty 1: report 1970-01-01 07:00, release 1970-01-01 09:15, 2:15 on duty, 0:00 flying
        ride  AMS480  AMS 1970-01-01 08:00  LHR 1970-01-01 09:00  1:00
      Layover in LHR: 20:45 rest, 1 hotel night
      Duty 2: report 1970-01-02 06:00, release 1970-01-02 08:15, 2:15 on duty, 1:00 flying
        work  LHR1860  LHR 1970-01-02 07:00  AMS 1970-01-02 08:00  1:00
      Pay 758.00 for 6:19, allowance 151.50, hotels 300.00, rides 80.00

    Uncovered flights
      A\u{fffd}B  AMS 1970-01-02 23:00  OSL 1970-01-03 02:00  2:00  its crew couldn't get back to base within the limits

    3 of 4 flights covered by 2 trips, with 1 hotel night and 1 ride
    Total cost 1,676.00: pay 1,118.00, allowance 178.00, hotels 300.00, rides 80.00\n
    """
}

test "a total may be too large for Money" {
  most = Cost {
    paid_minutes: 0,
    wages: 90_000_000_000_000_000,
    allowance: 0,
    nights: 0,
    hotels: 0,
    rides: 0,
    fares: 0.05,
  }

  expect total([most, most], cost => cost.total()) == "180,000,000,000,000,000.10"
}
