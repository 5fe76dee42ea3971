// What --from makes past, trips that are under way, and legs that count as flown.
import server/scenarios { CommandResult, write_file }
import ../main { Files, example, flown_warning, keep_from, plain_rules, plan_with, printed }
import ../main { refused, saved_of, schedule_of, two_flight_rules, with_files, with_settings }
import ./march { a1, a2, b1, b2, b4, begun_trips, d2, oslo_trip }

with scenarios

test "the period's start needs an offset" {
  with_files(example, () => {
    expect plan_with("--from 2027-03-02T11:30")
      == refused("--from must be a time with its offset from UTC, as in 2027-03-01T06:30+01:00")
  })
}

// A crew reports for B1 at 10:30, and B4's crew has to ride it.
test "past flights might as well not be in the schedule" {
  (from, left, covered): (Str, List<Str>, Str) = each(
    ("2027-03-02T11:30+01:00", [b1, b2, b4], "3 of 3"),
    ("2027-03-02T10:30Z", [b1, b2, b4], "3 of 3"),
    ("2027-03-02T10:31Z", [b2, b4], "0 of 2"),
    ("9998-12-31T00:00Z", [], "0 of 0"),
  )

  with_files(Files { flights: schedule_of([a1, a2, b1, b2, b4]) }, () => {
    result = plan_with("--from {from}")
    expect result.stdout.contains("{covered} flights covered")
    write_file("flights.csv", schedule_of(left))
    expect result.stdout == plan_with("").stdout
  })
}

test "a new trip may report before the period starts, and a layover of 24:01 is two nights" {
  flights = schedule_of([
    "Z1,AMS,MAD,07:59,08:59",
    "A1,AMS,OSL,08:00,09:00",
    "A2,OSL,AMS,02T10:16,02T11:16",
  ])

  plan = """
    Trip 1 from AMS: 2 duties, 28:31 away, cost 3,642.20
      Duty 1: report 2027-03-01 07:00, release 2027-03-01 09:15, 2:15 on duty, 1:00 flying
        work  A1  AMS 2027-03-01 08:00  OSL 2027-03-01 09:00  1:00
      Layover in OSL: 24:01 rest, 2 hotel nights
      Duty 2: report 2027-03-02 09:16, release 2027-03-02 11:31, 2:15 on duty, 1:00 flying
        work  A2  OSL 2027-03-02 10:16  AMS 2027-03-02 11:16  1:00
      Pay 2,400.00 for 8:00, allowance 342.20, hotels 900.00, rides 0.00

    2 of 2 flights covered by 1 trip, with 2 hotel nights and 0 rides
    Total cost 3,642.20: pay 2,400.00, allowance 342.20, hotels 900.00, rides 0.00
    """

  with_files(Files { flights, rules: two_flight_rules }, () => {
    expect plan_with("--from 2027-03-01T08:00+01:00") == printed(plan)
  })
}

test "a trip under way is kept whole, and a past one is left out" {
  plan = """
    Trip 2 (kept) from AMS: 2 duties, 30:00 away, cost 3,450.00
      Duty 1: report 2027-03-01 10:00, release 2027-03-01 13:45, 3:45 on duty, 2:30 flying
        work  A1  AMS 2027-03-01 11:00  MAD 2027-03-01 13:30  2:30
      Layover in MAD: 17:15 rest, 1 hotel night
      Duty 2: report 2027-03-02 07:00, release 2027-03-02 16:00, 9:00 on duty, 6:00 flying
        work  A2  MAD 2027-03-02 08:00  AMS 2027-03-02 10:30  2:30
        work  B1  AMS 2027-03-02 11:30  OSL 2027-03-02 13:15  1:45
        work  B2  OSL 2027-03-02 14:00  AMS 2027-03-02 15:45  1:45
      Pay 3,000.00 for 10:00, allowance 0.00, hotels 450.00, rides 0.00

    Trip 10 (new) from AMS: 1 duty, 7:30 away, cost 1,400.00
      Duty 1: report 2027-03-02 10:30, release 2027-03-02 18:00, 7:30 on duty, 1:45 flying
        ride  B1  AMS 2027-03-02 11:30  OSL 2027-03-02 13:15  1:45
        work  B4  OSL 2027-03-02 16:00  AMS 2027-03-02 17:45  1:45
      Pay 1,200.00 for 4:00, allowance 0.00, hotels 0.00, rides 200.00

    4 of 4 flights covered by 2 trips, with 1 hotel night and 1 ride
    Total cost 4,850.00: pay 4,200.00, allowance 0.00, hotels 450.00, rides 200.00
    Trips: 1 kept, 0 dropped, 1 new
    """

  stderr = flown_warning(2, "A1 from AMS at 2027-03-01 11:00")
  with_files(
    Files { flights: schedule_of([d2, a2, b1, b2, b4]), saved: saved_of(begun_trips) },
    () => {
      expect keep_from("02T08:00") == CommandResult { ..printed(plan), stderr }
    },
  )
}

test "a trip's past counts toward its limits" {
  flights = schedule_of([a2, b1, b2])
  rules = with_settings(plain_rules, ["trip.max_flying_minutes: 509"])
  plan = """
    Trip 10 (new) from AMS: 1 duty, 5:30 away, cost 1,200.00
      Duty 1: report 2027-03-02 10:30, release 2027-03-02 16:00, 5:30 on duty, 3:30 flying
        work  B1  AMS 2027-03-02 11:30  OSL 2027-03-02 13:15  1:45
        work  B2  OSL 2027-03-02 14:00  AMS 2027-03-02 15:45  1:45
      Pay 1,200.00 for 4:00, allowance 0.00, hotels 0.00, rides 0.00

    Dropped trips
      Trip 2: it breaks trip.max_flying_minutes; its crew is at MAD

    Uncovered flights
      A2  MAD 2027-03-02 08:00  AMS 2027-03-02 10:30  2:30  no crew can get there and fly it within the limits

    2 of 3 flights covered by 1 trip, with 0 hotel nights and 0 rides
    Total cost 1,200.00: pay 1,200.00, allowance 0.00, hotels 0.00, rides 0.00
    Trips: 0 kept, 1 dropped, 1 new
    """

  with_files(Files { flights, rules, saved: saved_of(begun_trips) }, () => {
    expect keep_from("02T00:00") == printed(plan)
  })
}

test "a crew under way follows its late flight home" {
  flights = schedule_of(["A2,MAD,AMS,02T08:40,02T11:20"])
  saved = saved_of(["2,1,work,{a1}", "2,2,work,{a2}"])
  plan = """
    Trip 2 (retimed) from AMS: 2 duties, 25:35 away, cost 2,850.00
      Duty 1: report 2027-03-01 10:00, release 2027-03-01 13:45, 3:45 on duty, 2:30 flying
        work  A1  AMS 2027-03-01 11:00  MAD 2027-03-01 13:30  2:30
      Layover in MAD: 17:55 rest, 1 hotel night
      Duty 2: report 2027-03-02 07:40, release 2027-03-02 11:35, 3:55 on duty, 2:40 flying
        work  A2  MAD 2027-03-02 08:40  AMS 2027-03-02 11:20  2:40
      Pay 2,400.00 for 8:00, allowance 0.00, hotels 450.00, rides 0.00

    1 of 1 flight covered by 1 trip, with 1 hotel night and 0 rides
    Total cost 2,850.00: pay 2,400.00, allowance 0.00, hotels 450.00, rides 0.00
    Trips: 1 kept, 0 dropped, 0 new
    """

  with_files(Files { flights, saved }, () => { expect keep_from("02T00:00") == printed(plan) })
}

// B1 was saved as leaving at 11:30.
test "a leg follows its flight across the start of the period, by up to two hours" {
  (departs, from, heading, tally) = each(
    ("11:25", "11:30", "Trip 1 (retimed)", "1 kept, 0 dropped, 0 new"),
    ("11:35", "11:35", "Trip 1 (retimed)", "1 kept, 0 dropped, 0 new"),
    ("09:30", "11:35", "Trip 1 (retimed)", "1 kept, 0 dropped, 0 new"),
    ("09:29", "11:35", "Trip 1 (kept)", "1 kept, 0 dropped, 0 new"),
    (
      "09:29",
      "11:30",
      "Dropped trips\n  Trip 1: B1 isn't scheduled as saved\n",
      "0 kept, 1 dropped, 0 new",
    ),
  )

  flights = schedule_of(["B1,AMS,OSL,02T{departs},02T13:15", b2])
  with_files(Files { flights, saved: saved_of(oslo_trip) }, () => {
    output = keep_from("02T{from}").stdout
    expect output.starts_with(heading) and output.ends_with("Trips: {tally}\n")
  })
}

const morning_plan =
  saved_of(["1,1,work,A1,AMS,OSL,08:00,09:00", "1,1,work,A2,OSL,AMS,09:40,10:40"])

test "a flight that's delayed into the period keeps its one crew" {
  flights = schedule_of(["A1,AMS,OSL,08:10,09:10", "A2,OSL,AMS,09:40,10:40"])
  plan = """
    Trip 1 (retimed) from AMS: 1 duty, 3:45 away, cost 1,245.00
      Duty 1: report 2027-03-01 07:10, release 2027-03-01 10:55, 3:45 on duty, 2:00 flying
        work  A1  AMS 2027-03-01 08:10  OSL 2027-03-01 09:10  1:00
        work  A2  OSL 2027-03-01 09:40  AMS 2027-03-01 10:40  1:00
      Pay 1,200.00 for 4:00, allowance 45.00, hotels 0.00, rides 0.00

    2 of 2 flights covered by 1 trip, with 0 hotel nights and 0 rides
    Total cost 1,245.00: pay 1,200.00, allowance 45.00, hotels 0.00, rides 0.00
    Trips: 1 kept, 0 dropped, 0 new
    """

  with_files(Files { flights, rules: two_flight_rules, saved: morning_plan }, () => {
    expect keep_from("08:05") == printed(plan)
  })
}

test "a past flight that lands late breaks its crew's connection" {
  flights = schedule_of(["A1,AMS,OSL,08:00,09:20", "A2,OSL,AMS,09:40,10:40"])
  plan = """
    Dropped trips
      Trip 1: it breaks connection.min_minutes; its crew is at OSL

    Uncovered flights
      A2  OSL 2027-03-01 09:40  AMS 2027-03-01 10:40  1:00  no crew can get there and fly it within the limits

    0 of 1 flight covered by 0 trips, with 0 hotel nights and 0 rides
    Total cost 0.00: pay 0.00, allowance 0.00, hotels 0.00, rides 0.00
    Trips: 0 kept, 1 dropped, 0 new
    """

  with_files(Files { flights, rules: two_flight_rules, saved: morning_plan }, () => {
    expect keep_from("08:30") == printed(plan)
  })
}

test "a trip that was saved as wholly past is under way if its last flight is delayed" {
  flights = schedule_of(["A1,AMS,OSL,08:15,09:15", "A2,OSL,AMS,09:50,10:50"])
  plan = """
    Trip 1 (retimed) from AMS: 1 duty, 3:50 away, cost 1,246.00
      Duty 1: report 2027-03-01 07:15, release 2027-03-01 11:05, 3:50 on duty, 2:00 flying
        work  A1  AMS 2027-03-01 08:15  OSL 2027-03-01 09:15  1:00
        work  A2  OSL 2027-03-01 09:50  AMS 2027-03-01 10:50  1:00
      Pay 1,200.00 for 4:00, allowance 46.00, hotels 0.00, rides 0.00

    1 of 1 flight covered by 1 trip, with 0 hotel nights and 0 rides
    Total cost 1,246.00: pay 1,200.00, allowance 46.00, hotels 0.00, rides 0.00
    Trips: 1 kept, 0 dropped, 0 new
    """

  with_files(Files { flights, rules: two_flight_rules, saved: morning_plan }, () => {
    expect keep_from("09:45") == printed(plan)
  })
}

test "a crew whose flight out was canceled is kept, with a warning" {
  flights = schedule_of(["Z1,AMS,MAD,07:00,08:00", "A2,OSL,AMS,09:40,10:40"])
  plan = """
    Trip 1 (kept) from AMS: 1 duty, 3:55 away, cost 1,247.00
      Duty 1: report 2027-03-01 07:00, release 2027-03-01 10:55, 3:55 on duty, 2:00 flying
        work  A1  AMS 2027-03-01 08:00  OSL 2027-03-01 09:00  1:00
        work  A2  OSL 2027-03-01 09:40  AMS 2027-03-01 10:40  1:00
      Pay 1,200.00 for 4:00, allowance 47.00, hotels 0.00, rides 0.00

    1 of 1 flight covered by 1 trip, with 0 hotel nights and 0 rides
    Total cost 1,247.00: pay 1,200.00, allowance 47.00, hotels 0.00, rides 0.00
    Trips: 1 kept, 0 dropped, 0 new
    """

  stderr = flown_warning(1, "A1 from AMS at 2027-03-01 08:00")
  with_files(Files { flights, rules: two_flight_rules, saved: morning_plan }, () => {
    expect keep_from("08:05") == CommandResult { ..printed(plan), stderr }
  })
}

// One crew works four hops, and another rides the first three. Any of those may be missing.
test "each kept trip's earliest missing leg is named, unless it's before the schedule begins" {
  hops = ["F1,AMS,OSL,08:00,09:00", "F2,OSL,CPH,10:00,11:00", "F3,CPH,MAD,12:00,13:00"]
  names = [
    "F1 from AMS at 2027-03-01 08:00",
    "F2 from OSL at 2027-03-01 10:00",
    "F3 from CPH at 2027-03-01 12:00",
  ]
  homes = ["F4,MAD,AMS,14:00,15:00", "F5,MAD,AMS,14:30,15:30"]
  worker = hops.map(hop => "1,1,work,{hop}") + ["1,1,work,{homes[0]}"]
  rider = hops.map(hop => "2,1,ride,{hop}") + ["2,1,work,{homes[1]}"]

  is_listed = hops.map(_ => each(true, false))
  (other, first_in_span) = each(("07:59", 0), ("08:00", 0), ("08:01", 1), ("12:01", 3))
  (home_count, from, kept): (Int, Str, List<Int>) =
    each((2, "13:00", [1, 2]), (1, "13:00", [1]), (2, "14:15", [2]))

  var rows: List<Text> = ["Z,AMS,LIS,{other},20:00"]
  var has_begun = false, missing = List<Str>()
  for i, hop in hops {
    has_begun = has_begun or is_listed[i] or i == first_in_span
    if is_listed[i] { rows.push(hop) } else if has_begun { missing.push(names[i]) }
  }

  for home in homes[..home_count] { rows.push(home) }
  expected = kept.flat_map(trip => missing.first_items(1).map(name => flown_warning(trip, name)))
  with_files(Files { flights: schedule_of(rows), saved: saved_of(worker + rider) }, () => {
    result = keep_from(from)
    expect result.stdout.contains("Trips: {kept.size} kept") and result.stderr == expected.join("")
  })
}
