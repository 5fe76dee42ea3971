// Who gets a flight where several of a route's flights have one number.
import server/scenarios { CommandResult, read_file }
import ../main { Files, flown_warning, keep_from, plan_with, printed, saved_of, schedule_of }
import ../main { two_flight_rules, with_files }
import ./march { b1, b2, oslo_trip }

with scenarios

test "a crew whose flight is canceled doesn't follow one that a kept crew works" {
  saved = saved_of(oslo_trip + ["2,1,ride,{b1}", "2,1,work,B2,OSL,AMS,02T16:00,02T17:45"])
  with_files(Files { flights: schedule_of([b1, b2]), saved }, () => {
    output = plan_with("--keep plan.csv --save plan.csv").stdout
    expect output.starts_with("Trip 1 (kept)")
    expect output.contains("Trip 2: B2 isn't scheduled as saved\n")
    expect read_file("plan.csv") == saved_of(oslo_trip)
  })
}

test "an unchanged trip keeps its flight, though it rides with a crew that lost one" {
  flights = schedule_of([
    "X,MAD,OSL,10:00,11:00",
    "S,OSL,AMS,11:20,12:20",
    "T,OSL,AMS,12:00,13:00",
    "S,OSL,AMS,13:00,14:00",
  ])

  saved = saved_of([
    "1,1,ride,A1,AMS,MAD,08:00,09:00",
    "1,1,work,X,MAD,OSL,10:00,11:00",
    "1,1,work,S,OSL,AMS,12:00,13:00",
    "2,1,work,A1,AMS,MAD,08:00,09:00",
    "2,1,ride,X,MAD,OSL,10:00,11:00",
    "2,1,work,T,OSL,AMS,12:00,13:00",
    "3,1,work,A3,AMS,OSL,08:00,09:00",
    "3,1,work,S,OSL,AMS,11:20,12:20",
    "4,1,work,A4,AMS,OSL,08:00,09:00",
    "4,1,work,T,OSL,AMS,13:00,14:00",
  ])

  plan = """
    Trip 1 (retimed) from AMS: 1 duty, 7:15 away, cost 1,487.00
      Duty 1: report 2027-03-01 07:00, release 2027-03-01 14:15, 7:15 on duty, 2:00 flying
        ride  A1  AMS 2027-03-01 08:00  MAD 2027-03-01 09:00  1:00
        work  X   MAD 2027-03-01 10:00  OSL 2027-03-01 11:00  1:00
        work  S   OSL 2027-03-01 13:00  AMS 2027-03-01 14:00  1:00
      Pay 1,200.00 for 4:00, allowance 87.00, hotels 0.00, rides 200.00

    Trip 2 (kept) from AMS: 1 duty, 6:15 away, cost 1,475.00
      Duty 1: report 2027-03-01 07:00, release 2027-03-01 13:15, 6:15 on duty, 2:00 flying
        work  A1  AMS 2027-03-01 08:00  MAD 2027-03-01 09:00  1:00
        ride  X   MAD 2027-03-01 10:00  OSL 2027-03-01 11:00  1:00
        work  T   OSL 2027-03-01 12:00  AMS 2027-03-01 13:00  1:00
      Pay 1,200.00 for 4:00, allowance 75.00, hotels 0.00, rides 200.00

    Trip 3 (kept) from AMS: 1 duty, 5:35 away, cost 1,267.00
      Duty 1: report 2027-03-01 07:00, release 2027-03-01 12:35, 5:35 on duty, 2:00 flying
        work  A3  AMS 2027-03-01 08:00  OSL 2027-03-01 09:00  1:00
        work  S   OSL 2027-03-01 11:20  AMS 2027-03-01 12:20  1:00
      Pay 1,200.00 for 4:00, allowance 67.00, hotels 0.00, rides 0.00

    Dropped trips
      Trip 4: T isn't scheduled as saved; its crew is at OSL

    4 of 4 flights covered by 3 trips, with 0 hotel nights and 2 rides
    Total cost 4,229.00: pay 3,600.00, allowance 229.00, hotels 0.00, rides 400.00
    Trips: 3 kept, 1 dropped, 0 new
    """

  with_files(Files { flights, rules: two_flight_rules, saved }, () => {
    expect keep_from("09:00") == printed(plan)
  })
}

test "the nearer crew gets a flight that's the second choice of two" {
  flights = schedule_of([
    "A1,AMS,OSL,10:00,11:00",
    "A2,AMS,OSL,11:00,12:00",
    "A3,AMS,OSL,11:30,12:30",
    "S,OSL,AMS,13:20,14:20",
    "S,OSL,AMS,14:00,15:00",
  ])

  saved = saved_of([
    "1,1,work,A1,AMS,OSL,10:00,11:00",
    "1,1,work,S,OSL,AMS,12:00,13:00",
    "2,1,work,A2,AMS,OSL,11:00,12:00",
    "2,1,work,S,OSL,AMS,13:30,14:30",
    "3,1,work,A3,AMS,OSL,11:30,12:30",
    "3,1,work,S,OSL,AMS,13:20,14:20",
  ])

  plan = """
    Trip 4 (new) from AMS: 1 duty, 5:35 away, cost 1,467.00
      Duty 1: report 2027-03-01 09:00, release 2027-03-01 14:35, 5:35 on duty, 1:00 flying
        work  A1  AMS 2027-03-01 10:00  OSL 2027-03-01 11:00  1:00
        ride  S   OSL 2027-03-01 13:20  AMS 2027-03-01 14:20  1:00
      Pay 1,200.00 for 4:00, allowance 67.00, hotels 0.00, rides 200.00

    Trip 2 (retimed) from AMS: 1 duty, 5:15 away, cost 1,263.00
      Duty 1: report 2027-03-01 10:00, release 2027-03-01 15:15, 5:15 on duty, 2:00 flying
        work  A2  AMS 2027-03-01 11:00  OSL 2027-03-01 12:00  1:00
        work  S   OSL 2027-03-01 14:00  AMS 2027-03-01 15:00  1:00
      Pay 1,200.00 for 4:00, allowance 63.00, hotels 0.00, rides 0.00

    Trip 3 (kept) from AMS: 1 duty, 4:05 away, cost 1,249.00
      Duty 1: report 2027-03-01 10:30, release 2027-03-01 14:35, 4:05 on duty, 2:00 flying
        work  A3  AMS 2027-03-01 11:30  OSL 2027-03-01 12:30  1:00
        work  S   OSL 2027-03-01 13:20  AMS 2027-03-01 14:20  1:00
      Pay 1,200.00 for 4:00, allowance 49.00, hotels 0.00, rides 0.00

    Dropped trips
      Trip 1: S isn't scheduled as saved

    5 of 5 flights covered by 3 trips, with 0 hotel nights and 1 ride
    Total cost 3,979.00: pay 3,600.00, allowance 179.00, hotels 0.00, rides 200.00
    Trips: 2 kept, 1 dropped, 1 new
    """

  with_files(Files { flights, rules: two_flight_rules, saved }, () => {
    expect plan_with("--keep plan.csv") == printed(plan)
  })
}

test "a second choice doesn't beat another kept crew's first, though it's nearer" {
  flights = schedule_of([
    "A1,AMS,OSL,09:00,10:00",
    "A2,AMS,OSL,10:30,11:30",
    "A3,AMS,OSL,11:00,12:00",
    "S,OSL,AMS,12:40,13:40",
    "S,OSL,AMS,13:30,14:30",
  ])

  saved = saved_of([
    "1,1,work,A1,AMS,OSL,09:00,10:00",
    "1,1,work,S,OSL,AMS,12:00,13:00",
    "2,1,work,A2,AMS,OSL,10:30,11:30",
    "2,1,work,S,OSL,AMS,13:00,14:00",
    "3,1,work,A3,AMS,OSL,11:00,12:00",
    "3,1,work,S,OSL,AMS,15:10,16:10",
  ])

  plan = """
    Trip 4 (new) from AMS: 1 duty, 5:55 away, cost 1,471.00
      Duty 1: report 2027-03-01 08:00, release 2027-03-01 13:55, 5:55 on duty, 1:00 flying
        work  A1  AMS 2027-03-01 09:00  OSL 2027-03-01 10:00  1:00
        ride  S   OSL 2027-03-01 12:40  AMS 2027-03-01 13:40  1:00
      Pay 1,200.00 for 4:00, allowance 71.00, hotels 0.00, rides 200.00

    Trip 2 (retimed) from AMS: 1 duty, 4:25 away, cost 1,253.00
      Duty 1: report 2027-03-01 09:30, release 2027-03-01 13:55, 4:25 on duty, 2:00 flying
        work  A2  AMS 2027-03-01 10:30  OSL 2027-03-01 11:30  1:00
        work  S   OSL 2027-03-01 12:40  AMS 2027-03-01 13:40  1:00
      Pay 1,200.00 for 4:00, allowance 53.00, hotels 0.00, rides 0.00

    Trip 3 (retimed) from AMS: 1 duty, 4:45 away, cost 1,257.00
      Duty 1: report 2027-03-01 10:00, release 2027-03-01 14:45, 4:45 on duty, 2:00 flying
        work  A3  AMS 2027-03-01 11:00  OSL 2027-03-01 12:00  1:00
        work  S   OSL 2027-03-01 13:30  AMS 2027-03-01 14:30  1:00
      Pay 1,200.00 for 4:00, allowance 57.00, hotels 0.00, rides 0.00

    Dropped trips
      Trip 1: S isn't scheduled as saved

    5 of 5 flights covered by 3 trips, with 0 hotel nights and 1 ride
    Total cost 3,981.00: pay 3,600.00, allowance 181.00, hotels 0.00, rides 200.00
    Trips: 2 kept, 1 dropped, 1 new
    """

  with_files(Files { flights, rules: two_flight_rules, saved }, () => {
    expect plan_with("--keep plan.csv") == printed(plan)
  })
}

test "a trip is dropped for its own fault if no kept crew works its flight" {
  flights = schedule_of([
    "S,AMS,OSL,08:00,09:00",
    "A3,AMS,OSL,11:00,12:00",
    "B1,OSL,AMS,11:00,12:00",
    "T,OSL,AMS,12:00,13:00",
  ])

  saved = saved_of([
    "1,1,work,S,AMS,OSL,08:00,09:00",
    "1,1,work,B1,OSL,AMS,11:00,12:00",
    "2,1,work,S,AMS,OSL,09:00,10:00",
    "2,1,work,T,OSL,AMS,12:00,13:00",
    "3,1,work,A3,AMS,OSL,11:00,12:00",
    "3,1,work,T,OSL,AMS,13:00,14:00",
  ])

  plan = """
    Trip 1 (kept) from AMS: 1 duty, 5:15 away, cost 1,263.00
      Duty 1: report 2027-03-01 07:00, release 2027-03-01 12:15, 5:15 on duty, 2:00 flying
        work  S   AMS 2027-03-01 08:00  OSL 2027-03-01 09:00  1:00
        work  B1  OSL 2027-03-01 11:00  AMS 2027-03-01 12:00  1:00
      Pay 1,200.00 for 4:00, allowance 63.00, hotels 0.00, rides 0.00

    Trip 4 (new) from AMS: 1 duty, 6:15 away, cost 1,475.00
      Duty 1: report 2027-03-01 07:00, release 2027-03-01 13:15, 6:15 on duty, 1:00 flying
        ride  S  AMS 2027-03-01 08:00  OSL 2027-03-01 09:00  1:00
        work  T  OSL 2027-03-01 12:00  AMS 2027-03-01 13:00  1:00
      Pay 1,200.00 for 4:00, allowance 75.00, hotels 0.00, rides 200.00

    Dropped trips
      Trip 2: S isn't scheduled as saved
      Trip 3: it breaks connection.min_minutes

    Uncovered flights
      A3  AMS 2027-03-01 11:00  OSL 2027-03-01 12:00  1:00  its crew couldn't get back to base within the limits

    3 of 4 flights covered by 2 trips, with 0 hotel nights and 1 ride
    Total cost 2,738.00: pay 2,400.00, allowance 138.00, hotels 0.00, rides 200.00
    Trips: 1 kept, 2 dropped, 1 new
    """

  with_files(Files { flights, rules: two_flight_rules, saved }, () => {
    expect plan_with("--keep plan.csv") == printed(plan)
  })
}

test "of three crews that each lose a flight to another, the lowest number is kept" {
  flights = schedule_of(["S,AMS,OSL,09:00,10:00", "T,OSL,AMS,12:30,13:30"])
  saved = saved_of([
    "1,1,work,S,AMS,OSL,08:00,09:00",
    "1,1,work,T,OSL,AMS,11:00,12:00",
    "2,1,work,S,AMS,OSL,09:00,10:00",
    "2,1,work,T,OSL,AMS,12:00,13:00",
    "3,1,work,S,AMS,OSL,09:30,10:30",
    "3,1,work,T,OSL,AMS,12:30,13:30",
  ])

  plan = """
    Trip 1 (retimed) from AMS: 1 duty, 5:45 away, cost 1,269.00
      Duty 1: report 2027-03-01 08:00, release 2027-03-01 13:45, 5:45 on duty, 2:00 flying
        work  S  AMS 2027-03-01 09:00  OSL 2027-03-01 10:00  1:00
        work  T  OSL 2027-03-01 12:30  AMS 2027-03-01 13:30  1:00
      Pay 1,200.00 for 4:00, allowance 69.00, hotels 0.00, rides 0.00

    Dropped trips
      Trip 2: T isn't scheduled as saved
      Trip 3: S isn't scheduled as saved

    2 of 2 flights covered by 1 trip, with 0 hotel nights and 0 rides
    Total cost 1,269.00: pay 1,200.00, allowance 69.00, hotels 0.00, rides 0.00
    Trips: 1 kept, 2 dropped, 0 new
    """

  with_files(Files { flights, rules: two_flight_rules, saved }, () => {
    expect plan_with("--keep plan.csv") == printed(plan)
  })
}

test "a wholly past trip holds its flight against a crew under way" {
  flights = schedule_of([
    "A3,AMS,OSL,07:30,08:30",
    "A1,AMS,OSL,08:00,09:00",
    "A2,OSL,AMS,09:30,10:30",
  ])

  saved = saved_of([
    "2,1,work,A3,AMS,OSL,07:30,08:30",
    "2,1,work,A2,OSL,AMS,10:30,11:30",
    "1,1,work,A1,AMS,OSL,08:00,09:00",
    "1,1,work,A2,OSL,AMS,09:40,10:40",
  ])

  plan = """
    Dropped trips
      Trip 2: A2 isn't scheduled as saved; its crew is at OSL

    0 of 0 flights covered by 0 trips, with 0 hotel nights and 0 rides
    Total cost 0.00: pay 0.00, allowance 0.00, hotels 0.00, rides 0.00
    Trips: 0 kept, 1 dropped, 0 new
    """

  with_files(Files { flights, rules: two_flight_rules, saved }, () => {
    expect keep_from("09:35") == printed(plan)
  })
}

test "a leg that lost its past flight counts as flown, and follows it once the winner is gone" {
  flights = schedule_of([
    "Z1,AMS,MAD,07:00,08:00",
    "S,AMS,OSL,08:40,09:40",
    "B1,OSL,AMS,12:00,13:00",
  ])

  saved = saved_of([
    "1,1,work,S,AMS,OSL,08:00,09:00",
    "1,1,work,B1,OSL,AMS,12:00,13:00",
    "2,1,work,S,AMS,OSL,09:00,10:00",
    "2,1,work,B2,OSL,AMS,13:30,14:30",
  ])

  plan = """
    Trip 1 (kept) from AMS: 1 duty, 6:15 away, cost 1,275.00
      Duty 1: report 2027-03-01 07:00, release 2027-03-01 13:15, 6:15 on duty, 2:00 flying
        work  S   AMS 2027-03-01 08:00  OSL 2027-03-01 09:00  1:00
        work  B1  OSL 2027-03-01 12:00  AMS 2027-03-01 13:00  1:00
      Pay 1,200.00 for 4:00, allowance 75.00, hotels 0.00, rides 0.00

    Dropped trips
      Trip 2: B2 isn't scheduled as saved; its crew is at OSL

    1 of 1 flight covered by 1 trip, with 0 hotel nights and 0 rides
    Total cost 1,275.00: pay 1,200.00, allowance 75.00, hotels 0.00, rides 0.00
    Trips: 1 kept, 1 dropped, 0 new
    """

  next_plan = """
    Trip 1 (retimed) from AMS: 1 duty, 5:35 away, cost 1,267.00
      Duty 1: report 2027-03-01 07:40, release 2027-03-01 13:15, 5:35 on duty, 2:00 flying
        work  S   AMS 2027-03-01 08:40  OSL 2027-03-01 09:40  1:00
        work  B1  OSL 2027-03-01 12:00  AMS 2027-03-01 13:00  1:00
      Pay 1,200.00 for 4:00, allowance 67.00, hotels 0.00, rides 0.00

    1 of 1 flight covered by 1 trip, with 0 hotel nights and 0 rides
    Total cost 1,267.00: pay 1,200.00, allowance 67.00, hotels 0.00, rides 0.00
    Trips: 1 kept, 0 dropped, 0 new
    """

  stderr = flown_warning(1, "S from AMS at 2027-03-01 08:00")
  with_files(Files { flights, rules: two_flight_rules, saved }, () => {
    expect plan_with("--keep plan.csv --from 2027-03-01T08:45+01:00 --save plan.csv")
      == CommandResult { ..printed(plan), stderr }
    expect read_file("plan.csv")
      == saved_of(["1,1,work,S,AMS,OSL,08:00,09:00", "1,1,work,B1,OSL,AMS,12:00,13:00"])
    expect keep_from("08:45") == printed(next_plan)
  })
}
