// Planning around saved trips with --keep, where no flight has moved.
import server/scenarios { read_file, write_file }
import ../main { Files, damage, plain_rules, plan_with, printed, refused, saved_of, schedule_of }
import ../main { two_flight_rules, with_files, with_settings }
import ./march { a1, a2, b1, b2, b4, c1, c2, c4, d1, d2 }
import ./march { begun_trips, madrid_trip, oslo_rider, oslo_trip }

with scenarios

test "a cancellation only changes its own trip, and the plan is saved in place" {
  plan = """
    Trip 1 (kept) from AMS: 2 duties, 30:00 away, cost 3,450.00
      Duty 1: report 2027-03-01 10:00, release 2027-03-01 13:45, 3:45 on duty, 2:30 flying
        work  A1  AMS 2027-03-01 11:00  MAD 2027-03-01 13:30  2:30
      Layover in MAD: 17:15 rest, 1 hotel night
      Duty 2: report 2027-03-02 07:00, release 2027-03-02 16:00, 9:00 on duty, 6:00 flying
        work  A2  MAD 2027-03-02 08:00  AMS 2027-03-02 10:30  2:30
        work  B1  AMS 2027-03-02 11:30  OSL 2027-03-02 13:15  1:45
        work  B2  OSL 2027-03-02 14:00  AMS 2027-03-02 15:45  1:45
      Pay 3,000.00 for 10:00, allowance 0.00, hotels 450.00, rides 0.00

    Trip 3 (new) from AMS: 1 duty, 6:35 away, cost 1,200.00
      Duty 1: report 2027-03-03 08:00, release 2027-03-03 14:35, 6:35 on duty, 2:40 flying
        work  C1  AMS 2027-03-03 09:00  CPH 2027-03-03 10:20  1:20
        work  C4  CPH 2027-03-03 13:00  AMS 2027-03-03 14:20  1:20
      Pay 1,200.00 for 4:00, allowance 0.00, hotels 0.00, rides 0.00

    Dropped trips
      Trip 2: C2 isn't scheduled as saved

    6 of 6 flights covered by 2 trips, with 1 hotel night and 0 rides
    Total cost 4,650.00: pay 4,200.00, allowance 0.00, hotels 450.00, rides 0.00
    Trips: 1 kept, 1 dropped, 1 new
    """

  with_files(Files { flights: schedule_of([a1, a2, b1, b2, c1, c2]) }, () => {
    _ = plan_with("--save plan.csv")
    write_file("flights.csv", schedule_of([a1, a2, b1, b2, c1, c4]))
    expect plan_with("--keep plan.csv --save plan.csv") == printed(plan)
    expect read_file("plan.csv") == saved_of(madrid_trip(1) + ["3,1,work,{c1}", "3,1,work,{c4}"])
  })
}

test "edited trips are kept, though a cheaper plan would join them" {
  flights = schedule_of([d1, d2, a1, a2, b1, b2])
  saved = saved_of([
    "4,1,work,B2,OSL,AMS,2027-03-02T13:00Z,2027-03-02T14:45Z",
    "4,1,work,B1,AMS,OSL,2027-03-02T10:30Z,2027-03-02T12:15Z",
    "7,2,work,A2,MAD,AMS,2027-03-02T07:00Z,2027-03-02T09:30Z",
    "7,1,work,A1,AMS,MAD,2027-03-01T10:00Z,2027-03-01T12:30Z",
  ])

  plan = """
    Trip 8 (new) from AMS: 1 duty, 4:35 away, cost 1,200.00
      Duty 1: report 2027-03-01 06:00, release 2027-03-01 10:35, 4:35 on duty, 2:40 flying
        work  D1  AMS 2027-03-01 07:00  CPH 2027-03-01 08:20  1:20
        work  D2  CPH 2027-03-01 09:00  AMS 2027-03-01 10:20  1:20
      Pay 1,200.00 for 4:00, allowance 0.00, hotels 0.00, rides 0.00

    Trip 7 (kept) from AMS: 2 duties, 24:45 away, cost 2,850.00
      Duty 1: report 2027-03-01 10:00, release 2027-03-01 13:45, 3:45 on duty, 2:30 flying
        work  A1  AMS 2027-03-01 11:00  MAD 2027-03-01 13:30  2:30
      Layover in MAD: 17:15 rest, 1 hotel night
      Duty 2: report 2027-03-02 07:00, release 2027-03-02 10:45, 3:45 on duty, 2:30 flying
        work  A2  MAD 2027-03-02 08:00  AMS 2027-03-02 10:30  2:30
      Pay 2,400.00 for 8:00, allowance 0.00, hotels 450.00, rides 0.00

    Trip 4 (kept) from AMS: 1 duty, 5:30 away, cost 1,200.00
      Duty 1: report 2027-03-02 10:30, release 2027-03-02 16:00, 5:30 on duty, 3:30 flying
        work  B1  AMS 2027-03-02 11:30  OSL 2027-03-02 13:15  1:45
        work  B2  OSL 2027-03-02 14:00  AMS 2027-03-02 15:45  1:45
      Pay 1,200.00 for 4:00, allowance 0.00, hotels 0.00, rides 0.00

    6 of 6 flights covered by 3 trips, with 1 hotel night and 0 rides
    Total cost 5,250.00: pay 4,800.00, allowance 0.00, hotels 450.00, rides 0.00
    Trips: 2 kept, 0 dropped, 1 new
    """

  with_files(Files { flights, saved }, () => {
    expect plan_with("--keep plan.csv") == printed(plan)
  })
}

test "a trip that breaks today's rules is dropped" {
  flights = schedule_of([a1, a2, b1, b2])
  rules = with_settings(plain_rules, ["rest.min_minutes: 1036"])
  saved = saved_of(["7,1,work,{a1}", "7,2,work,{a2}", "4,1,work,{b1}", "4,1,work,{b2}"])
  plan = """
    Trip 4 (kept) from AMS: 1 duty, 5:30 away, cost 1,200.00
      Duty 1: report 2027-03-02 10:30, release 2027-03-02 16:00, 5:30 on duty, 3:30 flying
        work  B1  AMS 2027-03-02 11:30  OSL 2027-03-02 13:15  1:45
        work  B2  OSL 2027-03-02 14:00  AMS 2027-03-02 15:45  1:45
      Pay 1,200.00 for 4:00, allowance 0.00, hotels 0.00, rides 0.00

    Dropped trips
      Trip 7: it breaks rest.min_minutes

    Uncovered flights
      A1  AMS 2027-03-01 11:00  MAD 2027-03-01 13:30  2:30  its crew couldn't get back to base within the limits
      A2  MAD 2027-03-02 08:00  AMS 2027-03-02 10:30  2:30  no crew can get there and fly it within the limits

    2 of 4 flights covered by 1 trip, with 0 hotel nights and 0 rides
    Total cost 1,200.00: pay 1,200.00, allowance 0.00, hotels 0.00, rides 0.00
    Trips: 1 kept, 1 dropped, 0 new
    """

  with_files(Files { flights, rules, saved }, () => {
    expect plan_with("--keep plan.csv") == printed(plan)
  })
}

test "a trip is dropped if it rides a flight that's too long for any crew" {
  flights = schedule_of(["A1,AMS,OSL,08:00,09:00", "X,OSL,AMS,10:00,12:01"])
  saved = saved_of(["1,1,work,A1,AMS,OSL,08:00,09:00", "1,1,ride,X,OSL,AMS,10:00,12:01"])
  rules = with_settings(two_flight_rules, ["duty.max_flying_minutes: 120"])
  plan = """
    Dropped trips
      Trip 1: it rides X, which is uncovered

    Uncovered flights
      A1  AMS 2027-03-01 08:00  OSL 2027-03-01 09:00  1:00  its crew couldn't get back to base within the limits
      X   OSL 2027-03-01 10:00  AMS 2027-03-01 12:01  2:01  too long for one crew

    0 of 2 flights covered by 0 trips, with 0 hotel nights and 0 rides
    Total cost 0.00: pay 0.00, allowance 0.00, hotels 0.00, rides 0.00
    Trips: 0 kept, 1 dropped, 0 new
    """

  with_files(Files { flights, rules, saved }, () => {
    expect plan_with("--keep plan.csv") == printed(plan)
  })
}

test "a kept crew takes over a new trip that it rides" {
  plan = """
    Trip 2 (more work) from AMS: 1 duty, 7:30 away, cost 1,200.00
      Duty 1: report 2027-03-02 10:30, release 2027-03-02 18:00, 7:30 on duty, 3:30 flying
        work  B1  AMS 2027-03-02 11:30  OSL 2027-03-02 13:15  1:45
        work  B4  OSL 2027-03-02 16:00  AMS 2027-03-02 17:45  1:45
      Pay 1,200.00 for 4:00, allowance 0.00, hotels 0.00, rides 0.00

    Dropped trips
      Trip 1: B2 isn't scheduled as saved

    2 of 2 flights covered by 1 trip, with 0 hotel nights and 0 rides
    Total cost 1,200.00: pay 1,200.00, allowance 0.00, hotels 0.00, rides 0.00
    Trips: 1 kept, 1 dropped, 0 new
    """

  with_files(
    Files { flights: schedule_of([b1, b4]), saved: saved_of(oslo_trip + oslo_rider) },
    () => { expect plan_with("--keep plan.csv") == printed(plan) },
  )
}

test "a header alone keeps nothing, and no trip is dropped because another crew rides its work" {
  (rows, heading, last_line): (List<Text>, Str, Str) = each(
    ([], "Trip 1 (new)", "0 kept, 0 dropped, 1 new"),
    (
      ["8,1,work,{b1}", "8,1,ride,{b2}", "5,1,ride,{b1}", "5,1,work,{b2}"],
      "Trip 5 (kept)",
      "2 kept, 0 dropped, 0 new",
    ),
  )

  with_files(Files { flights: schedule_of([b1, b2]), saved: saved_of(rows) }, () => {
    output = plan_with("--keep plan.csv").stdout
    expect output.starts_with(heading) and output.ends_with("Trips: {last_line}\n")
  })
}

test "the highest trip number is only refused if a new trip needs a higher one" {
  most = Int.max_value()
  saved = saved_of(["{most},1,work,{b1}", "{most},1,work,{b2}"])
  with_files(Files { flights: schedule_of([b1, b2]), saved }, () => {
    expect plan_with("--keep plan.csv").stdout.starts_with("Trip {most} (kept)")
    write_file("flights.csv", schedule_of([b1, b2, b4]))
    expect plan_with("--keep plan.csv")
      == refused("trip {most} leaves too few numbers for the new trips")
  })
}

test "two saved rows may work one number, origin and departure if their destinations differ" {
  flights = schedule_of(["A1,AMS,MAD,08:00,09:00", "B2,MAD,AMS,10:00,11:00"])
  saved = saved_of([
    "1,1,work,A1,AMS,OSL,08:00,09:00",
    "1,1,work,A2,OSL,AMS,09:40,10:40",
    "2,1,work,A1,AMS,MAD,08:00,09:00",
    "2,1,work,B2,MAD,AMS,10:00,11:00",
  ])

  plan = """
    Trip 2 (kept) from AMS: 1 duty, 4:15 away, cost 1,251.00
      Duty 1: report 2027-03-01 07:00, release 2027-03-01 11:15, 4:15 on duty, 2:00 flying
        work  A1  AMS 2027-03-01 08:00  MAD 2027-03-01 09:00  1:00
        work  B2  MAD 2027-03-01 10:00  AMS 2027-03-01 11:00  1:00
      Pay 1,200.00 for 4:00, allowance 51.00, hotels 0.00, rides 0.00

    Dropped trips
      Trip 1: A1 isn't scheduled as saved

    2 of 2 flights covered by 1 trip, with 0 hotel nights and 0 rides
    Total cost 1,251.00: pay 1,200.00, allowance 51.00, hotels 0.00, rides 0.00
    Trips: 1 kept, 1 dropped, 0 new
    """

  with_files(Files { flights, rules: two_flight_rules, saved }, () => {
    expect plan_with("--keep plan.csv") == printed(plan)
  })
}

test "a bad saved plan is refused, and left as it is" {
  with_files(Files { flights: schedule_of([b1, b2, b4]) }, () => {
    expect plan_with("--keep plan.csv") == refused("plan.csv: no such file or folder")

    twice = saved_of(oslo_trip + ["2,1,work,{b1}", "2,1,work,{b4}"])
    write_file("plan.csv", twice)
    expect plan_with("--keep plan.csv --save plan.csv")
      == refused("plan.csv: line 4: this flight is already worked on line 2")
    expect read_file("plan.csv") == twice
  })
}

test "a damaged saved plan is kept or refused, and never crashes the program" (
  position: u16,
  new_byte: u8?,
) {
  with_files(Files { flights: schedule_of([a2, b1, b2, b4]), saved: saved_of(begun_trips) }, () => {
    damage("plan.csv", position, new_byte)
    result = plan_with("--keep plan.csv --from 2027-03-02T00:00Z")
    expect result.exit_code == if result.stdout.is_empty() { 2 } else { 0 }
  })
}
