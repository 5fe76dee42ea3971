// Saved trips that follow their flights to new times.
import server/scenarios
import ../main { Files, plan_with, printed, saved_of, schedule_of, with_files }
import ./march { a1, b1, b2, b4, oslo_rider, oslo_trip }

with scenarios

test "a retimed trip is marked and saved at its new times, and another offset isn't a retiming" {
  flights = schedule_of([a1, "A2,MAD,AMS,02T08:05,02T10:35", b1, b2])
  saved = saved_of([
    "7,1,work,A1,AMS,MAD,2027-03-01T10:00Z,2027-03-01T12:30Z",
    "7,2,work,A2,MAD,AMS,2027-03-02T07:00Z,2027-03-02T09:30Z",
    "4,1,work,B1,AMS,OSL,2027-03-02T10:30Z,2027-03-02T12:15Z",
    "4,1,work,B2,OSL,AMS,2027-03-02T13:00Z,2027-03-02T14:45Z",
  ])

  plan = """
    Trip 7 (retimed) from AMS: 2 duties, 24:50 away, cost 2,850.00
      Duty 1: report 2027-03-01 10:00, release 2027-03-01 13:45, 3:45 on duty, 2:30 flying
        work  A1  AMS 2027-03-01 11:00  MAD 2027-03-01 13:30  2:30
      Layover in MAD: 17:20 rest, 1 hotel night
      Duty 2: report 2027-03-02 07:05, release 2027-03-02 10:50, 3:45 on duty, 2:30 flying
        work  A2  MAD 2027-03-02 08:05  AMS 2027-03-02 10:35  2:30
      Pay 2,400.00 for 8:00, allowance 0.00, hotels 450.00, rides 0.00

    Trip 4 (kept) from AMS: 1 duty, 5:30 away, cost 1,200.00
      Duty 1: report 2027-03-02 10:30, release 2027-03-02 16:00, 5:30 on duty, 3:30 flying
        work  B1  AMS 2027-03-02 11:30  OSL 2027-03-02 13:15  1:45
        work  B2  OSL 2027-03-02 14:00  AMS 2027-03-02 15:45  1:45
      Pay 1,200.00 for 4:00, allowance 0.00, hotels 0.00, rides 0.00

    4 of 4 flights covered by 2 trips, with 1 hotel night and 0 rides
    Total cost 4,050.00: pay 3,600.00, allowance 0.00, hotels 450.00, rides 0.00
    Trips: 2 kept, 0 dropped, 0 new
    """

  with_files(Files { flights, saved }, () => {
    expect plan_with("--keep plan.csv --save plan.csv") == printed(plan)
    expect plan_with("--keep plan.csv") == printed(plan.replace("(retimed)", "(kept)"))
  })
}

test "trips follow their flights two hours either way, and are ordered by the new times" {
  flights = schedule_of([
    "C1,AMS,CPH,02T11:00,02T12:20",
    b1,
    "C2,CPH,AMS,02T13:00,02T14:20",
    "B2,OSL,AMS,02T16:00,02T17:45",
  ])

  saved = saved_of(
    oslo_trip + ["2,1,work,C1,AMS,CPH,02T13:00,02T14:20", "2,1,work,C2,CPH,AMS,02T15:00,02T16:20"]
  )

  plan = """
    Trip 2 (retimed) from AMS: 1 duty, 4:35 away, cost 1,200.00
      Duty 1: report 2027-03-02 10:00, release 2027-03-02 14:35, 4:35 on duty, 2:40 flying
        work  C1  AMS 2027-03-02 11:00  CPH 2027-03-02 12:20  1:20
        work  C2  CPH 2027-03-02 13:00  AMS 2027-03-02 14:20  1:20
      Pay 1,200.00 for 4:00, allowance 0.00, hotels 0.00, rides 0.00

    Trip 1 (retimed) from AMS: 1 duty, 7:30 away, cost 1,200.00
      Duty 1: report 2027-03-02 10:30, release 2027-03-02 18:00, 7:30 on duty, 3:30 flying
        work  B1  AMS 2027-03-02 11:30  OSL 2027-03-02 13:15  1:45
        work  B2  OSL 2027-03-02 16:00  AMS 2027-03-02 17:45  1:45
      Pay 1,200.00 for 4:00, allowance 0.00, hotels 0.00, rides 0.00

    4 of 4 flights covered by 2 trips, with 0 hotel nights and 0 rides
    Total cost 2,400.00: pay 2,400.00, allowance 0.00, hotels 0.00, rides 0.00
    Trips: 2 kept, 0 dropped, 0 new
    """

  with_files(Files { flights, saved }, () => {
    expect plan_with("--keep plan.csv") == printed(plan)
  })
}

test "a trip is dropped if its flight moves by over two hours" {
  flights = schedule_of([b1, "B2,OSL,AMS,02T16:01,02T17:46"])
  saved = saved_of(oslo_trip)
  plan = """
    Trip 2 (new) from AMS: 1 duty, 7:31 away, cost 1,200.00
      Duty 1: report 2027-03-02 10:30, release 2027-03-02 18:01, 7:31 on duty, 3:30 flying
        work  B1  AMS 2027-03-02 11:30  OSL 2027-03-02 13:15  1:45
        work  B2  OSL 2027-03-02 16:01  AMS 2027-03-02 17:46  1:45
      Pay 1,200.00 for 4:00, allowance 0.00, hotels 0.00, rides 0.00

    Dropped trips
      Trip 1: B2 isn't scheduled as saved

    2 of 2 flights covered by 1 trip, with 0 hotel nights and 0 rides
    Total cost 1,200.00: pay 1,200.00, allowance 0.00, hotels 0.00, rides 0.00
    Trips: 0 kept, 1 dropped, 1 new
    """

  with_files(Files { flights, saved }, () => {
    expect plan_with("--keep plan.csv") == printed(plan)
  })
}

test "a new arrival retimes the crew that works a flight, and one that rides it" {
  flights = schedule_of(["B1,AMS,OSL,02T11:30,02T13:25", b2, b4])
  saved = saved_of(oslo_trip + oslo_rider)
  plan = """
    Trip 1 (retimed) from AMS: 1 duty, 5:30 away, cost 1,200.00
      Duty 1: report 2027-03-02 10:30, release 2027-03-02 16:00, 5:30 on duty, 3:40 flying
        work  B1  AMS 2027-03-02 11:30  OSL 2027-03-02 13:25  1:55
        work  B2  OSL 2027-03-02 14:00  AMS 2027-03-02 15:45  1:45
      Pay 1,200.00 for 4:00, allowance 0.00, hotels 0.00, rides 0.00

    Trip 2 (retimed) from AMS: 1 duty, 7:30 away, cost 1,400.00
      Duty 1: report 2027-03-02 10:30, release 2027-03-02 18:00, 7:30 on duty, 1:45 flying
        ride  B1  AMS 2027-03-02 11:30  OSL 2027-03-02 13:25  1:55
        work  B4  OSL 2027-03-02 16:00  AMS 2027-03-02 17:45  1:45
      Pay 1,200.00 for 4:00, allowance 0.00, hotels 0.00, rides 200.00

    3 of 3 flights covered by 2 trips, with 0 hotel nights and 1 ride
    Total cost 2,600.00: pay 2,400.00, allowance 0.00, hotels 0.00, rides 200.00
    Trips: 2 kept, 0 dropped, 0 new
    """

  with_files(Files { flights, saved }, () => {
    expect plan_with("--keep plan.csv") == printed(plan)
  })
}

test "a retimed crew can get more work" {
  flights = schedule_of([b1, "B4,OSL,AMS,02T16:15,02T18:40"])
  saved = saved_of(oslo_trip + oslo_rider)
  plan = """
    Trip 2 (retimed, more work) from AMS: 1 duty, 8:25 away, cost 1,250.00
      Duty 1: report 2027-03-02 10:30, release 2027-03-02 18:55, 8:25 on duty, 4:10 flying
        work  B1  AMS 2027-03-02 11:30  OSL 2027-03-02 13:15  1:45
        work  B4  OSL 2027-03-02 16:15  AMS 2027-03-02 18:40  2:25
      Pay 1,250.00 for 4:10, allowance 0.00, hotels 0.00, rides 0.00

    Dropped trips
      Trip 1: B2 isn't scheduled as saved

    2 of 2 flights covered by 1 trip, with 0 hotel nights and 0 rides
    Total cost 1,250.00: pay 1,250.00, allowance 0.00, hotels 0.00, rides 0.00
    Trips: 1 kept, 1 dropped, 0 new
    """

  with_files(Files { flights, saved }, () => {
    expect plan_with("--keep plan.csv") == printed(plan)
  })
}

test "a leg follows the earlier of two flights that are equally near" {
  flights = schedule_of([b1, "B4,OSL,AMS,02T15:00,02T16:45", "B4,OSL,AMS,02T17:00,02T18:45"])
  saved = saved_of(["1,1,work,{b1}", "1,1,work,{b4}"])
  plan = """
    Trip 1 (retimed) from AMS: 1 duty, 6:30 away, cost 1,200.00
      Duty 1: report 2027-03-02 10:30, release 2027-03-02 17:00, 6:30 on duty, 3:30 flying
        work  B1  AMS 2027-03-02 11:30  OSL 2027-03-02 13:15  1:45
        work  B4  OSL 2027-03-02 15:00  AMS 2027-03-02 16:45  1:45
      Pay 1,200.00 for 4:00, allowance 0.00, hotels 0.00, rides 0.00

    Trip 2 (new) from AMS: 1 duty, 8:30 away, cost 1,400.00
      Duty 1: report 2027-03-02 10:30, release 2027-03-02 19:00, 8:30 on duty, 1:45 flying
        ride  B1  AMS 2027-03-02 11:30  OSL 2027-03-02 13:15  1:45
        work  B4  OSL 2027-03-02 17:00  AMS 2027-03-02 18:45  1:45
      Pay 1,200.00 for 4:00, allowance 0.00, hotels 0.00, rides 200.00

    3 of 3 flights covered by 2 trips, with 0 hotel nights and 1 ride
    Total cost 2,600.00: pay 2,400.00, allowance 0.00, hotels 0.00, rides 200.00
    Trips: 1 kept, 0 dropped, 1 new
    """

  with_files(Files { flights, saved }, () => {
    expect plan_with("--keep plan.csv") == printed(plan)
  })
}

test "a trip is dropped for a limit that it breaks at its new times" {
  flights = schedule_of(["B1,AMS,OSL,02T11:30,02T13:31", b2])
  with_files(Files { flights, saved: saved_of(oslo_trip) }, () => {
    expect plan_with("--keep plan.csv").stdout
      .contains("Trip 1: it breaks connection.min_minutes\n")
  })
}
