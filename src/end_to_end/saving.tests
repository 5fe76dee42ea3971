// What --save writes, and when it leaves the file alone.
import server/scenarios { read_file }
import ../main { Files, example, plan_with, printed, refused, saved_of, schedule_of, with_files }
import ./march { a1, a2, b1, b2, c1, c2, madrid_trip }

with scenarios

test "the printed trips are saved" {
  plan = """
    Trip 1 from AMS: 2 duties, 30:00 away, cost 3,450.00
      Duty 1: report 2027-03-01 10:00, release 2027-03-01 13:45, 3:45 on duty, 2:30 flying
        work  A1  AMS 2027-03-01 11:00  MAD 2027-03-01 13:30  2:30
      Layover in MAD: 17:15 rest, 1 hotel night
      Duty 2: report 2027-03-02 07:00, release 2027-03-02 16:00, 9:00 on duty, 6:00 flying
        work  A2  MAD 2027-03-02 08:00  AMS 2027-03-02 10:30  2:30
        work  B1  AMS 2027-03-02 11:30  OSL 2027-03-02 13:15  1:45
        work  B2  OSL 2027-03-02 14:00  AMS 2027-03-02 15:45  1:45
      Pay 3,000.00 for 10:00, allowance 0.00, hotels 450.00, rides 0.00

    Trip 2 from AMS: 1 duty, 4:35 away, cost 1,200.00
      Duty 1: report 2027-03-03 08:00, release 2027-03-03 12:35, 4:35 on duty, 2:40 flying
        work  C1  AMS 2027-03-03 09:00  CPH 2027-03-03 10:20  1:20
        work  C2  CPH 2027-03-03 11:00  AMS 2027-03-03 12:20  1:20
      Pay 1,200.00 for 4:00, allowance 0.00, hotels 0.00, rides 0.00

    6 of 6 flights covered by 2 trips, with 1 hotel night and 0 rides
    Total cost 4,650.00: pay 4,200.00, allowance 0.00, hotels 450.00, rides 0.00
    """

  with_files(Files { flights: schedule_of([a1, a2, b1, b2, c1, c2]) }, () => {
    expect plan_with("--save plan.csv") == printed(plan)
    expect read_file("plan.csv") == saved_of(madrid_trip(1) + ["2,1,work,{c1}", "2,1,work,{c2}"])
  })
}

test "an input is never saved over" {
  (folder, input) = (each("", "./"), each("flights.csv", "rules.json"))
  with_files(example, () => {
    expect plan_with("--save {folder}{input}") == refused("--save would overwrite {input}")
    expect read_file("flights.csv") == example.flights and read_file("rules.json") == example.rules
  })
}

test "bad input leaves the saved file alone" {
  with_files(Files { ..example, rules: "", saved: "old" }, () => {
    expect plan_with("--save plan.csv").exit_code == 2 and read_file("plan.csv") == "old"
  })
}

test "a failed write exits with 3, and leaves the saved file alone" {
  with_files(Files { ..example, saved: "old" }, () => {
    result = plan_with("--save missing/plan.csv")
    expect result.exit_code == 3 and result.stdout == ""

    scenarios.set_disk_fault(:full)
    expect plan_with("--save plan.csv").exit_code == 3 and read_file("plan.csv") == "old"
  })
}

test "a save is all or nothing, whatever fails" {
  with_files(Files { flights: schedule_of([a1, a2]), saved: "old" }, () => {
    scenarios.check_all_or_nothing("flights.csv rules.json --save plan.csv")
  })
}
