// Planning afresh, and the input that's refused.
import server/scenarios { CommandResult, run_command, write_file }
import ../main { Files, damage, example, plain_rules, plan_with, printed, refused, schedule_of }
import ../main { with_files, with_settings }

with scenarios

test "the example is planned" {
  with_files(example, () => {
    result = plan_with("")
    expect result.exit_code == 0 and result.stderr == ""
    expect result.stdout.ends_with(
      "9 of 10 flights covered by 3 trips, with 1 hotel night and 1 ride\n"
        + "Total cost 7,034.38: pay 5,825.00, allowance 559.38, hotels 450.00, rides 200.00\n"
    )
  })
}

test "the order of the rows doesn't change the plan" {
  with_files(example, () => {
    before = plan_with("")
    write_file("flights.csv", schedule_of(example.flights.lines()[1..].reversed()))
    expect plan_with("") == before
  })
}

test "an empty schedule has an empty plan, and airports that aren't in it are pointed out" {
  with_files(Files { ..example, flights: schedule_of([]) }, () => {
    expect plan_with("") == CommandResult {
      stdout: "0 of 0 flights covered by 0 trips, with 0 hotel nights and 0 rides\n"
        + "Total cost 0.00: pay 0.00, allowance 0.00, hotels 0.00, rides 0.00\n",
      stderr: ["AMS", "CPH", "LHR", "LIS", "MAD", "OSL"]
        .map(airport => {
          "crew-trips: warning: the rules name {airport}, but no flight goes to or from it\n"
        })
        .join(""),
    }
  })
}

const salaried_rules =
  with_settings(plain_rules, [`bases: ["ORD"]`, `pay: {"per_hour": 0}`, "expenses.ride: 0"])

test "an out-and-back gets one crew, though two would cost no more" {
  flights = schedule_of([
    "E1,ORD,MSP,2027-03-01T08:00-06:00,2027-03-01T09:30-06:00",
    "E2,MSP,ORD,2027-03-01T10:30-06:00,2027-03-01T12:00-06:00",
  ])

  plan = """
    Trip 1 from ORD: 1 duty, 5:15 away, cost 0.00
      Duty 1: report 2027-03-01 07:00, release 2027-03-01 12:15, 5:15 on duty, 3:00 flying
        work  E1  ORD 2027-03-01 08:00  MSP 2027-03-01 09:30  1:30
        work  E2  MSP 2027-03-01 10:30  ORD 2027-03-01 12:00  1:30
      Pay 0.00 for 3:00, allowance 0.00, hotels 0.00, rides 0.00

    2 of 2 flights covered by 1 trip, with 0 hotel nights and 0 rides
    Total cost 0.00: pay 0.00, allowance 0.00, hotels 0.00, rides 0.00
    """

  with_files(Files { flights, rules: salaried_rules }, () => {
    expect plan_with("") == printed(plan)
  })
}

test "crews sleep at home, though rooms are free" {
  flights = schedule_of([
    "G1,ORD,MSP,2027-03-01T08:00-06:00,2027-03-01T09:30-06:00",
    "G2,MSP,ORD,2027-03-01T10:30-06:00,2027-03-01T12:00-06:00",
    "G3,ORD,MSP,2027-03-02T08:00-06:00,2027-03-02T09:30-06:00",
    "G4,MSP,ORD,2027-03-02T10:30-06:00,2027-03-02T12:00-06:00",
  ])

  plan = """
    Trip 1 from ORD: 1 duty, 5:15 away, cost 0.00
      Duty 1: report 2027-03-01 07:00, release 2027-03-01 12:15, 5:15 on duty, 3:00 flying
        work  G1  ORD 2027-03-01 08:00  MSP 2027-03-01 09:30  1:30
        work  G2  MSP 2027-03-01 10:30  ORD 2027-03-01 12:00  1:30
      Pay 0.00 for 3:00, allowance 0.00, hotels 0.00, rides 0.00

    Trip 2 from ORD: 1 duty, 5:15 away, cost 0.00
      Duty 1: report 2027-03-02 07:00, release 2027-03-02 12:15, 5:15 on duty, 3:00 flying
        work  G3  ORD 2027-03-02 08:00  MSP 2027-03-02 09:30  1:30
        work  G4  MSP 2027-03-02 10:30  ORD 2027-03-02 12:00  1:30
      Pay 0.00 for 3:00, allowance 0.00, hotels 0.00, rides 0.00

    4 of 4 flights covered by 2 trips, with 0 hotel nights and 0 rides
    Total cost 0.00: pay 0.00, allowance 0.00, hotels 0.00, rides 0.00
    """

  rules = with_settings(salaried_rules, ["expenses.hotel_night: 0"])
  with_files(Files { flights, rules }, () => { expect plan_with("") == printed(plan) })
}

test "bad input is refused with its file and place" {
  with_files(example, () => {
    expect run_command("none.csv rules.json") == refused("none.csv: no such file or folder")
    expect run_command("flights.csv").exit_code == 2

    write_file("rules.json", with_settings(example.rules, ["duty.max_minutes: -1"]))
    expect plan_with("") == refused(`rules.json: "duty.max_minutes": must be 1 to 100000`)

    write_file("flights.csv", schedule_of(["XA101,AMS,LHR,07:00,2027-03-01T05:20Z"]))
    expect plan_with("")
      == refused("flights.csv: line 2: the flight has to arrive after it departs")
  })
}

test "damaged input is planned or refused, and never crashes the program" (
  damages_rules: Bool,
  position: u16,
  new_byte: u8?,
) {
  with_files(example, () => {
    damage(if damages_rules { "rules.json" } else { "flights.csv" }, position, new_byte)
    result = plan_with("")
    expect result.exit_code == if result.stdout.is_empty() { 2 } else { 0 }
  })
}
