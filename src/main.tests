// Sets up the tests in end_to_end/, which run the real main on a simulated machine.
import json
import server/scenarios { CommandResult, read_file, read_file_bytes, run_command, write_file }

// What flights.csv, rules.json and plan.csv hold when a test begins.
pub data Files { flights: Text, rules: Text = plain_rules, saved: Text? = none }

pub fn with_files(given: Files, scene: fn()) {
  var files: List<(Str, [u8])> = [
    ("flights.csv", given.flights.bytes),
    ("rules.json", given.rules.bytes),
  ]
  if given.saved is some(saved) { files.push(("plan.csv", saved.bytes)) }
  scenarios.run(main, autostart: false, files: files, scene)
}

pub fn plan_with(options: Str) -> CommandResult { run_command("flights.csv rules.json {options}") }

// Replaces one byte of a file, or with no new byte, cuts the file short there.
pub fn damage(path: Str, position: u16, new_byte: u8?) {
  var contents = read_file_bytes(path) else panic("only a file that's there can be damaged")
  index = Int(position) % contents.size
  if new_byte is some(byte) { contents[index] = byte } else { contents.truncate(index) }
  write_file(path, contents)
}

const example_flights: Str = embed "../examples/flights.csv"
const example_rules: Str = embed "../examples/rules.json"
pub const example = Files { flights: example_flights, rules: example_rules }

pub const plain_rules = `
  {
    "bases": ["AMS"],
    "connection": {"min_minutes": 30, "max_minutes": 240},
    "duty": {"report_minutes": 60, "release_minutes": 15, "max_minutes": 780},
    "rest": {"min_minutes": 600},
    "trip": {"max_minutes": 5760, "max_duties": 4},
    "pay": {"per_hour": 300, "ride_percent": 50, "min_minutes_per_duty": 240},
    "expenses": {"hotel_night": 450, "ride": 200}
  }
  `

// Each change names a setting and gives its value in JSON, as in "rest.min_minutes: 720".
pub fn with_settings(rules_json: Str, changes: [Str]) -> Text {
  var settings = json.Tree.read_json(rules_json) else panic("the rules are JSON")
  for change in changes {
    (name, some(written)) = change.cut(':') else panic("a change has a name and a value")
    value = json.Tree.read_json(written) else panic("a setting's value is JSON")
    if not settings.put_at(name.split('.').list(), value) { panic("{name} isn't in a section") }
  }

  settings.json()
}

pub fn schedule_of(rows: [Str]) -> Text { csv_of("flight,from,to,departs,arrives", rows) }

pub fn saved_of(rows: [Str]) -> Text {
  csv_of("trip,duty,role,flight,from,to,departs,arrives", rows)
}

// A row's times may be short, as `in_full` reads them.
fn csv_of(header: Str, rows: [Str]) -> Text {
  lines = rows.map(row => row.split(',').map(cell => in_full(cell)).join(","))
  "{header}\n{lines.map(line => "{line}\n").join("")}"
}

// A short time is in March 2027, at +01:00. 08:00 is on the 1st, and 02T08:00 on the 2nd.
pub fn in_full(cell: Str) -> Text {
  if not cell.has(':') { return cell }
  match cell.size {
    5 => "2027-03-01T{cell}+01:00"
    8 => "2027-03-{cell}+01:00"
    else => cell
  }
}

pub fn printed(plan: Str) -> CommandResult { CommandResult { stdout: "{plan}\n" } }

pub fn refused(message: Str) -> CommandResult {
  CommandResult { exit_code: 2, stderr: "crew-trips: {message}\n" }
}

// The tests below have yet to move to end_to_end/.

fn with_example(scene: fn()) {
  files = [("flights.csv", example_flights), ("rules.json", example_rules)]
  scenarios.run(main, autostart: false, files: files.map(x => (x.0, x.1.bytes)), scene)
}

fn plan_example() -> CommandResult { run_command("flights.csv rules.json") }

const march_flights = """
  D1,AMS,CPH,2027-03-01T07:00+01:00,2027-03-01T08:20+01:00
  D2,CPH,AMS,2027-03-01T09:00+01:00,2027-03-01T10:20+01:00
  A1,AMS,MAD,2027-03-01T11:00+01:00,2027-03-01T13:30+01:00
  A2,MAD,AMS,2027-03-02T08:00+01:00,2027-03-02T10:30+01:00
  B1,AMS,OSL,2027-03-02T11:30+01:00,2027-03-02T13:15+01:00
  B2,OSL,AMS,2027-03-02T14:00+01:00,2027-03-02T15:45+01:00
  B4,OSL,AMS,2027-03-02T16:00+01:00,2027-03-02T17:45+01:00
  C1,AMS,CPH,2027-03-03T09:00+01:00,2027-03-03T10:20+01:00
  C2,CPH,AMS,2027-03-03T11:00+01:00,2027-03-03T12:20+01:00
  C4,CPH,AMS,2027-03-03T13:00+01:00,2027-03-03T14:20+01:00
  """

fn march_row(number: Str) -> Text {
  row = march_flights.lines().first_where(line => line.starts_with(number))
    else panic("that isn't one of March's flights")
  "{row}\n"
}

// Schedules some of those flights, given as in "A1 A2".
fn write_march(numbers: Str) {
  rows = numbers.words().map(number => march_row(number)).join("")
  write_file("flights.csv", "flight,from,to,departs,arrives\n{rows}")
}

fn with_march(numbers: Str, settings: Str, scene: fn()) {
  with_example(() => {
    write_march(numbers)
    write_file("rules.json", settings)
    scene()
  })
}

// A saved plan, from legs that are given as in "1,1,work,A1 1,2,work,A2".
fn plan_csv(legs: Str) -> Text {
  rows = legs.words().map(leg => "{leg[..leg.size - 2]}{march_row(leg[leg.size - 2..])}").join("")
  "trip,duty,role,flight,from,to,departs,arrives\n{rows}"
}

// A crew reports for B1 at 10:30, and B4's crew has to ride it.
test "past flights might as well not be in the schedule" with scenarios {
  (from, left, covered) = each(
    ("2027-03-02T11:30+01:00", "B1 B2 B4", "3 of 3"),
    ("2027-03-02T10:30Z", "B1 B2 B4", "3 of 3"),
    ("2027-03-02T10:31Z", "B2 B4", "0 of 2"),
    ("9998-12-31T00:00Z", "", "0 of 0"),
  )

  with_march("A1 A2 B1 B2 B4", plain_rules, () => {
    result = plan_with("--from {from}")
    expect result.stdout.contains("{covered} flights covered")
    write_march(left)
    expect result.stdout == plan_example().stdout
  })
}

test "the period's start needs an offset" with scenarios {
  with_example(() => {
    expect plan_with("--from 2027-03-02T11:30")
      == refused("--from must be a time with its offset from UTC, as in 2027-03-01T06:30+01:00")
  })
}

const begun_trips = "9,1,work,D1 9,1,work,D2 2,1,work,A1 2,2,work,A2 2,2,work,B1 2,2,work,B2"

test "a trip under way is kept whole, and a past one is left out" with scenarios {
  plan = """
    Trip 2 (kept) from AMS: 2 duties, 30:00 away, cost 3,450.00
      Duty 1: report 2027-03-01 10:00, release 2027-03-01 13:45, 3:45 on duty, 2:30 flying
        work  A1  AMS 2027-03-01 11:00  MAD 2027-03-01 13:30  2:30
      Layover in MAD: 17:15 rest, 1 hotel night
      Duty 2: report 2027-03-02 07:00, release 2027-03-02 16:00, 9:00 on duty, 6:00 flying
        work  A2  MAD 2027-03-02 08:00  AMS 2027-03-02 10:30  2:30
        work  B1  AMS 2027-03-02 11:30  OSL 2027-03-02 13:15  1:45
        work  B2  OSL 2027-03-02 14:00  AMS 2027-03-02 15:45  1:45
      Pay 3,000.00 for 10:00, allowance 0.00, hotels 450.00, rides 0.00

    Trip 10 (new) from AMS: 1 duty, 7:30 away, cost 1,400.00
      Duty 1: report 2027-03-02 10:30, release 2027-03-02 18:00, 7:30 on duty, 1:45 flying
        ride  B1  AMS 2027-03-02 11:30  OSL 2027-03-02 13:15  1:45
        work  B4  OSL 2027-03-02 16:00  AMS 2027-03-02 17:45  1:45
      Pay 1,200.00 for 4:00, allowance 0.00, hotels 0.00, rides 200.00

    4 of 4 flights covered by 2 trips, with 1 hotel night and 1 ride
    Total cost 4,850.00: pay 4,200.00, allowance 0.00, hotels 450.00, rides 200.00
    Trips: 1 kept, 0 dropped, 1 new
    """

  with_march("D2 A2 B1 B2 B4", plain_rules, () => {
    write_file("plan.csv", plan_csv(begun_trips))
    stderr = flown_warning(2, "A1 from AMS at 2027-03-01 11:00")
    expect plan_with("--keep plan.csv --from 2027-03-02T08:00+01:00")
      == CommandResult { ..printed(plan), stderr }
  })
}

test "a trip's past counts toward its limits" with scenarios {
  plan = """
    Trip 10 (new) from AMS: 1 duty, 5:30 away, cost 1,200.00
      Duty 1: report 2027-03-02 10:30, release 2027-03-02 16:00, 5:30 on duty, 3:30 flying
        work  B1  AMS 2027-03-02 11:30  OSL 2027-03-02 13:15  1:45
        work  B2  OSL 2027-03-02 14:00  AMS 2027-03-02 15:45  1:45
      Pay 1,200.00 for 4:00, allowance 0.00, hotels 0.00, rides 0.00

    Dropped trips
      Trip 2: it breaks trip.max_flying_minutes; its crew is at MAD

    Uncovered flights
      A2  MAD 2027-03-02 08:00  AMS 2027-03-02 10:30  2:30  no crew can get there and fly it within the limits

    2 of 3 flights covered by 1 trip, with 0 hotel nights and 0 rides
    Total cost 1,200.00: pay 1,200.00, allowance 0.00, hotels 0.00, rides 0.00
    Trips: 0 kept, 1 dropped, 1 new
    """

  settings = plain_rules.replace(`"max_duties"`, `"max_flying_minutes": 509, "max_duties"`)
  with_march("A2 B1 B2", settings, () => {
    write_file("plan.csv", plan_csv(begun_trips))
    expect plan_with("--keep plan.csv --from 2027-03-02T00:00+01:00") == printed(plan)
  })
}

fn with_published(rows: Str, published: Str, scene: fn()) {
  with_example(() => {
    write_file("flights.csv", "flight,from,to,departs,arrives\n{rows}\n")
    write_file("rules.json", plain_rules)
    write_file("plan.csv", published)
    scene()
  })
}

fn expect_replan(rows: Str, published: Str, plan: Str, options: Str = "") {
  with_published(rows, published, () => {
    expect plan_with("--keep plan.csv {options}") == printed(plan)
  })
}

test "a retimed trip is marked and saved at its new times, and another offset isn't a retiming"
    with scenarios {
  rows = """
    A1,AMS,MAD,2027-03-01T11:00+01:00,2027-03-01T13:30+01:00
    A2,MAD,AMS,2027-03-02T08:05+01:00,2027-03-02T10:35+01:00
    B1,AMS,OSL,2027-03-02T11:30+01:00,2027-03-02T13:15+01:00
    B2,OSL,AMS,2027-03-02T14:00+01:00,2027-03-02T15:45+01:00
    """

  published = """
    trip,duty,role,flight,from,to,departs,arrives
    7,1,work,A1,AMS,MAD,2027-03-01T10:00Z,2027-03-01T12:30Z
    7,2,work,A2,MAD,AMS,2027-03-02T07:00Z,2027-03-02T09:30Z
    4,1,work,B1,AMS,OSL,2027-03-02T10:30Z,2027-03-02T12:15Z
    4,1,work,B2,OSL,AMS,2027-03-02T13:00Z,2027-03-02T14:45Z
    """

  plan = """
    Trip 7 (retimed) from AMS: 2 duties, 24:50 away, cost 2,850.00
      Duty 1: report 2027-03-01 10:00, release 2027-03-01 13:45, 3:45 on duty, 2:30 flying
        work  A1  AMS 2027-03-01 11:00  MAD 2027-03-01 13:30  2:30
      Layover in MAD: 17:20 rest, 1 hotel night
      Duty 2: report 2027-03-02 07:05, release 2027-03-02 10:50, 3:45 on duty, 2:30 flying
        work  A2  MAD 2027-03-02 08:05  AMS 2027-03-02 10:35  2:30
      Pay 2,400.00 for 8:00, allowance 0.00, hotels 450.00, rides 0.00

    Trip 4 (kept) from AMS: 1 duty, 5:30 away, cost 1,200.00
      Duty 1: report 2027-03-02 10:30, release 2027-03-02 16:00, 5:30 on duty, 3:30 flying
        work  B1  AMS 2027-03-02 11:30  OSL 2027-03-02 13:15  1:45
        work  B2  OSL 2027-03-02 14:00  AMS 2027-03-02 15:45  1:45
      Pay 1,200.00 for 4:00, allowance 0.00, hotels 0.00, rides 0.00

    4 of 4 flights covered by 2 trips, with 1 hotel night and 0 rides
    Total cost 4,050.00: pay 3,600.00, allowance 0.00, hotels 450.00, rides 0.00
    Trips: 2 kept, 0 dropped, 0 new
    """

  with_published(rows, published, () => {
    expect plan_with("--keep plan.csv --save plan.csv") == printed(plan)
    expect plan_with("--keep plan.csv") == printed(plan.replace("(retimed)", "(kept)"))
  })
}

test "trips follow their flights two hours either way, and are ordered by the new times"
    with scenarios {
  rows = """
    C1,AMS,CPH,2027-03-02T11:00+01:00,2027-03-02T12:20+01:00
    B1,AMS,OSL,2027-03-02T11:30+01:00,2027-03-02T13:15+01:00
    C2,CPH,AMS,2027-03-02T13:00+01:00,2027-03-02T14:20+01:00
    B2,OSL,AMS,2027-03-02T16:00+01:00,2027-03-02T17:45+01:00
    """

  published = """
    trip,duty,role,flight,from,to,departs,arrives
    1,1,work,B1,AMS,OSL,2027-03-02T11:30+01:00,2027-03-02T13:15+01:00
    1,1,work,B2,OSL,AMS,2027-03-02T14:00+01:00,2027-03-02T15:45+01:00
    2,1,work,C1,AMS,CPH,2027-03-02T13:00+01:00,2027-03-02T14:20+01:00
    2,1,work,C2,CPH,AMS,2027-03-02T15:00+01:00,2027-03-02T16:20+01:00
    """

  plan = """
    Trip 2 (retimed) from AMS: 1 duty, 4:35 away, cost 1,200.00
      Duty 1: report 2027-03-02 10:00, release 2027-03-02 14:35, 4:35 on duty, 2:40 flying
        work  C1  AMS 2027-03-02 11:00  CPH 2027-03-02 12:20  1:20
        work  C2  CPH 2027-03-02 13:00  AMS 2027-03-02 14:20  1:20
      Pay 1,200.00 for 4:00, allowance 0.00, hotels 0.00, rides 0.00

    Trip 1 (retimed) from AMS: 1 duty, 7:30 away, cost 1,200.00
      Duty 1: report 2027-03-02 10:30, release 2027-03-02 18:00, 7:30 on duty, 3:30 flying
        work  B1  AMS 2027-03-02 11:30  OSL 2027-03-02 13:15  1:45
        work  B2  OSL 2027-03-02 16:00  AMS 2027-03-02 17:45  1:45
      Pay 1,200.00 for 4:00, allowance 0.00, hotels 0.00, rides 0.00

    4 of 4 flights covered by 2 trips, with 0 hotel nights and 0 rides
    Total cost 2,400.00: pay 2,400.00, allowance 0.00, hotels 0.00, rides 0.00
    Trips: 2 kept, 0 dropped, 0 new
    """

  expect_replan(rows, published, plan)
}

const oslo_trip = "1,1,work,B1 1,1,work,B2"
const oslo_rider = "2,1,ride,B1 2,1,work,B4"

test "a trip is dropped if its flight moves by over two hours" with scenarios {
  rows = """
    B1,AMS,OSL,2027-03-02T11:30+01:00,2027-03-02T13:15+01:00
    B2,OSL,AMS,2027-03-02T16:01+01:00,2027-03-02T17:46+01:00
    """

  plan = """
    Trip 2 (new) from AMS: 1 duty, 7:31 away, cost 1,200.00
      Duty 1: report 2027-03-02 10:30, release 2027-03-02 18:01, 7:31 on duty, 3:30 flying
        work  B1  AMS 2027-03-02 11:30  OSL 2027-03-02 13:15  1:45
        work  B2  OSL 2027-03-02 16:01  AMS 2027-03-02 17:46  1:45
      Pay 1,200.00 for 4:00, allowance 0.00, hotels 0.00, rides 0.00

    Dropped trips
      Trip 1: B2 isn't scheduled as saved

    2 of 2 flights covered by 1 trip, with 0 hotel nights and 0 rides
    Total cost 1,200.00: pay 1,200.00, allowance 0.00, hotels 0.00, rides 0.00
    Trips: 0 kept, 1 dropped, 1 new
    """

  expect_replan(rows, plan_csv(oslo_trip), plan)
}

test "a new arrival retimes the crew that works a flight, and one that rides it" with scenarios {
  rows = """
    B1,AMS,OSL,2027-03-02T11:30+01:00,2027-03-02T13:25+01:00
    B2,OSL,AMS,2027-03-02T14:00+01:00,2027-03-02T15:45+01:00
    B4,OSL,AMS,2027-03-02T16:00+01:00,2027-03-02T17:45+01:00
    """

  plan = """
    Trip 1 (retimed) from AMS: 1 duty, 5:30 away, cost 1,200.00
      Duty 1: report 2027-03-02 10:30, release 2027-03-02 16:00, 5:30 on duty, 3:40 flying
        work  B1  AMS 2027-03-02 11:30  OSL 2027-03-02 13:25  1:55
        work  B2  OSL 2027-03-02 14:00  AMS 2027-03-02 15:45  1:45
      Pay 1,200.00 for 4:00, allowance 0.00, hotels 0.00, rides 0.00

    Trip 2 (retimed) from AMS: 1 duty, 7:30 away, cost 1,400.00
      Duty 1: report 2027-03-02 10:30, release 2027-03-02 18:00, 7:30 on duty, 1:45 flying
        ride  B1  AMS 2027-03-02 11:30  OSL 2027-03-02 13:25  1:55
        work  B4  OSL 2027-03-02 16:00  AMS 2027-03-02 17:45  1:45
      Pay 1,200.00 for 4:00, allowance 0.00, hotels 0.00, rides 200.00

    3 of 3 flights covered by 2 trips, with 0 hotel nights and 1 ride
    Total cost 2,600.00: pay 2,400.00, allowance 0.00, hotels 0.00, rides 200.00
    Trips: 2 kept, 0 dropped, 0 new
    """

  expect_replan(rows, plan_csv("{oslo_trip} {oslo_rider}"), plan)
}

test "a retimed crew can get more work" with scenarios {
  rows = """
    B1,AMS,OSL,2027-03-02T11:30+01:00,2027-03-02T13:15+01:00
    B4,OSL,AMS,2027-03-02T16:15+01:00,2027-03-02T18:40+01:00
    """

  plan = """
    Trip 2 (retimed, more work) from AMS: 1 duty, 8:25 away, cost 1,250.00
      Duty 1: report 2027-03-02 10:30, release 2027-03-02 18:55, 8:25 on duty, 4:10 flying
        work  B1  AMS 2027-03-02 11:30  OSL 2027-03-02 13:15  1:45
        work  B4  OSL 2027-03-02 16:15  AMS 2027-03-02 18:40  2:25
      Pay 1,250.00 for 4:10, allowance 0.00, hotels 0.00, rides 0.00

    Dropped trips
      Trip 1: B2 isn't scheduled as saved

    2 of 2 flights covered by 1 trip, with 0 hotel nights and 0 rides
    Total cost 1,250.00: pay 1,250.00, allowance 0.00, hotels 0.00, rides 0.00
    Trips: 1 kept, 1 dropped, 0 new
    """

  expect_replan(rows, plan_csv("{oslo_trip} {oslo_rider}"), plan)
}

test "a leg follows the earlier of two flights that are equally near" with scenarios {
  rows = """
    B1,AMS,OSL,2027-03-02T11:30+01:00,2027-03-02T13:15+01:00
    B4,OSL,AMS,2027-03-02T15:00+01:00,2027-03-02T16:45+01:00
    B4,OSL,AMS,2027-03-02T17:00+01:00,2027-03-02T18:45+01:00
    """

  plan = """
    Trip 1 (retimed) from AMS: 1 duty, 6:30 away, cost 1,200.00
      Duty 1: report 2027-03-02 10:30, release 2027-03-02 17:00, 6:30 on duty, 3:30 flying
        work  B1  AMS 2027-03-02 11:30  OSL 2027-03-02 13:15  1:45
        work  B4  OSL 2027-03-02 15:00  AMS 2027-03-02 16:45  1:45
      Pay 1,200.00 for 4:00, allowance 0.00, hotels 0.00, rides 0.00

    Trip 2 (new) from AMS: 1 duty, 8:30 away, cost 1,400.00
      Duty 1: report 2027-03-02 10:30, release 2027-03-02 19:00, 8:30 on duty, 1:45 flying
        ride  B1  AMS 2027-03-02 11:30  OSL 2027-03-02 13:15  1:45
        work  B4  OSL 2027-03-02 17:00  AMS 2027-03-02 18:45  1:45
      Pay 1,200.00 for 4:00, allowance 0.00, hotels 0.00, rides 200.00

    3 of 3 flights covered by 2 trips, with 0 hotel nights and 1 ride
    Total cost 2,600.00: pay 2,400.00, allowance 0.00, hotels 0.00, rides 200.00
    Trips: 1 kept, 0 dropped, 1 new
    """

  expect_replan(rows, plan_csv("1,1,work,B1 1,1,work,B4"), plan)
}

test "a crew under way follows its late flight home" with scenarios {
  rows = """
    A2,MAD,AMS,2027-03-02T08:40+01:00,2027-03-02T11:20+01:00
    """

  plan = """
    Trip 2 (retimed) from AMS: 2 duties, 25:35 away, cost 2,850.00
      Duty 1: report 2027-03-01 10:00, release 2027-03-01 13:45, 3:45 on duty, 2:30 flying
        work  A1  AMS 2027-03-01 11:00  MAD 2027-03-01 13:30  2:30
      Layover in MAD: 17:55 rest, 1 hotel night
      Duty 2: report 2027-03-02 07:40, release 2027-03-02 11:35, 3:55 on duty, 2:40 flying
        work  A2  MAD 2027-03-02 08:40  AMS 2027-03-02 11:20  2:40
      Pay 2,400.00 for 8:00, allowance 0.00, hotels 450.00, rides 0.00

    1 of 1 flight covered by 1 trip, with 1 hotel night and 0 rides
    Total cost 2,850.00: pay 2,400.00, allowance 0.00, hotels 450.00, rides 0.00
    Trips: 1 kept, 0 dropped, 0 new
    """

  expect_replan(rows, plan_csv("2,1,work,A1 2,2,work,A2"), plan, "--from 2027-03-02T00:00+01:00")
}

test "a trip is dropped for a limit that it breaks at its new times" with scenarios {
  rows = march_row("B1").replace("13:15", "13:31") + march_row("B2")
  with_published(rows, plan_csv(oslo_trip), () => {
    expect plan_with("--keep plan.csv").stdout
      .contains("Trip 1: it breaks connection.min_minutes\n")
  })
}

test "a crew whose flight is canceled doesn't follow one that a kept crew works" with scenarios {
  published = plan_csv("{oslo_trip} {oslo_rider}").replace("B4", "B2")
  with_published(march_row("B1") + march_row("B2"), published, () => {
    output = plan_with("--keep plan.csv --save plan.csv").stdout
    expect output.starts_with("Trip 1 (kept)")
    expect output.contains("Trip 2: B2 isn't scheduled as saved\n")
    expect read_file("plan.csv") == plan_csv(oslo_trip)
  })
}

// B1 was saved as leaving at 11:30.
test "a leg follows its flight across the start of the period, by up to two hours" with scenarios {
  (departs, from, heading, tally) = each(
    ("11:25", "11:30", "Trip 1 (retimed)", "1 kept, 0 dropped, 0 new"),
    ("11:35", "11:35", "Trip 1 (retimed)", "1 kept, 0 dropped, 0 new"),
    ("09:30", "11:35", "Trip 1 (retimed)", "1 kept, 0 dropped, 0 new"),
    ("09:29", "11:35", "Trip 1 (kept)", "1 kept, 0 dropped, 0 new"),
    (
      "09:29",
      "11:30",
      "Dropped trips\n  Trip 1: B1 isn't scheduled as saved\n",
      "0 kept, 1 dropped, 0 new",
    ),
  )

  rows = march_row("B1").replace("11:30", departs) + march_row("B2")
  with_published(rows, plan_csv(oslo_trip), () => {
    output = plan_with("--keep plan.csv --from 2027-03-02T{from}+01:00").stdout
    expect output.starts_with(heading) and output.ends_with("Trips: {tally}\n")
  })
}

const day_rules = `
  {"bases": ["AMS"],
   "connection": {"min_minutes": 30, "max_minutes": 240},
   "duty": {"report_minutes": 60, "release_minutes": 15, "max_minutes": 780, "max_flights": 2},
   "rest": {"min_minutes": 600},
   "trip": {"max_minutes": 5760, "max_duties": 4},
   "pay": {"per_hour": 300, "ride_percent": 50, "min_minutes_per_duty": 240},
   "expenses": {"hotel_night": 450, "ride": 200, "allowance_per_hour": 12}}
  `

// Puts each time of day in these rows on the first of March.
fn dated(rows: Str) -> Text {
  lines = rows.lines().map(row => {
    row.split(',').map(cell => if cell.has(':') { "2027-03-01T{cell}+01:00" } else { "{cell}" })
  })

  lines.map(cells => cells.join(",")).join("\n")
}

fn expect_day(rows: Str, published: Str, expected: CommandResult, from: Str? = none) {
  options = if from is some(time) { "--from {dated(time)}" } else { "" }
  with_published(dated(rows), plan_csv("") + dated(published), () => {
    write_file("rules.json", day_rules)
    expect plan_with("--keep plan.csv {options}") == expected
  })
}

test "an unchanged trip keeps its flight, though it rides with a crew that lost one"
    with scenarios {
  rows = """
    X,MAD,OSL,10:00,11:00
    S,OSL,AMS,11:20,12:20
    T,OSL,AMS,12:00,13:00
    S,OSL,AMS,13:00,14:00
    """

  published = """
    1,1,ride,A1,AMS,MAD,08:00,09:00
    1,1,work,X,MAD,OSL,10:00,11:00
    1,1,work,S,OSL,AMS,12:00,13:00
    2,1,work,A1,AMS,MAD,08:00,09:00
    2,1,ride,X,MAD,OSL,10:00,11:00
    2,1,work,T,OSL,AMS,12:00,13:00
    3,1,work,A3,AMS,OSL,08:00,09:00
    3,1,work,S,OSL,AMS,11:20,12:20
    4,1,work,A4,AMS,OSL,08:00,09:00
    4,1,work,T,OSL,AMS,13:00,14:00
    """

  plan = """
    Trip 1 (retimed) from AMS: 1 duty, 7:15 away, cost 1,487.00
      Duty 1: report 2027-03-01 07:00, release 2027-03-01 14:15, 7:15 on duty, 2:00 flying
        ride  A1  AMS 2027-03-01 08:00  MAD 2027-03-01 09:00  1:00
        work  X   MAD 2027-03-01 10:00  OSL 2027-03-01 11:00  1:00
        work  S   OSL 2027-03-01 13:00  AMS 2027-03-01 14:00  1:00
      Pay 1,200.00 for 4:00, allowance 87.00, hotels 0.00, rides 200.00

    Trip 2 (kept) from AMS: 1 duty, 6:15 away, cost 1,475.00
      Duty 1: report 2027-03-01 07:00, release 2027-03-01 13:15, 6:15 on duty, 2:00 flying
        work  A1  AMS 2027-03-01 08:00  MAD 2027-03-01 09:00  1:00
        ride  X   MAD 2027-03-01 10:00  OSL 2027-03-01 11:00  1:00
        work  T   OSL 2027-03-01 12:00  AMS 2027-03-01 13:00  1:00
      Pay 1,200.00 for 4:00, allowance 75.00, hotels 0.00, rides 200.00

    Trip 3 (kept) from AMS: 1 duty, 5:35 away, cost 1,267.00
      Duty 1: report 2027-03-01 07:00, release 2027-03-01 12:35, 5:35 on duty, 2:00 flying
        work  A3  AMS 2027-03-01 08:00  OSL 2027-03-01 09:00  1:00
        work  S   OSL 2027-03-01 11:20  AMS 2027-03-01 12:20  1:00
      Pay 1,200.00 for 4:00, allowance 67.00, hotels 0.00, rides 0.00

    Dropped trips
      Trip 4: T isn't scheduled as saved; its crew is at OSL

    4 of 4 flights covered by 3 trips, with 0 hotel nights and 2 rides
    Total cost 4,229.00: pay 3,600.00, allowance 229.00, hotels 0.00, rides 400.00
    Trips: 3 kept, 1 dropped, 0 new
    """

  expect_day(rows, published, printed(plan), from: "09:00")
}

test "the nearer crew gets a flight that's the second choice of two" with scenarios {
  rows = """
    A1,AMS,OSL,10:00,11:00
    A2,AMS,OSL,11:00,12:00
    A3,AMS,OSL,11:30,12:30
    S,OSL,AMS,13:20,14:20
    S,OSL,AMS,14:00,15:00
    """

  published = """
    1,1,work,A1,AMS,OSL,10:00,11:00
    1,1,work,S,OSL,AMS,12:00,13:00
    2,1,work,A2,AMS,OSL,11:00,12:00
    2,1,work,S,OSL,AMS,13:30,14:30
    3,1,work,A3,AMS,OSL,11:30,12:30
    3,1,work,S,OSL,AMS,13:20,14:20
    """

  plan = """
    Trip 4 (new) from AMS: 1 duty, 5:35 away, cost 1,467.00
      Duty 1: report 2027-03-01 09:00, release 2027-03-01 14:35, 5:35 on duty, 1:00 flying
        work  A1  AMS 2027-03-01 10:00  OSL 2027-03-01 11:00  1:00
        ride  S   OSL 2027-03-01 13:20  AMS 2027-03-01 14:20  1:00
      Pay 1,200.00 for 4:00, allowance 67.00, hotels 0.00, rides 200.00

    Trip 2 (retimed) from AMS: 1 duty, 5:15 away, cost 1,263.00
      Duty 1: report 2027-03-01 10:00, release 2027-03-01 15:15, 5:15 on duty, 2:00 flying
        work  A2  AMS 2027-03-01 11:00  OSL 2027-03-01 12:00  1:00
        work  S   OSL 2027-03-01 14:00  AMS 2027-03-01 15:00  1:00
      Pay 1,200.00 for 4:00, allowance 63.00, hotels 0.00, rides 0.00

    Trip 3 (kept) from AMS: 1 duty, 4:05 away, cost 1,249.00
      Duty 1: report 2027-03-01 10:30, release 2027-03-01 14:35, 4:05 on duty, 2:00 flying
        work  A3  AMS 2027-03-01 11:30  OSL 2027-03-01 12:30  1:00
        work  S   OSL 2027-03-01 13:20  AMS 2027-03-01 14:20  1:00
      Pay 1,200.00 for 4:00, allowance 49.00, hotels 0.00, rides 0.00

    Dropped trips
      Trip 1: S isn't scheduled as saved

    5 of 5 flights covered by 3 trips, with 0 hotel nights and 1 ride
    Total cost 3,979.00: pay 3,600.00, allowance 179.00, hotels 0.00, rides 200.00
    Trips: 2 kept, 1 dropped, 1 new
    """

  expect_day(rows, published, printed(plan))
}

test "a trip is dropped for its own fault if no kept crew works its flight" with scenarios {
  rows = """
    S,AMS,OSL,08:00,09:00
    A3,AMS,OSL,11:00,12:00
    B1,OSL,AMS,11:00,12:00
    T,OSL,AMS,12:00,13:00
    """

  published = """
    1,1,work,S,AMS,OSL,08:00,09:00
    1,1,work,B1,OSL,AMS,11:00,12:00
    2,1,work,S,AMS,OSL,09:00,10:00
    2,1,work,T,OSL,AMS,12:00,13:00
    3,1,work,A3,AMS,OSL,11:00,12:00
    3,1,work,T,OSL,AMS,13:00,14:00
    """

  plan = """
    Trip 1 (kept) from AMS: 1 duty, 5:15 away, cost 1,263.00
      Duty 1: report 2027-03-01 07:00, release 2027-03-01 12:15, 5:15 on duty, 2:00 flying
        work  S   AMS 2027-03-01 08:00  OSL 2027-03-01 09:00  1:00
        work  B1  OSL 2027-03-01 11:00  AMS 2027-03-01 12:00  1:00
      Pay 1,200.00 for 4:00, allowance 63.00, hotels 0.00, rides 0.00

    Trip 4 (new) from AMS: 1 duty, 6:15 away, cost 1,475.00
      Duty 1: report 2027-03-01 07:00, release 2027-03-01 13:15, 6:15 on duty, 1:00 flying
        ride  S  AMS 2027-03-01 08:00  OSL 2027-03-01 09:00  1:00
        work  T  OSL 2027-03-01 12:00  AMS 2027-03-01 13:00  1:00
      Pay 1,200.00 for 4:00, allowance 75.00, hotels 0.00, rides 200.00

    Dropped trips
      Trip 2: S isn't scheduled as saved
      Trip 3: it breaks connection.min_minutes

    Uncovered flights
      A3  AMS 2027-03-01 11:00  OSL 2027-03-01 12:00  1:00  its crew couldn't get back to base within the limits

    3 of 4 flights covered by 2 trips, with 0 hotel nights and 1 ride
    Total cost 2,738.00: pay 2,400.00, allowance 138.00, hotels 0.00, rides 200.00
    Trips: 1 kept, 2 dropped, 1 new
    """

  expect_day(rows, published, printed(plan))
}

const morning_trip = """
  1,1,work,A1,AMS,OSL,08:00,09:00
  1,1,work,A2,OSL,AMS,09:40,10:40
  """

test "a flight that's delayed into the period keeps its one crew" with scenarios {
  rows = """
    A1,AMS,OSL,08:10,09:10
    A2,OSL,AMS,09:40,10:40
    """

  plan = """
    Trip 1 (retimed) from AMS: 1 duty, 3:45 away, cost 1,245.00
      Duty 1: report 2027-03-01 07:10, release 2027-03-01 10:55, 3:45 on duty, 2:00 flying
        work  A1  AMS 2027-03-01 08:10  OSL 2027-03-01 09:10  1:00
        work  A2  OSL 2027-03-01 09:40  AMS 2027-03-01 10:40  1:00
      Pay 1,200.00 for 4:00, allowance 45.00, hotels 0.00, rides 0.00

    2 of 2 flights covered by 1 trip, with 0 hotel nights and 0 rides
    Total cost 1,245.00: pay 1,200.00, allowance 45.00, hotels 0.00, rides 0.00
    Trips: 1 kept, 0 dropped, 0 new
    """

  expect_day(rows, morning_trip, printed(plan), from: "08:05")
}

test "a past flight that lands late breaks its crew's connection" with scenarios {
  rows = """
    A1,AMS,OSL,08:00,09:20
    A2,OSL,AMS,09:40,10:40
    """

  plan = """
    Dropped trips
      Trip 1: it breaks connection.min_minutes; its crew is at OSL

    Uncovered flights
      A2  OSL 2027-03-01 09:40  AMS 2027-03-01 10:40  1:00  no crew can get there and fly it within the limits

    0 of 1 flight covered by 0 trips, with 0 hotel nights and 0 rides
    Total cost 0.00: pay 0.00, allowance 0.00, hotels 0.00, rides 0.00
    Trips: 0 kept, 1 dropped, 0 new
    """

  expect_day(rows, morning_trip, printed(plan), from: "08:30")
}

test "a trip that was saved as wholly past is under way if its last flight is delayed"
    with scenarios {
  rows = """
    A1,AMS,OSL,08:15,09:15
    A2,OSL,AMS,09:50,10:50
    """

  plan = """
    Trip 1 (retimed) from AMS: 1 duty, 3:50 away, cost 1,246.00
      Duty 1: report 2027-03-01 07:15, release 2027-03-01 11:05, 3:50 on duty, 2:00 flying
        work  A1  AMS 2027-03-01 08:15  OSL 2027-03-01 09:15  1:00
        work  A2  OSL 2027-03-01 09:50  AMS 2027-03-01 10:50  1:00
      Pay 1,200.00 for 4:00, allowance 46.00, hotels 0.00, rides 0.00

    1 of 1 flight covered by 1 trip, with 0 hotel nights and 0 rides
    Total cost 1,246.00: pay 1,200.00, allowance 46.00, hotels 0.00, rides 0.00
    Trips: 1 kept, 0 dropped, 0 new
    """

  expect_day(rows, morning_trip, printed(plan), from: "09:45")
}

test "a wholly past trip holds its flight against a crew under way" with scenarios {
  rows = """
    A3,AMS,OSL,07:30,08:30
    A1,AMS,OSL,08:00,09:00
    A2,OSL,AMS,09:30,10:30
    """

  published = """
    2,1,work,A3,AMS,OSL,07:30,08:30
    2,1,work,A2,OSL,AMS,10:30,11:30
    1,1,work,A1,AMS,OSL,08:00,09:00
    1,1,work,A2,OSL,AMS,09:40,10:40
    """

  plan = """
    Dropped trips
      Trip 2: A2 isn't scheduled as saved; its crew is at OSL

    0 of 0 flights covered by 0 trips, with 0 hotel nights and 0 rides
    Total cost 0.00: pay 0.00, allowance 0.00, hotels 0.00, rides 0.00
    Trips: 0 kept, 1 dropped, 0 new
    """

  expect_day(rows, published, printed(plan), from: "09:35")
}

fn flown_warning(trip: Int, flight: Str) -> Text {
  "crew-trips: warning: trip {trip} counts {flight} as flown, but it isn't scheduled as saved\n"
}

test "a crew whose flight out was canceled is kept, with a warning" with scenarios {
  rows = """
    Z1,AMS,MAD,07:00,08:00
    A2,OSL,AMS,09:40,10:40
    """

  plan = """
    Trip 1 (kept) from AMS: 1 duty, 3:55 away, cost 1,247.00
      Duty 1: report 2027-03-01 07:00, release 2027-03-01 10:55, 3:55 on duty, 2:00 flying
        work  A1  AMS 2027-03-01 08:00  OSL 2027-03-01 09:00  1:00
        work  A2  OSL 2027-03-01 09:40  AMS 2027-03-01 10:40  1:00
      Pay 1,200.00 for 4:00, allowance 47.00, hotels 0.00, rides 0.00

    1 of 1 flight covered by 1 trip, with 0 hotel nights and 0 rides
    Total cost 1,247.00: pay 1,200.00, allowance 47.00, hotels 0.00, rides 0.00
    Trips: 1 kept, 0 dropped, 0 new
    """

  stderr = flown_warning(1, "A1 from AMS at 2027-03-01 08:00")
  expect_day(rows, morning_trip, CommandResult { ..printed(plan), stderr }, from: "08:05")
}

// One crew works four hops, and another rides the first three. Any of those may be missing.
test "each kept trip's earliest missing leg is named, unless it's before the schedule begins"
    with scenarios {
  hops = ["F1,AMS,OSL,08:00,09:00", "F2,OSL,CPH,10:00,11:00", "F3,CPH,MAD,12:00,13:00"]
  names = [
    "F1 from AMS at 2027-03-01 08:00",
    "F2 from OSL at 2027-03-01 10:00",
    "F3 from CPH at 2027-03-01 12:00",
  ]
  homes = ["F4,MAD,AMS,14:00,15:00", "F5,MAD,AMS,14:30,15:30"]
  published = hops.map(hop => "1,1,work,{hop}\n2,1,ride,{hop}")
    + ["1,1,work,{homes[0]}", "2,1,work,{homes[1]}"]

  is_listed = hops.map(_ => each(true, false))
  (other, first_in_span) = each(("07:59", 0), ("08:00", 0), ("08:01", 1), ("12:01", 3))
  (home_count, from, kept): (Int, Str, List<Int>) =
    each((2, "13:00", [1, 2]), (1, "13:00", [1]), (2, "14:15", [2]))

  var rows: List<Text> = ["Z,AMS,LIS,{other},20:00"]
  var has_begun = false, missing = List<Str>()
  for i, hop in hops {
    has_begun = has_begun or is_listed[i] or i == first_in_span
    if is_listed[i] { rows.push(hop) } else if has_begun { missing.push(names[i]) }
  }

  for home in homes[..home_count] { rows.push(home) }
  expected = kept.flat_map(trip => missing.first_items(1).map(name => flown_warning(trip, name)))
  with_published(dated(rows.join("\n")), plan_csv("") + dated(published.join("\n")), () => {
    result = plan_with("--keep plan.csv --from {dated(from)}")
    expect result.stdout.contains("Trips: {kept.size} kept") and result.stderr == expected.join("")
  })
}
