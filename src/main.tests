// Sets up the tests in end_to_end/, which run the real main on a simulated machine.
import json
import server/scenarios { CommandResult, read_file, read_file_bytes, run_command, write_file }

// What flights.csv, rules.json and plan.csv hold when a test begins.
pub data Files { flights: Text, rules: Text = plain_rules, saved: Text? = none }

pub fn with_files(given: Files, scene: fn()) {
  var files: List<(Str, [u8])> = [
    ("flights.csv", given.flights.bytes),
    ("rules.json", given.rules.bytes),
  ]
  if given.saved is some(saved) { files.push(("plan.csv", saved.bytes)) }
  scenarios.run(main, autostart: false, files: files, scene)
}

pub fn plan_with(options: Str) -> CommandResult { run_command("flights.csv rules.json {options}") }

pub fn keep_from(time: Str) -> CommandResult { plan_with("--keep plan.csv --from {in_full(time)}") }

// Replaces one byte of a file, or with no new byte, cuts the file short there.
pub fn damage(path: Str, position: u16, new_byte: u8?) {
  var contents = read_file_bytes(path) else panic("only a file that's there can be damaged")
  index = Int(position) % contents.size
  if new_byte is some(byte) { contents[index] = byte } else { contents.truncate(index) }
  write_file(path, contents)
}

const example_flights: Str = embed "../examples/flights.csv"
const example_rules: Str = embed "../examples/rules.json"
pub const example = Files { flights: example_flights, rules: example_rules }

pub const plain_rules = `
  {
    "bases": ["AMS"],
    "connection": {"min_minutes": 30, "max_minutes": 240},
    "duty": {"report_minutes": 60, "release_minutes": 15, "max_minutes": 780},
    "rest": {"min_minutes": 600},
    "trip": {"max_minutes": 5760, "max_duties": 4},
    "pay": {"per_hour": 300, "ride_percent": 50, "min_minutes_per_duty": 240},
    "expenses": {"hotel_night": 450, "ride": 200}
  }
  `

// A crew that works out and back can take on no more, and each hour away has a price.
pub const two_flight_rules =
  with_settings(plain_rules, ["duty.max_flights: 2", "expenses.allowance_per_hour: 12"])

// Each change names a setting and gives its value in JSON, as in "rest.min_minutes: 720".
pub fn with_settings(rules_json: Str, changes: [Str]) -> Text {
  var settings = json.Tree.read_json(rules_json) else panic("the rules are JSON")
  for change in changes {
    (name, some(written)) = change.cut(':') else panic("a change has a name and a value")
    value = json.Tree.read_json(written) else panic("a setting's value is JSON")
    if not settings.put_at(name.split('.').list(), value) { panic("{name} isn't in a section") }
  }

  settings.json()
}

pub fn schedule_of(rows: [Str]) -> Text { csv_of("flight,from,to,departs,arrives", rows) }

pub fn saved_of(rows: [Str]) -> Text {
  csv_of("trip,duty,role,flight,from,to,departs,arrives", rows)
}

// A row's times may be short, as `in_full` reads them.
fn csv_of(header: Str, rows: [Str]) -> Text {
  lines = rows.map(row => row.split(',').map(cell => in_full(cell)).join(","))
  "{header}\n{lines.map(line => "{line}\n").join("")}"
}

// A short time is in March 2027, at +01:00. 08:00 is on the 1st, and 02T08:00 on the 2nd.
pub fn in_full(cell: Str) -> Text {
  if not cell.has(':') { return cell }
  match cell.size {
    5 => "2027-03-01T{cell}+01:00"
    8 => "2027-03-{cell}+01:00"
    else => cell
  }
}

pub fn printed(plan: Str) -> CommandResult { CommandResult { stdout: "{plan}\n" } }

pub fn refused(message: Str) -> CommandResult {
  CommandResult { exit_code: 2, stderr: "crew-trips: {message}\n" }
}

pub fn flown_warning(trip: Int, flight: Str) -> Text {
  "crew-trips: warning: trip {trip} counts {flight} as flown, but it isn't scheduled as saved\n"
}

// The tests below have yet to move to end_to_end/.

fn with_example(scene: fn()) {
  files = [("flights.csv", example_flights), ("rules.json", example_rules)]
  scenarios.run(main, autostart: false, files: files.map(x => (x.0, x.1.bytes)), scene)
}

fn plan_example() -> CommandResult { run_command("flights.csv rules.json") }

const march_flights = """
  D1,AMS,CPH,2027-03-01T07:00+01:00,2027-03-01T08:20+01:00
  D2,CPH,AMS,2027-03-01T09:00+01:00,2027-03-01T10:20+01:00
  A1,AMS,MAD,2027-03-01T11:00+01:00,2027-03-01T13:30+01:00
  A2,MAD,AMS,2027-03-02T08:00+01:00,2027-03-02T10:30+01:00
  B1,AMS,OSL,2027-03-02T11:30+01:00,2027-03-02T13:15+01:00
  B2,OSL,AMS,2027-03-02T14:00+01:00,2027-03-02T15:45+01:00
  B4,OSL,AMS,2027-03-02T16:00+01:00,2027-03-02T17:45+01:00
  C1,AMS,CPH,2027-03-03T09:00+01:00,2027-03-03T10:20+01:00
  C2,CPH,AMS,2027-03-03T11:00+01:00,2027-03-03T12:20+01:00
  C4,CPH,AMS,2027-03-03T13:00+01:00,2027-03-03T14:20+01:00
  """

fn march_row(number: Str) -> Text {
  row = march_flights.lines().first_where(line => line.starts_with(number))
    else panic("that isn't one of March's flights")
  "{row}\n"
}

// A saved plan, from legs that are given as in "1,1,work,A1 1,2,work,A2".
fn plan_csv(legs: Str) -> Text {
  rows = legs.words().map(leg => "{leg[..leg.size - 2]}{march_row(leg[leg.size - 2..])}").join("")
  "trip,duty,role,flight,from,to,departs,arrives\n{rows}"
}

fn with_published(rows: Str, published: Str, scene: fn()) {
  with_example(() => {
    write_file("flights.csv", "flight,from,to,departs,arrives\n{rows}\n")
    write_file("rules.json", plain_rules)
    write_file("plan.csv", published)
    scene()
  })
}

const oslo_trip = "1,1,work,B1 1,1,work,B2"
const oslo_rider = "2,1,ride,B1 2,1,work,B4"

test "a crew whose flight is canceled doesn't follow one that a kept crew works" with scenarios {
  published = plan_csv("{oslo_trip} {oslo_rider}").replace("B4", "B2")
  with_published(march_row("B1") + march_row("B2"), published, () => {
    output = plan_with("--keep plan.csv --save plan.csv").stdout
    expect output.starts_with("Trip 1 (kept)")
    expect output.contains("Trip 2: B2 isn't scheduled as saved\n")
    expect read_file("plan.csv") == plan_csv(oslo_trip)
  })
}

const day_rules = `
  {"bases": ["AMS"],
   "connection": {"min_minutes": 30, "max_minutes": 240},
   "duty": {"report_minutes": 60, "release_minutes": 15, "max_minutes": 780, "max_flights": 2},
   "rest": {"min_minutes": 600},
   "trip": {"max_minutes": 5760, "max_duties": 4},
   "pay": {"per_hour": 300, "ride_percent": 50, "min_minutes_per_duty": 240},
   "expenses": {"hotel_night": 450, "ride": 200, "allowance_per_hour": 12}}
  `

// Puts each time of day in these rows on the first of March.
fn dated(rows: Str) -> Text {
  lines = rows.lines().map(row => {
    row.split(',').map(cell => if cell.has(':') { "2027-03-01T{cell}+01:00" } else { "{cell}" })
  })

  lines.map(cells => cells.join(",")).join("\n")
}

fn expect_day(rows: Str, published: Str, expected: CommandResult, from: Str? = none) {
  options = if from is some(time) { "--from {dated(time)}" } else { "" }
  with_published(dated(rows), plan_csv("") + dated(published), () => {
    write_file("rules.json", day_rules)
    expect plan_with("--keep plan.csv {options}") == expected
  })
}

test "an unchanged trip keeps its flight, though it rides with a crew that lost one"
    with scenarios {
  rows = """
    X,MAD,OSL,10:00,11:00
    S,OSL,AMS,11:20,12:20
    T,OSL,AMS,12:00,13:00
    S,OSL,AMS,13:00,14:00
    """

  published = """
    1,1,ride,A1,AMS,MAD,08:00,09:00
    1,1,work,X,MAD,OSL,10:00,11:00
    1,1,work,S,OSL,AMS,12:00,13:00
    2,1,work,A1,AMS,MAD,08:00,09:00
    2,1,ride,X,MAD,OSL,10:00,11:00
    2,1,work,T,OSL,AMS,12:00,13:00
    3,1,work,A3,AMS,OSL,08:00,09:00
    3,1,work,S,OSL,AMS,11:20,12:20
    4,1,work,A4,AMS,OSL,08:00,09:00
    4,1,work,T,OSL,AMS,13:00,14:00
    """

  plan = """
    Trip 1 (retimed) from AMS: 1 duty, 7:15 away, cost 1,487.00
      Duty 1: report 2027-03-01 07:00, release 2027-03-01 14:15, 7:15 on duty, 2:00 flying
        ride  A1  AMS 2027-03-01 08:00  MAD 2027-03-01 09:00  1:00
        work  X   MAD 2027-03-01 10:00  OSL 2027-03-01 11:00  1:00
        work  S   OSL 2027-03-01 13:00  AMS 2027-03-01 14:00  1:00
      Pay 1,200.00 for 4:00, allowance 87.00, hotels 0.00, rides 200.00

    Trip 2 (kept) from AMS: 1 duty, 6:15 away, cost 1,475.00
      Duty 1: report 2027-03-01 07:00, release 2027-03-01 13:15, 6:15 on duty, 2:00 flying
        work  A1  AMS 2027-03-01 08:00  MAD 2027-03-01 09:00  1:00
        ride  X   MAD 2027-03-01 10:00  OSL 2027-03-01 11:00  1:00
        work  T   OSL 2027-03-01 12:00  AMS 2027-03-01 13:00  1:00
      Pay 1,200.00 for 4:00, allowance 75.00, hotels 0.00, rides 200.00

    Trip 3 (kept) from AMS: 1 duty, 5:35 away, cost 1,267.00
      Duty 1: report 2027-03-01 07:00, release 2027-03-01 12:35, 5:35 on duty, 2:00 flying
        work  A3  AMS 2027-03-01 08:00  OSL 2027-03-01 09:00  1:00
        work  S   OSL 2027-03-01 11:20  AMS 2027-03-01 12:20  1:00
      Pay 1,200.00 for 4:00, allowance 67.00, hotels 0.00, rides 0.00

    Dropped trips
      Trip 4: T isn't scheduled as saved; its crew is at OSL

    4 of 4 flights covered by 3 trips, with 0 hotel nights and 2 rides
    Total cost 4,229.00: pay 3,600.00, allowance 229.00, hotels 0.00, rides 400.00
    Trips: 3 kept, 1 dropped, 0 new
    """

  expect_day(rows, published, printed(plan), from: "09:00")
}

test "the nearer crew gets a flight that's the second choice of two" with scenarios {
  rows = """
    A1,AMS,OSL,10:00,11:00
    A2,AMS,OSL,11:00,12:00
    A3,AMS,OSL,11:30,12:30
    S,OSL,AMS,13:20,14:20
    S,OSL,AMS,14:00,15:00
    """

  published = """
    1,1,work,A1,AMS,OSL,10:00,11:00
    1,1,work,S,OSL,AMS,12:00,13:00
    2,1,work,A2,AMS,OSL,11:00,12:00
    2,1,work,S,OSL,AMS,13:30,14:30
    3,1,work,A3,AMS,OSL,11:30,12:30
    3,1,work,S,OSL,AMS,13:20,14:20
    """

  plan = """
    Trip 4 (new) from AMS: 1 duty, 5:35 away, cost 1,467.00
      Duty 1: report 2027-03-01 09:00, release 2027-03-01 14:35, 5:35 on duty, 1:00 flying
        work  A1  AMS 2027-03-01 10:00  OSL 2027-03-01 11:00  1:00
        ride  S   OSL 2027-03-01 13:20  AMS 2027-03-01 14:20  1:00
      Pay 1,200.00 for 4:00, allowance 67.00, hotels 0.00, rides 200.00

    Trip 2 (retimed) from AMS: 1 duty, 5:15 away, cost 1,263.00
      Duty 1: report 2027-03-01 10:00, release 2027-03-01 15:15, 5:15 on duty, 2:00 flying
        work  A2  AMS 2027-03-01 11:00  OSL 2027-03-01 12:00  1:00
        work  S   OSL 2027-03-01 14:00  AMS 2027-03-01 15:00  1:00
      Pay 1,200.00 for 4:00, allowance 63.00, hotels 0.00, rides 0.00

    Trip 3 (kept) from AMS: 1 duty, 4:05 away, cost 1,249.00
      Duty 1: report 2027-03-01 10:30, release 2027-03-01 14:35, 4:05 on duty, 2:00 flying
        work  A3  AMS 2027-03-01 11:30  OSL 2027-03-01 12:30  1:00
        work  S   OSL 2027-03-01 13:20  AMS 2027-03-01 14:20  1:00
      Pay 1,200.00 for 4:00, allowance 49.00, hotels 0.00, rides 0.00

    Dropped trips
      Trip 1: S isn't scheduled as saved

    5 of 5 flights covered by 3 trips, with 0 hotel nights and 1 ride
    Total cost 3,979.00: pay 3,600.00, allowance 179.00, hotels 0.00, rides 200.00
    Trips: 2 kept, 1 dropped, 1 new
    """

  expect_day(rows, published, printed(plan))
}

test "a trip is dropped for its own fault if no kept crew works its flight" with scenarios {
  rows = """
    S,AMS,OSL,08:00,09:00
    A3,AMS,OSL,11:00,12:00
    B1,OSL,AMS,11:00,12:00
    T,OSL,AMS,12:00,13:00
    """

  published = """
    1,1,work,S,AMS,OSL,08:00,09:00
    1,1,work,B1,OSL,AMS,11:00,12:00
    2,1,work,S,AMS,OSL,09:00,10:00
    2,1,work,T,OSL,AMS,12:00,13:00
    3,1,work,A3,AMS,OSL,11:00,12:00
    3,1,work,T,OSL,AMS,13:00,14:00
    """

  plan = """
    Trip 1 (kept) from AMS: 1 duty, 5:15 away, cost 1,263.00
      Duty 1: report 2027-03-01 07:00, release 2027-03-01 12:15, 5:15 on duty, 2:00 flying
        work  S   AMS 2027-03-01 08:00  OSL 2027-03-01 09:00  1:00
        work  B1  OSL 2027-03-01 11:00  AMS 2027-03-01 12:00  1:00
      Pay 1,200.00 for 4:00, allowance 63.00, hotels 0.00, rides 0.00

    Trip 4 (new) from AMS: 1 duty, 6:15 away, cost 1,475.00
      Duty 1: report 2027-03-01 07:00, release 2027-03-01 13:15, 6:15 on duty, 1:00 flying
        ride  S  AMS 2027-03-01 08:00  OSL 2027-03-01 09:00  1:00
        work  T  OSL 2027-03-01 12:00  AMS 2027-03-01 13:00  1:00
      Pay 1,200.00 for 4:00, allowance 75.00, hotels 0.00, rides 200.00

    Dropped trips
      Trip 2: S isn't scheduled as saved
      Trip 3: it breaks connection.min_minutes

    Uncovered flights
      A3  AMS 2027-03-01 11:00  OSL 2027-03-01 12:00  1:00  its crew couldn't get back to base within the limits

    3 of 4 flights covered by 2 trips, with 0 hotel nights and 1 ride
    Total cost 2,738.00: pay 2,400.00, allowance 138.00, hotels 0.00, rides 200.00
    Trips: 1 kept, 2 dropped, 1 new
    """

  expect_day(rows, published, printed(plan))
}

test "a wholly past trip holds its flight against a crew under way" with scenarios {
  rows = """
    A3,AMS,OSL,07:30,08:30
    A1,AMS,OSL,08:00,09:00
    A2,OSL,AMS,09:30,10:30
    """

  published = """
    2,1,work,A3,AMS,OSL,07:30,08:30
    2,1,work,A2,OSL,AMS,10:30,11:30
    1,1,work,A1,AMS,OSL,08:00,09:00
    1,1,work,A2,OSL,AMS,09:40,10:40
    """

  plan = """
    Dropped trips
      Trip 2: A2 isn't scheduled as saved; its crew is at OSL

    0 of 0 flights covered by 0 trips, with 0 hotel nights and 0 rides
    Total cost 0.00: pay 0.00, allowance 0.00, hotels 0.00, rides 0.00
    Trips: 0 kept, 1 dropped, 0 new
    """

  expect_day(rows, published, printed(plan), from: "09:35")
}
