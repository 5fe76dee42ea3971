// Sets up the tests in end_to_end/, which run the real main on a simulated machine.
import json
import server/scenarios { CommandResult, read_file_bytes, run_command, write_file }

// What flights.csv, rules.json and plan.csv hold when a test begins.
pub data Files { flights: Text, rules: Text = plain_rules, saved: Text? = none }

pub fn with_files(given: Files, scene: fn()) {
  var files: List<(Str, [u8])> = [
    ("flights.csv", given.flights.bytes),
    ("rules.json", given.rules.bytes),
  ]
  if given.saved is some(saved) { files.push(("plan.csv", saved.bytes)) }
  scenarios.run(main, autostart: false, files: files, scene)
}

pub fn plan_with(options: Str) -> CommandResult { run_command("flights.csv rules.json {options}") }

pub fn keep_from(time: Str) -> CommandResult { plan_with("--keep plan.csv --from {in_full(time)}") }

// Replaces one byte of a file, or with no new byte, cuts the file short there.
pub fn damage(path: Str, position: u16, new_byte: u8?) {
  var contents = read_file_bytes(path) else panic("only a file that's there can be damaged")
  index = Int(position) % contents.size
  if new_byte is some(byte) { contents[index] = byte } else { contents.truncate(index) }
  write_file(path, contents)
}

const example_flights: Str = embed "../examples/flights.csv"
const example_rules: Str = embed "../examples/rules.json"
pub const example = Files { flights: example_flights, rules: example_rules }

pub const plain_rules = `
  {
    "bases": ["AMS"],
    "connection": {"min_minutes": 30, "max_minutes": 240},
    "duty": {"report_minutes": 60, "release_minutes": 15, "max_minutes": 780},
    "rest": {"min_minutes": 600},
    "trip": {"max_minutes": 5760, "max_duties": 4},
    "pay": {"per_hour": 300, "ride_percent": 50, "min_minutes_per_duty": 240},
    "expenses": {"hotel_night": 450, "ride": 200}
  }
  `

// A crew that works out and back can take on no more, and each hour away has a price.
pub const two_flight_rules =
  with_settings(plain_rules, ["duty.max_flights: 2", "expenses.allowance_per_hour: 12"])

// Each change names a setting and gives its value in JSON, as in "rest.min_minutes: 720".
pub fn with_settings(rules_json: Str, changes: [Str]) -> Text {
  var settings = json.Tree.read_json(rules_json) else panic("the rules are JSON")
  for change in changes {
    (name, some(written)) = change.cut(':') else panic("a change has a name and a value")
    value = json.Tree.read_json(written) else panic("a setting's value is JSON")
    if not settings.put_at(name.split('.').list(), value) { panic("{name} isn't in a section") }
  }

  settings.json()
}

pub fn schedule_of(rows: [Str]) -> Text { csv_of("flight,from,to,departs,arrives", rows) }

pub fn saved_of(rows: [Str]) -> Text {
  csv_of("trip,duty,role,flight,from,to,departs,arrives", rows)
}

// A row's times may be short, as `in_full` reads them.
fn csv_of(header: Str, rows: [Str]) -> Text {
  lines = rows.map(row => row.split(',').map(cell => in_full(cell)).join(","))
  "{header}\n{lines.map(line => "{line}\n").join("")}"
}

// A short time is in March 2027, at +01:00. 08:00 is on the 1st, and 02T08:00 on the 2nd.
fn in_full(cell: Str) -> Text {
  if not cell.has(':') { return cell }
  match cell.size {
    5 => "2027-03-01T{cell}+01:00"
    8 => "2027-03-{cell}+01:00"
    else => cell
  }
}

pub fn printed(plan: Str) -> CommandResult { CommandResult { stdout: "{plan}\n" } }

pub fn refused(message: Str) -> CommandResult {
  CommandResult { exit_code: 2, stderr: "crew-trips: {message}\n" }
}

pub fn flown_warning(trip: Int, flight: Str) -> Text {
  "crew-trips: warning: trip {trip} counts {flight} as flown, but it isn't scheduled as saved\n"
}
