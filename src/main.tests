// These tests run the real main on a simulated machine.
import server/scenarios { CommandResult, run_command, write_file }

const example_flights: Str = embed "../examples/flights.csv"
const example_rules: Str = embed "../examples/rules.json"

fn with_example(scene: fn()) {
  files = [("flights.csv", example_flights), ("rules.json", example_rules)]
  scenarios.run(main, autostart: false, files: files.map(x => (x.0, x.1.bytes)), scene)
}

fn plan_example() -> CommandResult { run_command("flights.csv rules.json") }

fn refused(message: Str) -> CommandResult {
  CommandResult { exit_code: 2, stderr: "crew-trips: {message}\n" }
}

test "the example is planned" with scenarios {
  with_example(() => {
    result = plan_example()
    expect result.exit_code == 0 and result.stderr == ""
    expect result.stdout.ends_with(
      "9 of 10 flights covered by 3 trips, with 1 hotel night and 1 ride\n"
        + "Total cost 7,034.38: pay 5,825.00, allowance 559.38, hotels 450.00, rides 200.00\n"
    )
  })
}

test "the order of the rows doesn't change the plan" with scenarios {
  with_example(() => {
    before = plan_example()
    lines = example_flights.lines()
    write_file("flights.csv", "{lines[0]}\n{lines[1..].reversed().join("\n")}")
    expect plan_example() == before
  })
}

test "an empty schedule has an empty plan, and airports that aren't in it are pointed out"
    with scenarios {
  with_example(() => {
    write_file("flights.csv", "flight,from,to,departs,arrives\n")
    expect plan_example() == CommandResult {
      stdout: "0 of 0 flights covered by 0 trips, with 0 hotel nights and 0 rides\n"
        + "Total cost 0.00: pay 0.00, allowance 0.00, hotels 0.00, rides 0.00\n",
      stderr: ["AMS", "CPH", "LHR"]
        .map(airport => {
          "crew-trips: warning: the rules name {airport}, but no flight goes to or from it\n"
        })
        .join(""),
    }
  })
}

test "bad input is refused with its file and place" with scenarios {
  with_example(() => {
    expect run_command("none.csv rules.json") == refused("none.csv: no such file or folder")
    expect run_command("flights.csv").exit_code == 2

    write_file("rules.json", example_rules.replace("750", "-1"))
    expect plan_example() == refused(`rules.json: "duty.max_minutes": must be 1 to 100000`)

    write_file("flights.csv", example_flights.replace("07:20Z", "05:20Z"))
    expect plan_example()
      == refused("flights.csv: line 2: the flight has to arrive after it departs")
  })
}

test "damaged input is planned or refused, and never crashes the program" (
  damages_rules: Bool,
  position: u16,
  new_byte: u8?,
) with scenarios {
  var input = copy (if damages_rules { example_rules } else { example_flights }).bytes
  index = Int(position) % input.size
  if new_byte is some(byte) { input[index] = byte } else { input.truncate(index) }
  with_example(() => {
    write_file(if damages_rules { "rules.json" } else { "flights.csv" }, input)
    result = plan_example()
    expect result.exit_code == if result.stdout.is_empty() { 2 } else { 0 }
  })
}
