// crew-trips FLIGHTS RULES
//
// Reads a schedule and an airline's rules, and prints crew trips that cover the schedule.
import cli
import io
import system
import ./planner
import ./report
import ./rules { Rules }
import ./schedule { Flight }

// Chains flights into cheap, legal crew trips that start and end at base.
data Options {
  flights: cli.File,  // CSV with the columns flight, from, to, departs and arrives
  rules: cli.File,    // JSON with the bases, limits and pay rules
}

Options is cli.Cli { flights as "FLIGHTS", rules as "RULES" }

data BadInput { message: Text }

fn read_text(file: cli.File) -> Text {
  io.read_text(file.path()) catch e { fail BadInput { message: "{e.unquoted()}" } }
}

fn read_flights(file: cli.File) -> List<Flight> {
  text = read_text(file)
  schedule.parse(text) catch e { fail BadInput { message: "{file.text()}: {e.message}" } }
}

fn read_rules(file: cli.File) -> Rules {
  text = read_text(file)
  rules.parse(text) catch e { fail BadInput { message: "{file.text()}: {e}" } }
}

fn run(options: Options) -> Text {
  flights = read_flights(options.flights)
  airline = read_rules(options.rules)

  // A misspelled airport would quietly lose its base, its own connection time or its zone.
  for airport in airline.airports_missing_from(flights) {
    Log.line("crew-trips: warning: the rules name {airport}, but no flight goes to or from it")
  }

  zoneless = airline.airports_needing_zones(flights)
  if not zoneless.is_empty() {
    Log.line(
      system.unquoted_line(
        "crew-trips: warning: duty.shorter may be missed, since flights depart in UTC from airports "
          + "that aren't in time_zones: {zoneless.join(", ")}"
      )
    )
  }

  (plan, obstacles) = planner.make_plan(flights, airline)
  report.write(plan, obstacles)
}

fn main() -> u8 {
  options = cli.read<Options>("crew-trips") catch e { return cli.report(e) }
  output = run(options) catch e {
    return io.report(2, "crew-trips: {system.unquoted_line(e.message)}")
  }

  io.with_stdout(print => print(output)) catch e {
    return io.report(3, "crew-trips: the output is incomplete: {e}")
  }

  0
}
