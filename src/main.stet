// crew-trips FLIGHTS RULES [--save FILE] [--keep FILE] [--from TIME]
//
// Reads a schedule and an airline's rules, and prints crew trips that cover the schedule.
import cli
import io
import system
import ./clock
import ./period { Period }
import ./planner
import ./report
import ./rules { Rules }
import ./saved
import ./schedule { Flight }
import ./trips { Trip }
import ./warnings

// Chains flights into cheap, legal crew trips that start and end at base.
data Options {
  flights: cli.File,  // CSV with the columns flight, from, to, departs and arrives
  rules: cli.File,    // JSON with the bases, limits and pay rules
  save: cli.File?,    // also write the trips to this CSV file
  keep: cli.File?,    // plan around the trips that were saved in this file
  from: Text?,        // take whatever departs before this time as past
}

Options is cli.Cli {
  flights as "FLIGHTS",
  rules as "RULES",
  save as "--save FILE",
  keep as "--keep FILE",
  from as "--from TIME"
}

data BadInput { message: Text }

fn read_text(file: cli.File) -> Text {
  io.read_text(file.path()) catch e { fail BadInput { message: "{e.unquoted()}" } }
}

fn read_flights(file: cli.File) -> List<Flight> {
  text = read_text(file)
  schedule.parse(text) catch e { fail BadInput { message: "{file.text()}: {e.message}" } }
}

fn read_rules(file: cli.File) -> Rules {
  text = read_text(file)
  rules.parse(text) catch e { fail BadInput { message: "{file.text()}: {e}" } }
}

fn read_saved(keep: cli.File?) -> List<Trip> {
  file = keep else return []
  text = read_text(file)
  saved.parse(text) catch e { fail BadInput { message: "{file.text()}: {e.message}" } }
}

fn read_period(from: Text?) -> Period {
  time = from else return Period {}
  (start, _) = clock.parse(time.trim()) else fail BadInput { message: "--from {clock.expected}" }
  Period { start }
}

data Output { printed: Text, csv: Text }

fn run(options: Options) -> Output {
  period = read_period(options.from)
  flights = read_flights(options.flights)
  airline = read_rules(options.rules)
  saved_trips = read_saved(options.keep)

  outcome = planner.make_plan(flights, airline, period, saved_trips) catch e {
    fail BadInput { message: "trip {e.highest} leaves too few numbers for the new trips" }
  }

  for warning in warnings.find(outcome, flights) { Log.line(report.warning_line(warning, airline)) }

  dropped = options.keep.map(_ => outcome.dropped)
  Output {
    printed: report.write(outcome.plan, outcome.obstacles, dropped),
    csv: saved.write(outcome.plan.trips, airline),
  }
}

// The file is replaced last. Were it saved and the output then lost, running again with it would no
// longer tell which trips had changed.
fn print_and_save(output: Output, file: cli.File, options: Options) {
  for input in [options.flights, options.rules] {
    if io.is_same_file(file.path(), input.path()) {
      fail BadInput { message: "--save would overwrite {input.text()}" }
    }
  }

  io.save_or_print(file.path(), add => {
    add(output.csv)
    io.write_stdout(output.printed)
  })
}

fn refuse(input: BadInput) -> u8 {
  io.report(2, "crew-trips: {system.unquoted_line(input.message)}")
}

fn main() -> u8 {
  options = cli.read<Options>("crew-trips") catch e { return cli.report(e) }
  output = run(options) catch e { return refuse(e) }
  if options.save is some(file) {
    print_and_save(output, file, options) catch e {
      return match e {
        BadInput(input) => refuse(input)
        io.Error(reason) => io.report(3, "crew-trips: the plan wasn't saved: {reason}")
      }
    }

    return 0
  }

  io.with_stdout(print => print(output.printed)) catch e {
    return io.report(3, "crew-trips: the output is incomplete: {e}")
  }

  0
}
