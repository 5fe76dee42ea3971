// A plan's trips as CSV, with a row for each leg.
import csv
import ./clock { Offset }
import ./rules { Rules }
import ./trips { Trip }

pub fn write(trips: [Trip], rules: Rules) -> Text {
  var out = csv.Writer.for_programs(',', line_ending: :lf)
  out.write_row(["trip", "duty", "role", "flight", "from", "to", "departs", "arrives"])
  for trip in trips {
    for i, duty in trip.duties {
      for leg in duty.legs {
        flight = leg.flight
        out.write_row([
          "{trip.number}",
          "{i + 1}",
          leg.role.name,
          flight.number,
          flight.from,
          flight.to,
          time_at(flight.from, flight.departs, flight.from_offset, rules),
          time_at(flight.to, flight.arrives, flight.to_offset, rules),
        ])
      }
    }
  }

  out.take_text()
}

fn time_at(airport: Str, minute: Int, written: Offset, rules: Rules) -> Text {
  local = clock.offset_text(minute, rules.offset_at(airport, minute, written))

  // A zone can move a time into the year 0 or 9999, which couldn't be read back.
  if clock.parse(local) is none { clock.offset_text(minute, written) } else { local }
}
