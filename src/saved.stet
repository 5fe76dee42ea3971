// A plan's trips as CSV, with a row for each leg.
import csv
import ./clock { Offset }
import ./flight_rows { Row, bad_line }
import ./rules { Rules }
import ./schedule { Identity }
import ./trips { Duty, Leg, Role, Trip }

pub fn write(trips: [Trip], rules: Rules) -> Text {
  var out = csv.Writer.for_programs(',', line_ending: :lf)
  out.write_row(["trip", "duty", "role", "flight", "from", "to", "departs", "arrives"])
  for trip in trips {
    for i, duty in trip.duties {
      for leg in duty.legs {
        flight = leg.flight
        out.write_row([
          "{trip.number}",
          "{i + 1}",
          leg.role.name,
          flight.number,
          flight.from,
          flight.to,
          time_at(flight.from, flight.departs, flight.from_offset, rules),
          time_at(flight.to, flight.arrives, flight.to_offset, rules),
        ])
      }
    }
  }

  out.take_text()
}

fn time_at(airport: Str, minute: Int, written: Offset, rules: Rules) -> Text {
  local = clock.offset_text(minute, rules.offset_at(airport, minute, written))

  // A zone can move a time into the year 0 or 9999, which couldn't be read back.
  if clock.parse(local) is none { clock.offset_text(minute, written) } else { local }
}

data SavedLeg { line: Int, trip: Int, duty: Int, leg: Leg }

// Returns the trips by number, whatever the order of the rows.
pub fn parse(text: Str) -> List<Trip> {
  var legs = List<SavedLeg>(), worked_on = Map<Identity, Int>()
  flight_rows.each_row(text, ["trip", "duty", "role"], row => {
    saved = read_leg(row)
    if saved.leg.role == :work {
      first_line = worked_on.get_or_insert(row.flight.identity(), row.line)
      if first_line != row.line {
        fail bad_line(row.line, "this flight is already worked on line {first_line}")
      }
    }

    legs.push(saved)
  })

  legs.sort_by(
    saved => (saved.trip, saved.leg.flight.departs, saved.duty, saved.leg.flight.departure())
  )
  legs.chunks_by(saved => saved.trip).map(own => join(own))
}

fn read_leg(row: Row) -> SavedLeg {
  [trip, duty, role] = row.extra_cells else panic("there's a cell for each extra column")
  SavedLeg {
    line: row.line,
    trip: read_number(trip, "trip", row.line),
    duty: read_number(duty, "duty", row.line),
    leg: Leg {
      flight: row.flight,
      role: Role.from_name(role) else fail bad_line(row.line, "role must be work or ride"),
    },
  }
}

fn read_number(cell: Str, column: Str, line: Int) -> Int {
  if cell.to_int() is some(number) and number > 0 { return number }
  fail bad_line(line, "{column} must be a positive whole number below 2^63")
}

// Makes a trip of its legs, which are in order of departure.
fn join(legs: [SavedLeg]) -> Trip {
  (number, base) = (legs[0].trip, legs[0].leg.flight.from)
  var duties = List<Duty>(), airport = base
  for saved in legs {
    if saved.leg.flight.from != airport {
      fail bad_line(saved.line, "trip {number} has to go on from {airport}, where it last landed")
    }

    if saved.duty == duties.size {
      duties[duties.size - 1].legs.push(saved.leg)
    } else if saved.duty != duties.size + 1 {
      fail bad_line(saved.line, "trip {number}'s duties have to count from 1 in time order")
    } else if saved.duty > 1 and airport == base {
      fail bad_line(saved.line, "trip {number} lays over at {base}, where it started")
    } else {
      duties.push(Duty { legs: [saved.leg] })
    }

    airport = saved.leg.flight.to
  }

  if airport != base {
    fail bad_line(legs[legs.size - 1].line, "trip {number} doesn't return to {base}")
  }

  if legs.all(saved => saved.leg.role == :ride) {
    fail bad_line(legs[0].line, "trip {number} works no flight")
  }

  Trip { base, duties, number }
}
