// The flights to be crewed, and how they're read from CSV.
import ./clock { Minute, Offset }
import ./flight_rows { bad_line }

// Only capitals are allowed, so that "lhr" and "LHR" can't pass for two airports.
pub type Airport = Text where is_airport_code(it), "must be a code of capital letters and digits"

pub fn is_airport_code(text: Str) -> Bool {
  not text.is_empty() and text.bytes.all(byte => byte is 'A'..='Z' | '0'..='9')
}

// The offsets are as they were written. For what an airport's clocks show, ask `Rules.offset_at`.
pub data Flight {
  number: Text,
  from: Airport,
  to: Airport,
  departs: Minute,
  arrives: Minute,
  from_offset: Offset = 0,
  to_offset: Offset = 0,
} where departs < arrives

pub fn Flight.minutes(self) -> Int { @arrives - @departs }

// A schedule lists each departure once, and is kept in their order.
pub data Departure { minute: Minute, number: Text, from: Airport }

pub Departure is Ordered

pub fn Flight.departure(self) -> Departure {
  Departure { minute: @departs, number: @number, from: @from }
}

// Two saved legs are on one flight if they agree on this. The departure alone won't do, since a leg
// that counts as flown may share it with a flight that now goes somewhere else.
pub data Identity { departure: Departure, to: Airport }

pub fn Flight.identity(self) -> Identity { Identity { departure: @departure(), to: @to } }

// Returns the flights in order of departure, whatever the order of the rows.
pub fn parse(text: Str) -> List<Flight> {
  var flights = List<Flight>(), first_lines = Map<Departure, Int>()
  flight_rows.each_row(text, [], row => {
    first_line = first_lines.get_or_insert(row.flight.departure(), row.line)
    if first_line != row.line {
      fail bad_line(row.line, "this flight is already on line {first_line}")
    }

    flights.push(row.flight)
  })

  flights.sort_by(flight => flight.departure())
  flights
}
