// The flights to be crewed, and how they're read from CSV.
import csv
import ./clock { Minute, Offset }

// Only capitals are allowed, so that "lhr" and "LHR" can't pass for two airports.
pub type Airport = Text where is_airport_code(it), "must be a code of capital letters and digits"

pub fn is_airport_code(text: Str) -> Bool {
  not text.is_empty() and text.bytes.all(byte => byte is 'A'..='Z' | '0'..='9')
}

// The offsets are as they were written. For what an airport's clocks show, ask `Rules.offset_at`.
pub data Flight {
  number: Text,
  from: Airport,
  to: Airport,
  departs: Minute,
  arrives: Minute,
  from_offset: Offset = 0,
  to_offset: Offset = 0,
} where departs < arrives

pub fn Flight.minutes(self) -> Int { @arrives - @departs }

// A schedule lists each departure once, and is kept in their order.
pub data Departure { minute: Minute, number: Text, from: Airport }

pub Departure is Ordered

pub fn Flight.departure(self) -> Departure {
  Departure { minute: @departs, number: @number, from: @from }
}

// Two saved legs are on one flight if they agree on this. The departure alone won't do, since a leg
// that counts as flown may share it with a flight that now goes somewhere else.
pub data Identity { departure: Departure, to: Airport }

pub fn Flight.identity(self) -> Identity { Identity { departure: @departure(), to: @to } }

pub data BadSchedule { message: Text }

// Where each column is.
data Columns { flight: Int, from: Int, to: Int, departs: Int, arrives: Int }

// Returns the flights in order of departure, whatever the order of the rows.
pub fn parse(text: Str) -> List<Flight> {
  var flights = List<Flight>(), first_lines = Map<Departure, Int>()
  each_row(text, [], row => {
    first_line = first_lines.get_or_insert(row.flight.departure(), row.line)
    if first_line != row.line {
      fail bad_line(row.line, "this flight is already on line {first_line}")
    }

    flights.push(row.flight)
  })

  flights.sort_by(flight => flight.departure())
  flights
}

pub data Row { line: Int, flight: Flight, extra_cells: List<Text> }

// Reads any CSV that has a flight's columns, and these extra ones.
pub fn each_row(text: Str, extra_names: [Text], handle: fn(Row) fails BadSchedule) {
  read_rows(text, extra_names, handle) catch e {
    fail match e {
      BadSchedule(problem) => problem
      csv.ParseError(problem) => BadSchedule { message: "{problem}" }
    }
  }
}

// The header is read here because csv.named_reader refuses any repeated name, even an unused one.
fn read_rows(text: Str, extra_names: [Text], handle: fn(Row) fails BadSchedule) {
  var reader = csv.reader(text, ',')
  names: List<Text> = if reader.next() {
    reader.row.map(name => name.trim().lower_ascii())
  } else {
    []
  }

  columns = Columns {
    flight: find_column(names, "flight", reader.line),
    from: find_column(names, "from", reader.line),
    to: find_column(names, "to", reader.line),
    departs: find_column(names, "departs", reader.line),
    arrives: find_column(names, "arrives", reader.line),
  }

  extra_columns = extra_names.map(name => find_column(names, name, reader.line))
  while reader.next() {
    if reader.row.size != names.size {
      fail bad_line(reader.line, "the row has a different number of cells than the header")
    }

    flight = read_flight(reader.row, columns, reader.line)
    extra_cells: List<Text> = extra_columns.map(column => reader.row[column].trim())
    handle(Row { line: reader.line, flight, extra_cells })
  }
}

fn find_column(names: [Text], name: Str, line: Int) -> Int {
  if names.count(other => other == name) > 1 { fail bad_line(line, "two columns are named {name}") }
  names.find_where(other => other == name)
    else fail bad_line(line, "there's no column named {name}")
}

fn read_flight(cells: [Text], columns: Columns, line: Int) -> Flight {
  number = cells[columns.flight].trim()
  if number.is_empty() { fail bad_line(line, "the flight has no number") }
  from = Airport.of(cells[columns.from].trim()) else fail bad_airport(line, "from")
  to = Airport.of(cells[columns.to].trim()) else fail bad_airport(line, "to")
  (departs, from_offset) =
    clock.parse(cells[columns.departs].trim()) else fail bad_time(line, "departs")
  (arrives, to_offset) =
    clock.parse(cells[columns.arrives].trim()) else fail bad_time(line, "arrives")
  if arrives <= departs {
    fail bad_line(line, "the flight has to arrive after it departs")
  }

  Flight { number, from, to, departs, arrives, from_offset, to_offset }
}

fn bad_airport(line: Int, column: Str) -> BadSchedule {
  bad_line(line, "{column} must be a code of capital letters and digits")
}

fn bad_time(line: Int, column: Str) -> BadSchedule { bad_line(line, "{column} {clock.expected}") }

pub fn bad_line(line: Int, problem: Str) -> BadSchedule {
  BadSchedule { message: "line {line}: {problem}" }
}
