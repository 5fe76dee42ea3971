// The flights to be crewed, and how they're read from CSV.
import csv
import ./clock { Minute, Offset }

// Only capitals are allowed, so that "lhr" and "LHR" can't pass for two airports.
pub type Airport = Text where is_airport_code(it), "must be a code of capital letters and digits"

pub fn is_airport_code(text: Str) -> Bool {
  not text.is_empty() and text.bytes.all(byte => byte is 'A'..='Z' | '0'..='9')
}

pub data Flight {
  number: Text,
  from: Airport,
  to: Airport,
  departs: Minute,
  arrives: Minute,
  from_offset: Offset = 0,
  to_offset: Offset = 0,
} where departs < arrives

pub fn Flight.minutes(self) -> Int { @arrives - @departs }

pub data BadSchedule { message: Text }

data Row { flight: Text, from: Airport, to: Airport, departs: Text, arrives: Text }

Row is csv.Csv

const columns = ["flight", "from", "to", "departs", "arrives"]

// Returns the flights in order of departure, whatever the order of the rows.
pub fn parse(text: Str) -> List<Flight> {
  var flights = read_rows(text) catch e {
    fail match e {
      BadSchedule(problem) => problem
      csv.ParseError(problem) => BadSchedule { message: "{problem}" }
      csv.RecordError(problem) => BadSchedule { message: "{problem}" }
    }
  }

  flights.sort_by(flight => (flight.departs, flight.number[..], flight.from[..]))
  flights
}

fn read_rows(text: Str) -> List<Flight> {
  var reader = csv.named_reader(text, ',')
  reader.rename_columns(name => name.trim().lower_ascii())
  for column in columns {
    if not reader.names.has(column) { fail bad_line(1, "there's no column named {column}") }
  }

  var flights = List<Flight>(), first_lines = Map<(Text, Text, Int), Int>()
  while reader.next() {
    flight = reader.decode<Row>(csv.RecordOptions { trim_cells: true }).to_flight(reader.line)
    first_line =
      first_lines.get_or_insert((flight.number, flight.from, flight.departs), reader.line)
    if first_line != reader.line {
      fail bad_line(reader.line, "this flight is already on line {first_line}")
    }

    flights.push(flight)
  }

  flights
}

fn Row.to_flight(self, line: Int) -> Flight {
  if @flight.is_empty() { fail bad_line(line, "the flight has no number") }
  (departs, from_offset) = clock.parse(@departs) else fail bad_time(line, "departs")
  (arrives, to_offset) = clock.parse(@arrives) else fail bad_time(line, "arrives")
  if arrives <= departs {
    fail bad_line(line, "the flight has to arrive after it departs")
  }

  Flight { number: @flight, from: @from, to: @to, departs, arrives, from_offset, to_offset }
}

fn bad_time(line: Int, column: Str) -> BadSchedule {
  bad_line(line, "{column} must be a time with its offset from UTC, as in 2027-03-01T06:30+01:00")
}

fn bad_line(line: Int, problem: Str) -> BadSchedule {
  BadSchedule { message: "line {line}: {problem}" }
}
