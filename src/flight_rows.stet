// Reads CSV in which each row has a flight, as both a schedule and a saved plan do.
import csv
import ./clock
import ./schedule { Airport, Flight }

pub data BadCsv { message: Text }

// Where each column is.
data Columns { flight: Int, from: Int, to: Int, departs: Int, arrives: Int }

pub data Row { line: Int, flight: Flight, extra_cells: List<Text> }

// Reads any CSV that has a flight's columns, and these extra ones.
pub fn each_row(text: Str, extra_names: [Text], handle: fn(Row) fails BadCsv) {
  read_rows(text, extra_names, handle) catch e {
    fail match e {
      BadCsv(problem) => problem
      csv.ParseError(problem) => BadCsv { message: "{problem}" }
    }
  }
}

// The header is read here because csv.named_reader refuses any repeated name, even an unused one.
fn read_rows(text: Str, extra_names: [Text], handle: fn(Row) fails BadCsv) {
  var reader = csv.reader(text, ',')
  names: List<Text> = if reader.next() {
    reader.row.map(name => name.trim().lower_ascii())
  } else {
    []
  }

  columns = Columns {
    flight: find_column(names, "flight", reader.line),
    from: find_column(names, "from", reader.line),
    to: find_column(names, "to", reader.line),
    departs: find_column(names, "departs", reader.line),
    arrives: find_column(names, "arrives", reader.line),
  }

  extra_columns = extra_names.map(name => find_column(names, name, reader.line))
  while reader.next() {
    if reader.row.size != names.size {
      fail bad_line(reader.line, "the row has a different number of cells than the header")
    }

    flight = read_flight(reader.row, columns, reader.line)
    extra_cells: List<Text> = extra_columns.map(column => reader.row[column].trim())
    handle(Row { line: reader.line, flight, extra_cells })
  }
}

fn find_column(names: [Text], name: Str, line: Int) -> Int {
  if names.count(other => other == name) > 1 { fail bad_line(line, "two columns are named {name}") }
  names.find_where(other => other == name)
    else fail bad_line(line, "there's no column named {name}")
}

fn read_flight(cells: [Text], columns: Columns, line: Int) -> Flight {
  number = cells[columns.flight].trim()
  if number.is_empty() { fail bad_line(line, "the flight has no number") }
  from = Airport.of(cells[columns.from].trim()) else fail bad_airport(line, "from")
  to = Airport.of(cells[columns.to].trim()) else fail bad_airport(line, "to")
  (departs, from_offset) =
    clock.parse(cells[columns.departs].trim()) else fail bad_time(line, "departs")
  (arrives, to_offset) =
    clock.parse(cells[columns.arrives].trim()) else fail bad_time(line, "arrives")
  if arrives <= departs {
    fail bad_line(line, "the flight has to arrive after it departs")
  }

  Flight { number, from, to, departs, arrives, from_offset, to_offset }
}

fn bad_airport(line: Int, column: Str) -> BadCsv {
  bad_line(line, "{column} must be a code of capital letters and digits")
}

fn bad_time(line: Int, column: Str) -> BadCsv { bad_line(line, "{column} {clock.expected}") }

pub fn bad_line(line: Int, problem: Str) -> BadCsv { BadCsv { message: "line {line}: {problem}" } }
