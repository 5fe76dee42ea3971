import csv

const header = "flight,from,to,departs,arrives\n"
const good_row = "A1,AMS,LHR,2027-03-01T07:00+01:00,2027-03-01T07:20Z\n"

fn refusal(text: Str) -> Text {
  _ = parse(text) catch e { return e.message }
  "accepted"
}

test "a flight's length allows for time zones" {
  [flight] = parse(header + good_row) else panic("there's one row")
  expect (flight.number, flight.from, flight.to) == ("A1", "AMS", "LHR")
  expect (flight.minutes(), flight.from_offset, flight.to_offset) == (80, 60, 0)
}

test "rows and columns may come in any order, among other columns" {
  flights = parse("""
    To, From ,Flight,seats,Arrives,Departs
    AMS,LHR,A2,90,2027-03-01T10:00Z,2027-03-01T09:00Z
    LHR, AMS , A1,90,2027-03-01T08:00Z,2027-03-01T07:00Z
    """)

  expect flights.map(flight => "{flight.number} {flight.from}") == ["A1 AMS", "A2 LHR"]
}

test "flights are in order of departure, then of number, and then of origin" {
  flights = parse("""
    flight,from,to,departs,arrives
    A,AMS,LHR,2027-03-01T08:01Z,2027-03-01T09:00Z
    B,AMS,LHR,2027-03-01T08:00Z,2027-03-01T09:00Z
    A,OSL,LHR,2027-03-01T08:00Z,2027-03-01T09:00Z
    A,CPH,LHR,2027-03-01T08:00Z,2027-03-01T09:00Z
    """)

  expect flights.map(flight => "{flight.number} {flight.from}")
    == ["A CPH", "A OSL", "B AMS", "A AMS"]
}

test "a spreadsheet's byte-order mark and line endings are allowed" {
  expect parse("\u{feff}{(header + good_row).replace("\n", "\r\n")}") == parse(header + good_row)
}

test "a schedule may have no flights, but it needs its header" {
  expect parse(header).is_empty()
  expect refusal("") == "line 1: there's no column named flight"
  expect refusal("flight,from,to,departs\n") == "line 1: there's no column named arrives"
}

test "a flight number may be used again, but not for the same departure" {
  expect parse(header + good_row + good_row.replace("03-01", "03-02")).size == 2
  expect refusal(header + good_row + good_row.replace("07:00+01:00", "06:00Z"))
    == "line 3: this flight is already on line 2"
  expect refusal(header + good_row + good_row.replace("LHR", "OSL"))
    == "line 3: this flight is already on line 2"
}

test "a bad row is refused with its line" {
  expect refusal(header + good_row.replace("A1", " ")) == "line 2: the flight has no number"
  expect refusal(header + good_row.replace("07:20Z", "06:00Z"))
    == "line 2: the flight has to arrive after it departs"
  expect refusal(header + good_row.replace("07:20Z", "07:20"))
    == "line 2: arrives must be a time with its offset from UTC, as in 2027-03-01T06:30+01:00"
  expect refusal(header + good_row.replace("LHR", "lhr"))
    == "line 2: to must be a code of capital letters and digits"
  for row in ["A1,AMS\n", good_row.replace("\n", ",\n")] {
    expect refusal(header + row)
      == "line 2: the row has a different number of cells than the header"
  }
}

test "two other columns may have the same name, but two that are needed may not" {
  row = good_row.replace("\n", ",3,5\n")
  expect refusal(header.replace("\n", ",terminal,terminal\n") + row) == "accepted"
  expect refusal(header.replace("\n", ",terminal, From\n") + row)
    == "line 1: two columns are named from"
}

type OtherName = blank | gate | gate_in_capitals | almost_needed

table heading(name: OtherName) -> Str {
  :blank            => ""
  :gate             => "gate"
  :gate_in_capitals => " GATE"
  :almost_needed    => "flights"
}

test "other columns change nothing, whatever they're called and hold, and wherever they are" (
  others: List<(OtherName, Text, u8)>,
) {
  var rows = csv.rows(header + good_row, ',')
  for (name, cell, place) in others {
    at = Int(place) % (rows[0].size + 1)
    rows[0].insert(at, heading(name))
    rows[1].insert(at, cell)
  }

  var writer = csv.Writer.for_programs(',')
  for row in rows { writer.write_row(row) }
  expect parse(writer.take_text()) == parse(header + good_row)
}
