import random
import ./model { Draw }
import ./planner
import ./samples { at, ride, trip, usual_rules, work }
import ./zones { TimeZone }

fn with_amsterdam_zone() -> Rules {
  var rules = usual_rules()
  rules.time_zones["AMS"] = TimeZone.read("Europe/Amsterdam") else panic("that's a zone")
  rules
}

test "each leg is saved by its airports' zones, or else by its written offsets" {
  var out = ride("AMS", "YYT", at(0, 800), 300)
  (out.flight.number, out.flight.to_offset) = ("A,1", -210)
  trips = [Trip { ..trip([[out], [work("YYT", "AMS", at(1, 800), 300)]]), number: 1234 }]
  expect write(trips, with_amsterdam_zone()) == """
    trip,duty,role,flight,from,to,departs,arrives
    1234,1,ride,"A,1",AMS,YYT,1970-01-01T09:00+01:00,1970-01-01T09:30-03:30
    1234,2,work,YYT1920,YYT,AMS,1970-01-02T08:00+00:00,1970-01-02T14:00+01:00\n
    """
}

test "a plan is read back as it was, with its rows and columns in any order" {
  set_time_limit(120s)
  seed = each(0..20)
  (flights, rules) = model.airline(each(Draw.all), seed, 16)
  trips = planner.make_plan(flights, rules).plan.trips
  var rng = random.new(seed), lines = write(trips, rules).lines().map(line => "{line},note")
  var columns = List.filled_by(9, i => i)
  rng.shuffle(edit lines[1..])
  rng.shuffle(edit columns)
  shuffled = lines.map(line => columns.map(i => line.split(',').list()[i]).join(" , "))
  expect parse(shuffled.join("\r\n")) == trips
}

const header = "trip,duty,role,flight,from,to,departs,arrives\n"

expect parse(header).is_empty()

test "odd flight numbers and the last day of the calendar are read back" {
  trips = parse(
    header
      + "1,1,work,\"=A,\"\"\n1\",AMS,OSL,9998-12-31T20:00Z,9998-12-31T21:00Z\n"
      + "1,1,work,007,OSL,AMS,9998-12-31T22:00Z,9998-12-31T23:59Z\n"
  )

  var local = copy trips
  local[0].duties[0].legs[0].flight.from_offset = 60
  expect parse(write(trips, with_amsterdam_zone())) == local
}

fn problem(text: Str) -> Text {
  _ = parse(text) catch e { return e.message }
  "none"
}

// Each leg ends with the hour in which it flies.
fn problem_with(legs: [Text]) -> Text {
  rows = legs.map(leg => {
    (cells, hour) = (leg[..leg.size - 2], leg[leg.size - 2..])
    "{cells}2027-03-01T{hour}:00Z,2027-03-01T{hour}:30Z\n"
  })

  problem(header + rows.join(""))
}

test "a malformed file is refused by its line" {
  expect problem("") == "line 1: there's no column named flight"
  expect problem(header.replace("duty", "day")) == "line 1: there's no column named duty"
  expect problem("Role,{header}") == "line 1: two columns are named role"
  expect problem("{header}1,1") == "line 2: the row has a different number of cells than the header"
  expect problem("{header}\"1").contains("line 2")
  expect problem_with(["1,1,fly,A,AMS,AMS,08"]) == "line 2: role must be work or ride"
  expect problem_with(["1,1,work,A,AMS,AMS,24"]).starts_with("line 2: departs must be a time")

  number = each("0", "-1", "", "1.5", "9223372036854775808")
  wanted = "must be a positive whole number below 2^63"
  expect problem_with(["{number},1,work,A,AMS,AMS,08"]) == "line 2: trip {wanted}"
  expect problem_with(["1,{number},work,A,AMS,AMS,08"]) == "line 2: duty {wanted}"
}

test "a trip has to work something, on a journey back to its start with no layover there" {
  (out, back) = ("7,1,work,A,AMS,OSL,08", "7,1,work,B,OSL,AMS,10")
  expect problem_with([back, out]) == "none"
  expect problem_with([out]) == "line 2: trip 7 doesn't return to AMS"
  expect problem_with([back.replace("OSL", "CPH"), out])
    == "line 2: trip 7 has to go on from OSL, where it last landed"
  expect problem_with([out, back, "7,2,work,C,AMS,AMS,23"])
    == "line 4: trip 7 lays over at AMS, where it started"
  expect problem_with([out.replace("work", "ride"), back.replace("work", "ride")])
    == "line 2: trip 7 works no flight"

  (first, second, line) = each((2, 2, 2), (2, 1, 2), (1, 3, 3))
  expect problem_with(["7,{first},work,A,AMS,OSL,08", "7,{second},work,B,OSL,AMS,10"])
    == "line {line}: trip 7's duties have to count from 1 in time order"
}

test "two rows can't work one flight, however they're written" {
  first = "1,1,work,A,AMS,AMS,2027-03-01T08:00Z,2027-03-01T09:00Z\n"
  second = "2,1,work,A,AMS,AMS,2027-03-01T09:00+01:00,2027-03-01T10:00+01:00\n"
  expect problem(header + first + second) == "line 3: this flight is already worked on line 2"
  expect problem(header + first + second.replace("03-01", "03-02")) == "none"

  back = "2,1,work,B,OSL,AMS,2027-03-01T10:00Z,2027-03-01T11:00Z\n"
  expect problem(header + first + second.replace("AMS,AMS", "AMS,OSL") + back) == "none"
}
