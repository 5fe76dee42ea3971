import ./samples { at, flight, rules_json, usual_rules }

fn refusal(from: Str, to: Str) -> Text {
  _ = parse(rules_json.replace(from, to)) catch e { return "{e.path} {e.reason}" }
  "accepted"
}

test "an airport may have its own connection time and hotel price" {
  rules = usual_rules()
  expect rules.connection.min_at("LHR") == 45 and rules.connection.min_at("AMS") == 30
  expect rules.expenses.hotel_at("LHR") == 300 and rules.expenses.hotel_at("OSL") == 200
}

test "a shorter duty goes by the local time of reporting" {
  rules = usual_rules()
  for (departs, limit) in [(2259, 720), (2300, 600), (30, 600), (559, 600), (600, 720)] {
    first = flight("AMS", "LHR", at(0, departs), 60)
    expect rules.max_duty_from(first) == limit
    expect rules.max_duty_from(Flight { ..first, departs: first.departs - 120, from_offset: 120 })
      == limit
  }
}

test "where shorter duties overlap, the lowest limit holds" {
  window = `{"reporting_from": "04:00", "before": "07:00", "max_minutes": 660}`
  rules = parse(rules_json.replace(`600}]`, "600}, {window}]"))
  for (departs, limit) in [(530, 600), (600, 660), (759, 660), (800, 720)] {
    expect rules.max_duty_from(flight("AMS", "LHR", at(1, departs), 60)) == limit
  }
}

test "rules that are misspelled, missing or out of range are refused" {
  expect refusal("max_flights", "max_flight").starts_with("duty.max_flight ")
  expect refusal(`"max_duties": 3,`, "") == "trip.max_duties is needed"
  expect refusal(`"max_duties": 3`, `"max_duties": 0`) == "trip.max_duties must be 1 to 100"
  expect refusal(`["AMS"]`, "[]") == "bases must name at least one airport"
  expect refusal(`"LHR": 45`, `"lhr": 45`).starts_with("connection.min_minutes_at.lhr ")
  expect refusal(`"ride": 80`, `"ride": -1`) == "expenses.ride must be 0 to 100000000"
  expect refusal(`"ride": 80`, `"ride": 0.001`)
    == "expenses.ride must have at most 2 digits after the point"
  expect refusal("2160", "599") == "rest has min_minutes above max_minutes"
  expect refusal("05:00", "22:00") == "duty.shorter[0] needs two different times of day"
}

test "a window holds before 1970, and where local clocks show another date than UTC" {
  rules = usual_rules()
  day = each(-700_000, -1, 0, 2_900_000)
  from_offset = each(-720, -210, 345, 840)
  for (departs, limit) in [(2259, 720), (2300, 600), (100, 600), (559, 600), (600, 720)] {
    first = Flight { ..flight("AMS", "LHR", at(day, departs) - from_offset, 60), from_offset }
    expect rules.max_duty_from(first) == limit
  }
}

test "a limit that's left out doesn't apply, and a ride is paid in full" {
  bare = parse(`
    {
      "bases": ["AMS"],
      "connection": {"min_minutes": 30},
      "duty": {"report_minutes": 60, "release_minutes": 15, "max_minutes": 720},
      "rest": {"min_minutes": 600},
      "trip": {"max_minutes": 4320, "max_duties": 3},
      "pay": {"per_hour": 120},
      "expenses": {"hotel_night": 200, "ride": 80}
    }
    `)

  expect bare.connection.max_minutes is none and bare.trip.max_flying_minutes is none
  expect bare.duty.max_flying_minutes is none and bare.duty.max_flights is none
  expect bare.rest.max_minutes is none and not bare.rest.at_least_previous_duty
  expect bare.pay.ride_percent == 100 and bare.pay.min_minutes_per_duty == 0
  expect bare.pay.duty_percent == 0 and bare.pay.away_percent == 0
  expect bare.expenses.allowance_per_hour == 0
}

test "a zone belongs to an airport, which is pointed out if no flight touches it" {
  zones = `"time_zones": {"AMS": "Europe/Amsterdam", "JFK": "US/Eastern"}, "bases"`
  rules = parse(rules_json.replace(`"bases"`, zones))
  expect rules.airports_missing_from([flight("AMS", "LHR", 0, 60)]) == Set.of(["JFK"])
  expect refusal(`"bases"`, zones.replace("JFK", "jfk"))
    == "time_zones.jfk its name must be a code of capital letters and digits"
}
