// Rules and flights that the tests share.
import ./rules { Rules }
import ./schedule { Airport, Flight }
import ./trips { Duty, Leg, Trip }

pub const rules_json = `
  {
    "bases": ["AMS"],
    "connection": {"min_minutes": 30, "min_minutes_at": {"LHR": 45}, "max_minutes": 240},
    "duty": {
      "report_minutes": 60, "release_minutes": 15,
      "max_minutes": 720, "max_flying_minutes": 480, "max_flights": 4,
      "shorter": [{"reporting_from": "22:00", "before": "05:00", "max_minutes": 600}]
    },
    "rest": {"min_minutes": 600, "max_minutes": 2160, "at_least_previous_duty": true},
    "trip": {"max_minutes": 4320, "max_duties": 3, "max_flying_minutes": 1200},
    "pay": {
      "per_hour": 120, "ride_percent": 50,
      "min_minutes_per_duty": 180, "duty_percent": 50, "away_percent": 25
    },
    "expenses": {
      "hotel_night": 200, "hotel_night_at": {"LHR": 300}, "ride": 80, "allowance_per_hour": 6
    }
  }
  `

pub fn usual_rules() -> Rules {
  rules.parse(rules_json) catch e { panic("{e}") }
}

const example_rules_json: Str = embed "../examples/rules.json"

// Without their zones, since made-up airlines have offsets of their own.
pub fn example_rules() -> Rules {
  example = rules.parse(example_rules_json) catch e { panic("{e}") }
  Rules { ..example, time_zones: Map() }
}

// A time on the given day, where 630 is 06:30.
pub fn at(day: Int, hhmm: Int) -> Int { (day * 24 + hhmm / 100) * 60 + hhmm % 100 }

pub fn flight(from: Airport, to: Airport, departs: Int, minutes: Int) -> Flight {
  Flight { number: "{from}{departs}", from, to, departs, arrives: departs + minutes }
}

pub fn work(from: Airport, to: Airport, departs: Int, minutes: Int) -> Leg {
  Leg { flight: flight(from, to, departs, minutes), role: :work }
}

pub fn ride(from: Airport, to: Airport, departs: Int, minutes: Int) -> Leg {
  Leg { flight: flight(from, to, departs, minutes), role: :ride }
}

// A trip from AMS, with a list of legs for each duty.
pub fn trip(duties: [List<Leg>]) -> Trip {
  Trip { base: "AMS", duties: duties.map(legs => Duty { legs }) }
}

// The same flight, so many minutes later.
pub fn moved(saved: Flight, minutes: Int) -> Flight {
  Flight { ..saved, departs: saved.departs + minutes, arrives: saved.arrives + minutes }
}
