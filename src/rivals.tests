import random { Rng }
import ./samples { at, flight, moved, trip, usual_rules, work }
import ./schedule { Airport }
import ./trips { Leg }
import ./clock

// Every flight on a route has the same number.
fn shuttle(from: Airport, to: Airport, departs: Int) -> Flight {
  Flight { ..flight(from, to, departs, 60), number: "S" }
}

fn out(hhmm: Int) -> Flight { shuttle("AMS", "OSL", at(0, hhmm)) }
fn home(hhmm: Int) -> Flight { shuttle("OSL", "AMS", at(0, hhmm)) }

fn crew(number: Int, flights: [Flight]) -> Trip {
  Trip { ..trip([flights.map(flight => Leg { flight, role: :work })]), number }
}

// Each kept trip's number and work, as in "1: 8:00 12:00".
fn outcome(saved: [Trip], flights: [Flight], blocked: [Flight] = [], from: Int = 0) -> List<Text> {
  var rules = usual_rules()
  rules.duty.max_flights = 2
  settle(saved, flights, blocked, rules, Period { start: at(0, from) }).kept.map(trip => {
    times = trip.flights(:work).map(flight => clock.length_text(flight.departs))
    "{trip.number}: {times.join(" ")}"
  })
}

const two_crews: List<Trip> = [crew(1, [out(800), home(1200)]), crew(2, [out(1030), home(1300)])]

test "a crew whose flight is canceled doesn't take another crew's" {
  expect outcome(two_crews, [out(800), out(1030), home(1200)]) == ["1: 8:00 12:00"]
  expect outcome(two_crews, [out(800), out(1025), home(1300)]) == ["2: 10:25 13:00"]
}

test "a flight goes to the crew whose saved departure is nearest, and the earlier on a tie" {
  saved = each(two_crews, two_crews.reversed())
  expect outcome(saved, [out(800), out(1030), home(1230)]) == ["1: 8:00 12:30"]
  expect outcome(saved, [out(800), out(1030), home(1231)]) == ["2: 10:30 12:31"]
}

test "a crew that loses a flight follows its next nearest, even if it couldn't have made the first" {
  expect outcome(two_crews, [out(840), out(1030), home(1240), home(1340)])
    == ["1: 8:40 13:40", "2: 10:30 12:40"]
  expect outcome(two_crews, [out(800), out(1130), home(1200), home(1430)])
    == ["1: 8:00 12:00", "2: 11:30 14:30"]
}

test "a crew's second choice doesn't beat another crew's first" {
  saved = two_crews + [crew(3, [out(1100), home(1500)])]
  expect outcome(saved, [out(800), out(1030), out(1100), home(1240), home(1330)])
    == ["2: 10:30 12:40", "3: 11:00 13:30"]
}

test "a trip that's dropped, for any of the three reasons, holds no flight against another" {
  expect outcome(two_crews, [out(1030), home(1200)]) == ["2: 10:30 12:00"]
  expect outcome(two_crews, [out(600), out(1030), home(1200)]) == ["2: 10:30 12:00"]

  (first, hop) = (work("AMS", "CPH", at(0, 800), 60), samples.ride("CPH", "OSL", at(0, 1000), 60))
  rider = Trip { ..trip([[first, hop, Leg { flight: home(1200), role: :work }]]), number: 1 }
  flights = [first.flight, hop.flight, out(1030), home(1200)]
  expect outcome([rider, two_crews[1]], flights) == ["1: 8:00 12:00"]
  expect outcome([rider, two_crews[1]], flights, blocked: [hop.flight]) == ["2: 10:30 12:00"]
}

test "if two crews each lose a flight to the other, the first is kept" {
  expect outcome(two_crews, [out(900), home(1250)]) == ["1: 9:00 12:50"]
  expect outcome(two_crews, [out(930), home(1210)]) == ["1: 9:30 12:10"]
}

test "if three crews each lose a flight to another, the first is kept, though it's the farthest" {
  saved = [
    crew(1, [out(800), home(1100)]),
    crew(2, [out(900), home(1200)]),
    crew(3, [out(930), home(1230)]),
  ]

  expect outcome(saved, [out(900), home(1230)]) == ["1: 9:00 12:30"]
}

test "if a flight's winner can't get home without the loser's work, both are dropped" {
  (first, hop) = (work("AMS", "CPH", at(0, 800), 60), work("CPH", "OSL", at(0, 1000), 60))
  loser = trip([[Leg { ..first, role: :ride }, hop, Leg { flight: home(1200), role: :work }]])
  winner = trip([[first, Leg { ..hop, role: :ride }, Leg { flight: home(1300), role: :work }]])
  saved = [Trip { ..loser, number: 1 }, Trip { ..winner, number: 2 }]
  expect outcome(saved, [first.flight, hop.flight, home(1300)], blocked: [hop.flight]).is_empty()
}

test "if two crews each lose a flight to the other, and have second choices, both are kept" {
  saved = [two_crews[0], crew(2, [out(900), home(1300)])]
  expect outcome(saved, [out(800), out(1010), home(1030), home(1300)])
    == ["1: 8:00 10:30", "2: 10:10 13:00"]
}

test "a crew gets a flight back if the crew that won it loses another" {
  saved = two_crews + [crew(3, [out(900), home(1400)])]
  expect outcome(saved, [out(900), out(1030), home(1200), home(1400)])
    == ["2: 10:30 12:00", "3: 9:00 14:00"]
}

test "a crew that's kept on its second choice doesn't take a flight that would keep another" {
  saved = [
    crew(1, [out(1100), home(1300)]),
    crew(2, [out(900), home(1330)]),
    crew(3, [out(830), home(1130)]),
  ]

  expect outcome(saved, [out(830), out(1100), home(1330), home(1350)])
    == ["1: 11:00 13:50", "2: 8:30 13:30"]
}

test "a trip is dropped if two of its own legs follow one flight" {
  twice = crew(1, [out(800), home(930), out(1100), home(1230)])
  expect outcome([twice], [out(930), home(1100)]).is_empty()
}

test "a dropped trip holds a past flight, and a past leg that loses it counts as flown" {
  saved = [crew(1, [out(800), home(1200)]), crew(2, [out(900), home(1430)])]
  expect outcome(saved, [out(840), home(1200)]) == ["1: 8:40 12:00"]
  expect outcome(saved, [out(840), home(1200)], from: 845) == ["1: 8:00 12:00"]
}

test "a past leg that's left out of the schedule doesn't follow its own crew's next flight" {
  var twice = crew(1, [out(800), home(900), out(1000), home(1100)])
  for i in 0..4 {
    twice.duties[0].legs[i].flight.arrives -= 30
    twice.duties[0].legs[i].role = if i % 2 == 0 { :work } else { :ride }
  }

  flights = twice.legs()[1..].map(leg => leg.flight)
  expect outcome([twice], flights, from: 830) == ["1: 8:00 10:00"]
}

// Eight crews fly out and back, at times so close that they often follow the same flights.
fn crowded_day(edit rng: Rng) -> (List<Trip>, List<Flight>) {
  saved = List.filled_by(8, i => crew(i + 1, [moved(out(600), 70 * i), moved(home(900), 70 * i)]))
  var flights = Set<Flight>()
  for leg in saved.flat_map(trip => trip.legs()) {
    minutes = if rng.chance(0.4) { 5 * rng.between(-26, 26) } else { 0 }
    if rng.chance(0.9) { flights.add(moved(leg.flight, minutes)) }
  }

  (saved, flights.keys())
}

// The model looks outward from each saved departure, a minute at a time.
fn nearest_of(saved: Trip, flights: [Flight]) -> List<Flight>? {
  var found = List<Flight>()
  for leg in saved.legs() {
    outward = List.filled_by(121, i => [moved(leg.flight, -i), moved(leg.flight, i)])
    found.push(try outward.flat_map(pair => pair).first_where(flight => flights.has(flight)))
  }

  found
}

fn can_work(flights: [Flight]) -> Bool { legality.is_legal(crew(1, flights), usual_rules()) }

test "no flight gets two crews, and a crew only goes without a flight that another works" {
  set_time_limit(120s)
  var rng = random.new(each(0..1000))
  (saved, flights) = crowded_day(edit rng)
  kept = settle(saved, flights, [], usual_rules(), Period {}).kept
  for flight in flights { expect kept.count(trip => trip.has(flight, :work)) <= 1 }

  wanted = saved.flat_map(trip => nearest_of(trip, flights) else [])
  for before in saved {
    flown = kept.first_where(trip => trip.number == before.number).map(trip => trip.flights(:work))
    others = kept.filter(trip => trip.number != before.number)
    free = flights.filter(flight => not others.any(trip => trip.has(flight, :work)))
    nearest = nearest_of(before, flights) else {
      expect flown is none
      continue
    }

    if not can_work(nearest) {
      has_rival = nearest.any(flight => wanted.count(other => other == flight) > 1)
      expect flown is none or has_rival
    } else if nearest == before.flights(:work) {
      expect flown == nearest
    } else if nearest.any(flight => before.has(flight, :work) and not free.has(flight)) {
      expect flown is none  // A leg that's scheduled as saved follows no other flight.
    } else if nearest_of(before, free) is some(nearest_free) and can_work(nearest_free) {
      expect flown == nearest_free
    }
  }
}
