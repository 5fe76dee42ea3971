import random { Rng }
import ./samples { at, flight, ride, trip, usual_rules, work }
import ./trips { Leg, Role }

// Crews went to OSL before the period. No new trip can reach the flights that bring them home.
const second_day = Period { start: at(1, 0) }
const to_cph = flight("OSL", "CPH", at(1, 800), 60)
const to_ams = flight("CPH", "AMS", at(1, 1000), 60)
const later = flight("CPH", "AMS", at(1, 1100), 60)

fn under_way(number: Int, legs: [(Role, Flight)]) -> Trip {
  home = legs.map(((role, flight)) => Leg { flight, role })
  Trip { ..trip([[work("AMS", "OSL", at(0, 800) + number, 60)], home]), number, status: :kept }
}

fn keep_blocked(published: [Trip], flights: [Flight], max_flights: Int) -> List<Trip> {
  var rules = usual_rules()
  rules.duty.max_flights = max_flights
  keep(published, flights, flights, rules, second_day)
}

test "a trip isn't kept if a leg that's still to come differs from every flight" {
  other = each(
    Flight { ..to_ams, number: "X" },
    Flight { ..to_ams, from: "LHR" },
    Flight { ..to_ams, to: "LHR" },
    Flight { ..to_ams, departs: to_ams.departs + 1 },
    Flight { ..to_ams, arrives: to_ams.arrives + 1 },
  )

  published = [under_way(1, [(:work, to_cph), (:work, to_ams)])]
  expect keep_blocked(published, [to_cph, other], 4).is_empty()
}

test "a crew works a flight that it was to ride if nobody else can, or else is dropped" {
  published = [under_way(1, [(:ride, to_cph), (:work, to_ams)])]
  expect keep_blocked(published, [to_cph, to_ams], 2)
    == [Trip { ..under_way(1, [(:work, to_cph), (:work, to_ams)]), status: :more_work }]
  expect keep_blocked(published, [to_cph, to_ams], 1).is_empty()
}

test "two crews that ride each other's flights are both kept as they are" {
  published: List<Trip> = [
    under_way(1, [(:ride, to_cph), (:work, to_ams)]),
    under_way(2, [(:work, to_cph), (:ride, to_ams)]),
  ]

  expect keep_blocked(published, [to_cph, to_ams], each(1, 2)) == published
}

test "crews share out the flights that they ride, so that all get home" {
  published = [
    under_way(1, [(:ride, to_cph), (:ride, later)]),
    under_way(2, [(:ride, to_cph), (:ride, to_ams)]),
    under_way(3, [(:ride, to_cph), (:ride, to_ams)]),
  ]

  kept = keep_blocked(published, [to_cph, to_ams, later], 1)
  expect kept.flat_map(trip => copy trip.flights(:work)[1..]) == [later, to_cph, to_ams]
}

// Crews that come home in three hops, with two flights to choose from for each.
fn homeward_crews(edit rng: Rng) -> (List<Trip>, List<Flight>) {
  flights = [0, 1].flat_map(i => [
    flight("OSL", "CPH", at(1, 800) + i, 60),
    flight("CPH", "MAD", at(1, 1000) + i, 60),
    flight("MAD", "AMS", at(1, 1200) + i, 60),
  ])

  var published = List<Trip>(), worked = Set<Flight>()
  for number in 1..=rng.between(2, 6) {
    var legs = List<(Role, Flight)>()
    for hop in 0..3 {
      leg = flights[3 * rng.below(2) + hop]
      works = rng.chance(0.3) and not worked.has(leg)
      if works { worked.add(leg) }
      legs.push((if works { :work } else { :ride }, leg))
    }

    published.push(under_way(number, legs))
  }

  (published, flights)
}

// The model tries every way to give each flight one of the crews on it, or none. It returns the
// numbers of the trips that can be flown in any of those ways.
fn flyable(published: [Trip], flights: [Flight], max_flights: Int) -> List<Int> {
  var ways: List<Map<Flight, Int>> = [Map()]
  for leg in flights {
    for way in copy ways {
      for trip in published {
        if not trip.legs().any(own => own.flight == leg) { continue }
        var crewed = way
        crewed[leg] = trip.number
        ways.push(crewed)
      }
    }
  }

  ways.retain(way => way.values().all(number => {
    legs = published[number - 1].last().legs
    way.values().count(other => other == number) <= max_flights and legs.all(leg => {
      way.get(leg.flight) is some(crew) and (leg.role == :ride or crew == number)
    })
  }))

  Set.of(ways.flat_map(way => way.values())).keys().sorted()
}

test "a trip is kept just if some way of sharing out the work lets it fly" {
  set_time_limit(120s)
  var rng = random.new(each(0..500))
  (published, flights) = homeward_crews(edit rng)
  max_flights = each(1, 2)
  kept = keep_blocked(published, flights, max_flights)
  expect kept.map(trip => trip.number) == flyable(published, flights, max_flights)
  for trip in kept {
    expect trip.last().leg_count(:work) <= max_flights
    expect trip.legs().all(leg => kept.count(other => other.has(leg.flight, :work)) == 1)
  }
}

// Two crews set out each day. Either could work the next day's hop, but nobody can work the first.
test "a long chain of drops is found without trying every choice along it" {
  var published = List<Trip>(), rules = usual_rules()
  rules.duty.max_flights = 1
  for day in reverse 0..100 {
    for i in 0..2 {
      published.push(trip([
        [work("AMS", "OSL", at(day, 800) + i, 60), ride("OSL", "OSL", at(day, 1000), 60)],
        [ride("OSL", "OSL", at(day + 1, 1000), 60)],
        [work("OSL", "AMS", at(day + 2, 800) + i, 60)],
      ]))
    }
  }

  hops = published.flat_map(trip => trip.flights(:ride))
  flights = hops + published.flat_map(trip => trip.flights(:work))
  expect keep(published, flights, [], rules, Period {}).size == 200
  expect keep(published, flights, hops, rules, Period {}).is_empty()
}
