// Checks who gets each flight against a slow model, on days when flights share their numbers.
import random { Rng }
import ./keeping
import ./legality
import ./period { Period }
import ./planner { Outcome, make_plan }
import ./rivals
import ./rules { Rules }
import ./samples { at, moved, usual_rules }
import ./saved as saved_file
import ./schedule { Airport, Departure, Flight }
import ./trips { Leg, Trip }

data Day { saved: List<Trip>, flights: List<Flight>, rules: Rules, period: Period }

// Five crews fly to OSL and home, some by way of MAD. One that's on another's flight rides it.
fn disrupted_day(edit rng: Rng) -> Day {
  var saved = List<Trip>(), worked = Map<Departure, Flight>()
  for number in 1..=5 {
    var legs = List<Leg>(), from: Airport = "AMS", departs = at(0, 800) + 30 * rng.below(6)
    stops: List<Airport> = if rng.chance(0.5) { ["MAD", "OSL", "AMS"] } else { ["OSL", "AMS"] }
    for to in stops {
      name: Text = if rng.chance(0.3) { "A{number}" } else { "S" }
      flight = Flight { ..samples.flight(from, to, departs, 60), number: name }
      legs.push(Leg { flight, role: if worked.has(flight.departure()) { :ride } else { :work } })
      worked[flight.departure()] = flight
      (from, departs) = (to, flight.arrives + 30 * rng.between(1, 4))
    }

    saved.push(Trip { ..samples.trip([legs]), number })
  }

  var flights = Map<Departure, Flight>()
  for _, flight in worked {
    for chance in [0.8, 0.15] {
      now = moved(flight, if rng.chance(0.5) { 10 * rng.between(-7, 7) } else { 0 })
      if rng.chance(chance) { flights[now.departure()] = now }
    }
  }

  var rules = usual_rules()
  rules.duty.max_flights = rng.between(2, 3)
  Day {
    saved: saved.filter(trip => trip.leg_count(:work) > 0),
    flights: flights.values().sorted_by(flight => flight.departs),
    rules,
    period: if rng.chance(0.5) {
      Period { start: at(0, 800) + 10 * rng.below(36) }
    } else {
      Period {}
    },
  }
}

fn distance(saved: Flight, flight: Flight) -> Int { (flight.departs - saved.departs).abs() }

// The flights that a saved one may have become, nearest first.
fn Day.choices(self, saved: Flight) -> List<Flight> {
  near = @flights.filter(flight => {
    (flight.number, flight.from, flight.to) == (saved.number, saved.from, saved.to)
      and distance(saved, flight) <= 120
  })

  near.sorted_by(flight => (distance(saved, flight), flight.departs))
}

data Wish { crew: Int, leg: Int, saved: Leg, flight: Flight, is_first: Bool }

// The trips at today's times, supposing that those with these numbers are kept. Flights are handed
// out one at a time: first choices before the rest, and the nearest saved departure first.
fn Day.supposing(self, kept: [Int]) -> List<Trip> {
  var wishes = List<Wish>()
  for crew, trip in @saved {
    for leg, saved in trip.legs() {
      for i, flight in @choices(saved.flight) {
        wishes.push(Wish { crew, leg, saved, flight, is_first: i == 0 })
      }
    }
  }

  wishes.sort_by(wish => {
    (not wish.is_first, distance(wish.saved.flight, wish.flight), wish.saved.flight.departs)
  })

  @grant(wishes, kept)
}

fn Day.grant(self, wishes: [Wish], kept: [Int]) -> List<Trip> {
  var trips = @saved
  var placed = Set<(Int, Int)>()
  var held = Set<Flight>()
  for wish in wishes {
    is_work = wish.saved.role == :work
    if placed.has((wish.crew, wish.leg)) or (is_work and held.has(wish.flight)) { continue }

    placed.add((wish.crew, wish.leg))
    trips[wish.crew].duties[0].legs[wish.leg].flight = wish.flight
    holds = kept.has(trips[wish.crew].number) or @period.is_past(wish.flight)
    if is_work and holds { held.add(wish.flight) }
  }

  // A leg that was still to come takes no second choice in the past that its crew couldn't fly.
  misfit = wishes.first_where(wish => {
    not wish.is_first
      and not @period.is_past(wish.saved.flight)
      and @period.is_past(wish.flight)
      and trips[wish.crew].has(wish.flight, :work)
      and not legality.is_legal(trips[wish.crew], @rules)
  }) else return trips

  @grant(wishes.filter(wish => wish.saved != misfit.saved), kept)
}

// An outcome is fair if the trips that were supposed to be kept are just those that can then fly.
// This returns it if every guess leads there. Otherwise crews stand in each other's way, and
// rivals.tests has the rules for that.
fn Day.fair_outcome(self, blocked: [Flight]) -> List<Trip>? {
  flyable = List.filled_by(32, guess => {
    numbers = [1, 2, 3, 4, 5].filter(number => (guess & bit(number)) != 0)
    keeping.keep(@supposing(numbers), @flights, blocked, @rules, @period)
  })

  var guesses = List.filled_by(32, guess => guess)
  for _ in 0..32 {
    guesses = guesses.map(guess => flyable[guess].sum(trip => bit(trip.number)))
  }

  if Set.of(guesses).size == 1 { flyable[guesses[0]] } else { none }
}

// Whether two crews would work the same two flights. Each may then lose one to the other, and the
// trips' numbers decide.
fn Day.has_close_rivals(self) -> Bool {
  trips = @supposing([])
  trips.any(trip => trips.any(other => {
    other.number != trip.number
      and trip.flights(:work).count(flight => other.has(flight, :work)) > 1
  }))
}

fn bit(number: Int) -> Int { 1 << (number - 1) }

// A trip on the nearest flights that no other trip holds. A leg with none stays as saved.
fn Day.on_free_flights(self, saved: Trip, settled: rivals.Settled) -> Trip {
  held = settled.retimed.flat_map(other => {
    is_kept = settled.kept.any(trip => trip.number == other.number)
    other.flights(:work).filter(flight => {
      other.number != saved.number and (is_kept or @period.is_past(flight))
    })
  })

  legs = saved.legs().map(leg => {
    free = @choices(leg.flight).filter(flight => leg.role == :ride or not held.has(flight))
    Leg { ..leg, flight: free.first() else leg.flight }
  })

  Trip { ..samples.trip([legs]), number: saved.number }
}

fn journey(trip: Trip) -> (Int, List<Flight>) { (trip.number, trip.legs().map(leg => leg.flight)) }

test "the fair outcome's trips are kept, and no trip is told that a flight is gone if it's free" {
  set_time_limit(120s)
  var rng = random.new(each(0..8000))
  day = disrupted_day(edit rng)
  blocked = day.flights.filter(flight => flight.from == "MAD")
  settled = rivals.settle(day.saved, day.flights, blocked, day.rules, day.period)
  fair = day.fair_outcome(blocked) else return

  for i, trip in settled.retimed {
    on_free = day.on_free_flights(day.saved[i], settled)
    if settled.kept.any(kept => kept.number == trip.number) and journey(trip) != journey(on_free) {
      // It has found another flight, and can't go back to the one that it lost.
      expect not legality.is_legal(on_free, day.rules)
      return
    }

    for j, leg in trip.legs() {
      nearest = day.choices(day.saved[i].legs()[j].flight).first()
      expect day.flights.has(leg.flight) or nearest != on_free.legs()[j].flight
    }
  }

  // A crew that has lost a flight may be kept as well, on those that are left.
  expect day.has_close_rivals()
    or fair.all(trip => settled.kept.any(kept => journey(kept) == journey(trip)))
}

test "wherever the period starts, kept crews are on the schedule's flights, and one works each" {
  set_time_limit(120s)
  var rng = random.new(each(0..2000))
  day = disrupted_day(edit rng)
  Outcome { plan, retimed, .. } = make_plan(day.flights, day.rules, day.period, day.saved)

  left_out = retimed.filter(before => not plan.trips.any(trip => trip.number == before.number))
  flown = left_out.flat_map(trip => trip.flights(:work)).filter(leg => day.period.is_past(leg))
  worked = plan.trips.flat_map(trip => trip.flights(:work)) + flown
  expect Set.of(worked.map(flight => flight.identity())).size == worked.size

  var may_change = false
  for trip in plan.trips {
    expect legality.is_legal(trip, day.rules)
    for leg in trip.legs().filter(leg => not day.flights.has(leg.flight)) {
      expect day.period.is_past(leg.flight)
      for lost in day.choices(leg.flight) {
        expect leg.role == :work and worked.has(lost)
        if flown.has(lost) { may_change = true }
      }
    }
  }

  reread = saved_file.parse(saved_file.write(plan.trips, day.rules))
  again = make_plan(day.flights, day.rules, day.period, reread).plan.trips
  expect may_change
    or again == plan.trips.map(trip => Trip { ..trip, status: :kept, is_retimed: false })
}
