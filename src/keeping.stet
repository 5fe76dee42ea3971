// Decides which published trips can still be flown.
import ./legality
import ./period { Period }
import ./rules { Rules }
import ./schedule { Flight }
import ./trips { Trip }

// Returns every published trip that can be kept. The `blocked` flights are those that no new trip
// can cover, so a crew can only ride one if a kept crew works it, or takes it on as more work.
pub fn keep(
  retimed: [Trip],
  flights: [Flight],
  blocked: [Flight],
  rules: Rules,
  period: Period,
) -> List<Trip> {
  scheduled = Set.of(flights)
  legal = retimed.filter(trip => {
    not period.has_passed(trip)
      and trip.legs().all(leg => period.is_past(leg.flight) or scheduled.has(leg.flight))
      and legality.is_legal(trip, rules)
  })

  var aboard = Map.of(blocked, flight => (flight, List<Int>()))
  for crew, trip in legal {
    for leg in trip.legs() {
      if edit aboard.get(leg.flight) is some(crews) { crews.push(crew) }
    }
  }

  trips = legal.map(trip => Trip { ..trip, status: :kept })
  var search = Search { rules, trips, aboard, kept: List.filled(trips.size, none) }
  for flight in blocked { search.drop_stuck_riders(flight) }

  // Once a crew is kept, all its rides are covered, so nobody can need it to work anything else.
  // That's why keeping one trip never stands in the way of a later one.
  for crew, trip in trips {
    if search.kept[crew] is not none { continue }
    if not search.accept(Offer { crew, trip }, waiting: []) { search.drop_crew(crew) }
  }

  search.kept.filter_map(trip => trip)
}

// A crew is known by its trip's position. `aboard` lists the crews on each blocked flight, except
// those that have been dropped.
type Search { rules: Rules, trips: List<Trip>, aboard: Map<Flight, List<Int>>, kept: List<Trip?> }

// A way for a crew to fly its trip.
data Offer { crew: Int, trip: Trip }

// Keeps a crew as offered, and whichever others it takes to cover its rides and the `waiting`
// flights. If there's no way to, this changes nothing and returns false.
fn Search.accept(edit self, offer: Offer, waiting: [Flight]) -> Bool {
  before = replace(edit @kept[offer.crew], offer.trip)
  uncovered =
    Set.of(offer.trip.flights(:ride) + waiting).keys().filter(flight => not @is_covered(flight))

  // The flight with the fewest offers comes first, so that a dead end shows early.
  choices = uncovered.map(flight => @offers(flight))
  offers = choices.min_by(choice => choice.size) else return true
  for next in offers {
    if @accept(next, uncovered) { return true }
  }

  @kept[offer.crew] = before
  false
}

// Drops the crews that ride a flight if nobody could work it. `accept` would find that too, but
// only after trying every way to cover the flights that lead there.
fn Search.drop_stuck_riders(edit self, flight: Flight) {
  while @aboard.get(flight) is some([crew, ..]) and @offers(flight).is_empty() { @drop_crew(crew) }
}

fn Search.drop_crew(edit self, crew: Int) {
  legs = @trips[crew].legs()
  for leg in legs {
    if edit @aboard.get(leg.flight) is some(crews) { crews.retain(other => other != crew) }
  }

  for leg in legs { @drop_stuck_riders(leg.flight) }
}

fn Search.is_covered(self, flight: Flight) -> Bool {
  crews = @aboard.get(flight) else return true
  crews.any(crew => @kept[crew] is some(trip) and trip.has(flight, :work))
}

// The crews that could work a blocked flight. Its published crew has to come first, so that a
// rider only gets it if that crew can't be kept.
fn Search.offers(self, flight: Flight) -> List<Offer> {
  var offers = List<Offer>()
  for crew in @aboard.get(flight) else panic("only a blocked flight needs offers") {
    trip = @kept[crew] else @trips[crew]
    if trip.has(flight, :work) {
      offers.insert(0, Offer { crew, trip })
    } else {
      busier = trip.taking_over([flight])
      if legality.is_legal(busier, @rules) { offers.push(Offer { crew, trip: busier }) }
    }
  }

  offers
}
