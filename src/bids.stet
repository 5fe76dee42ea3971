// Ranks the saved legs that would work one flight. src/rivals.stet decides which of them bid.
import ./retiming
import ./schedule { Flight }
import ./trips { Trip }

// A crew would work `flight` in place of the one that was `saved`. A crew is known by its saved
// trip's position.
pub data Work { crew: Int, saved: Flight, flight: Flight }

pub fn work_of(retimed: [Trip], saved: [Trip]) -> List<Work> {
  var all = List<Work>()
  for crew, trip in retimed {
    was = saved[crew].flights(:work)
    for i, flight in trip.flights(:work) { all.push(Work { crew, saved: was[i], flight }) }
  }

  all
}

// The lowest bid wins: a first choice, then the nearest saved departure, and then the earlier. No
// two legs were saved as working one flight, so there are no ties, and a leg that hasn't moved is
// never outbid.
data Bid { is_second_choice: Bool, shift: Int, saved_departure: Int }

Bid is Ordered

// A leg's first choice is its nearest flight. Any other that it could follow is a second choice.
pub type Ranking { first_choices: Map<Flight, Flight> }

pub fn Ranking.new(nearest: [Work]) -> Ranking {
  Ranking { first_choices: Map.of(nearest, work => (work.saved, work.flight)) }
}

pub fn Ranking.is_second_choice(self, saved: Flight, flight: Flight) -> Bool {
  flight != saved and @first_choices.get(saved) != flight
}

fn Ranking.bid(self, saved: Flight, flight: Flight) -> Bid {
  Bid {
    is_second_choice: @is_second_choice(saved, flight),
    shift: retiming.shift(saved, flight),
    saved_departure: saved.departs,
  }
}

pub fn Ranking.winners(self, bidders: [Work]) -> Winners {
  from self

  var winners = Winners { ranking: self, best: Map() }
  winners.add(bidders)
  winners
}

// The work that would give a flight a second crew.
pub fn Ranking.losers(self, bidders: [Work]) -> List<Work> {
  winners = @winners(bidders)
  bidders.filter(work => not winners.can_win(work.saved, work.flight))
}

// The best bid so far for each flight.
pub type Winners { ranking: read Ranking, best: Map<Flight, Bid> }

pub fn Winners.add(edit self, bidders: [Work]) {
  for work in bidders {
    if @can_win(work.saved, work.flight) {
      @best[work.flight] = @ranking.bid(work.saved, work.flight)
    }
  }
}

// Whether a saved leg has won this flight, or would if it bid.
pub fn Winners.can_win(self, saved: Flight, flight: Flight) -> Bool {
  @best.get(flight) is not some(best) or @ranking.bid(saved, flight) <= best
}

// Whether it can have the flight without taking it from another leg.
pub fn Winners.is_free_for(self, saved: Flight, flight: Flight) -> Bool {
  @best.get(flight) is not some(best) or @ranking.bid(saved, flight) == best
}
