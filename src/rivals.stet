// Retimes the published trips, and decides who gets a flight that two of them would work.
import ./keeping
import ./legality
import ./period { Period }
import ./retiming { Timetable, are_retimings }
import ./rules { Rules }
import ./schedule { Flight }
import ./trips { Trip }

// `published` has every saved trip at today's times, and `kept` has those that can still be flown.
pub data Settled { published: List<Trip>, kept: List<Trip> }

// A crew that can't be kept holds no flight against another. Only `keep` knows which those are, so
// it's asked again after each change.
pub fn settle(
  saved: [Trip],
  flights: [Flight],
  stranded: [Flight],
  rules: Rules,
  period: Period,
) -> Settled {
  claim are_retimings(result.published, saved, period)

  timetable = Timetable(flights, period)
  contest = Contest { saved, flights, stranded, rules, period, timetable }
  nearest = contest.keep(saved.map(trip => timetable.retime(trip, Set())))
  beaten = contest.beaten_bids(nearest)
  if beaten.is_empty() { return nearest }

  // A beaten leg follows nothing for now, so that its second choice can't beat another's first.
  var barred = List.filled(saved.size, Set<Flight>())
  for bid in beaten { barred[bid.crew].extend(timetable.near(bid.saved)) }
  var settled = contest.keep(List.filled_by(saved.size, i => timetable.retime(saved[i], barred[i])))

  // A loser holds the flights that it did win until it has had its turn to find the others.
  losers = Set.of(beaten.map(bid => bid.crew)).keys().sorted()
  contest.retry(edit settled, losers, holding: nearest.kept_numbers())
  contest.retry(edit settled, losers, holding: Set())
  settled
}

// A crew is known by its saved trip's position.
type Contest {
  saved: [Trip],
  flights: [Flight],
  stranded: [Flight],
  rules: read Rules,
  period: Period,
  timetable: read Timetable,
}

fn Contest.keep(self, take published: List<Trip>) -> Settled {
  kept = keeping.keep(published, @flights, @stranded, @rules, @period)
  Settled { published, kept }
}

// A crew would work `flight` in place of the one that was `saved`.
data Bid { crew: Int, saved: Flight, flight: Flight }

// Returns the bids for flights to which a kept crew's saved departure is nearer. No two crews were
// saved as working one departure, so a leg that hasn't moved is never beaten.
fn Contest.beaten_bids(self, settled: Settled) -> List<Bid> {
  var bids = List<Bid>()
  for crew, trip in settled.published {
    saved = @saved[crew].flights(:work)
    for i, flight in trip.flights(:work) { bids.push(Bid { crew, saved: saved[i], flight }) }
  }

  bids.sort_by(bid => (retiming.shift(bid.saved, bid.flight), bid.saved.departs))
  kept = settled.kept_numbers()
  var won = Set<Flight>(), beaten = List<Bid>()
  for bid in bids {
    if won.has(bid.flight) {
      beaten.push(bid)
    } else if kept.has(@saved[bid.crew].number) {
      won.add(bid.flight)
    }
  }

  beaten
}

// Each loser in turn follows the nearest flights that aren't the work of another trip that's kept
// or `holding`. It gets them if that costs no kept crew its trip or its work.
fn Contest.retry(self, edit settled: Settled, losers: [Int], holding: Set<Int>) {
  proved require are_retimings(settled.published, @saved, @timetable.period)
  claim are_retimings(settled.published, @saved, @timetable.period)

  var has_changed = true
  while has_changed {
    has_changed = false
    for crew in losers {
      var others = holding.union(settled.kept_numbers())
      others.retain(number => number != @saved[crew].number)
      trip = @timetable.retime(@saved[crew], Set.of(settled.work_of(others)))
      if trip == settled.published[crew] or not legality.is_legal(trip, @rules) { continue }

      var published = settled.published
      published[crew] = trip
      trial = @keep(published)
      work = trial.work_of(trial.kept_numbers())
      if Set.of(work).size == work.size and trial.kept_numbers().has_all(settled.kept_numbers()) {
        (settled, has_changed) = (trial, true)
      }
    }
  }
}

fn Settled.kept_numbers(self) -> Set<Int> { Set.of(@kept.map(trip => trip.number)) }

// More work is left out, since a rider gives that up to a crew that was published to work it.
fn Settled.work_of(self, numbers: Set<Int>) -> List<Flight> {
  @published.filter(trip => numbers.has(trip.number)).flat_map(trip => trip.flights(:work))
}
