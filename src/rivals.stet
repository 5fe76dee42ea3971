// Retimes the published trips, and decides who gets a flight that two of them would work.
import ./bids { Ranking, Work, work_of }
import ./keeping
import ./legality
import ./period { Period }
import ./retiming { Timetable, are_retimings, is_retiming }
import ./rules { Rules }
import ./schedule { Flight }
import ./trips { Trip }

// `retimed` has every saved trip at today's times, and `kept` has those that can still be flown.
pub data Settled { retimed: List<Trip>, kept: List<Trip> }

// `flights` is the whole schedule, past or not.
pub fn settle(
  saved: [Trip],
  flights: [Flight],
  blocked: [Flight],
  rules: Rules,
  period: Period,
) -> Settled {
  claim are_retimings(result.retimed, saved)

  timetable = Timetable(flights)
  nearest = saved.map(trip => timetable.retime(trip, (_, _) => true))
  ranking = Ranking(work_of(nearest, saved))
  contest = Contest { saved, flights, blocked, rules, period, timetable, ranking }

  // Handing out flights ends any deadlock. Crews that it had shut out then get to bid again.
  var settled = contest.keep(contest.opening(nearest))
  for _ in 0..2 {
    contest.run_rounds(edit settled)
    contest.hand_out_free_flights(edit settled, nearest)
  }

  settled
}

// A crew is known by its saved trip's position.
type Contest {
  saved: [Trip],
  flights: [Flight],
  blocked: [Flight],
  rules: read Rules,
  period: Period,
  timetable: read Timetable,
  ranking: read Ranking,
}

fn Contest.keep(self, take retimed: List<Trip>) -> Settled {
  kept = keeping.keep(retimed, @flights, @blocked, @rules, @period)
  Settled { retimed, kept }
}

fn Settled.kept_numbers(self) -> Set<Int> { Set.of(@kept.map(trip => trip.number)) }

// A crew that isn't kept only holds its past flights against others. More work is left out, since
// a rider gives that up to a crew that was published to work it.
fn Contest.held_work(self, settled: Settled) -> List<Work> {
  kept = settled.kept_numbers()
  work_of(settled.retimed, @saved).filter(work => {
    kept.has(@saved[work.crew].number) or @period.is_past(work.flight)
  })
}

// A schedule may omit the past, so a past leg starts out as flown if a nearer leg wants its flight.
// Otherwise two crews could be dropped just for following each other's later flights.
fn Contest.opening(self, nearest: [Trip]) -> List<Trip> {
  claim are_retimings(result, @saved)

  beaten = @ranking.losers(work_of(nearest, @saved))
  flown = Set.of(beaten.map(work => work.saved).filter(saved => @period.is_past(saved)))
  @saved.map(trip => @timetable.retime(trip, (saved, _) => not flown.has(saved)))
}

// Crews that stand in each other's way would win and lose their flights by turns, for ever. So
// after this many rounds no bid is withdrawn, and the flights that this leaves free are handed out
// later.
const open_rounds = 12

// In each round, every crew follows the nearest flights that it can win. That changes which crews
// are kept, and so which flights are held. It ends when nobody moves.
fn Contest.run_rounds(self, edit settled: Settled) {
  proved require are_retimings(settled.retimed, @saved)
  claim are_retimings(settled.retimed, @saved)

  var winners = @ranking.winners([]), round = 0
  loop {
    held = @held_work(settled)
    if round < open_rounds { winners = @ranking.winners(held) } else { winners.add(held) }
    next = List.filled_by(@saved.size, crew => {
      @choose_trip(crew, settled.retimed[crew], (saved, flight) => winners.can_win(saved, flight))
    })

    if next == settled.retimed { return }
    settled = @keep(next)
    round += 1
  }
}

// A crew's trip on the nearest flights that it may have. If it can't fly those, it stays on its
// `present` ones if it may, and otherwise takes no second choice. But a leg that was saved as past
// has to, since it would count as flown.
fn Contest.choose_trip(
  self,
  crew: Int,
  present: Trip,
  may_have: fn(Flight, Flight) -> Bool,
) -> Trip {
  proved require 0 <= crew < @saved.size, is_retiming(present, @saved[crew])
  claim is_retiming(result, @saved[crew])

  trip = @timetable.retime(@saved[crew], may_have)
  if legality.is_legal(trip, @rules) { return trip }

  may_stay = work_of([present], [@saved[crew]]).all(work => {
    choices = @timetable.near(work.saved).filter(flight => may_have(work.saved, flight))
    if choices.is_empty() { work.flight == work.saved } else { choices.has(work.flight) }
  })

  if may_stay and legality.is_legal(present, @rules) { return present }
  @timetable.retime(@saved[crew], (saved, flight) => {
    may_have(saved, flight)
      and (@period.is_past(saved) or not @ranking.is_second_choice(saved, flight))
  })
}

// Each crew that has lost a flight follows the nearest that are free. Those that no other such crew
// outbids go first. If none of them can, it's the first by number that isn't kept yet.
fn Contest.hand_out_free_flights(self, edit settled: Settled, nearest: [Trip]) {
  proved require are_retimings(settled.retimed, @saved)
  claim are_retimings(settled.retimed, @saved)

  var tried = List<List<Trip>>()
  loop {
    hopes = @on_free_flights(settled, nearest)
    movers = List.filled_by(hopes.size, i => i).filter(i => hopes[i] != settled.retimed[i])
    moves = movers.map(crew => hopes[crew])
    if moves.is_empty() or tried.has(moves) { return }
    tried.push(moves)

    (outbid, kept) = (@outbid_crews(@keep(hopes)), settled.kept_numbers())
    var has_moved = false
    for crew in movers.sorted_by(crew => (outbid.has(crew), kept.has(@saved[crew].number))) {
      if has_moved and outbid.has(crew) { break }
      var retimed = settled.retimed
      retimed[crew] = hopes[crew]
      trial = @keep(retimed)
      if @outbid_crews(trial).is_empty() and trial.kept_numbers().has_all(settled.kept_numbers()) {
        (settled, has_moved) = (trial, true)
      }
    }
  }
}

fn Contest.on_free_flights(self, settled: Settled, nearest: [Trip]) -> List<Trip> {
  proved require are_retimings(settled.retimed, @saved)
  claim are_retimings(result, @saved)

  winners = @ranking.winners(@held_work(settled))
  List.filled_by(@saved.size, crew => {
    present = settled.retimed[crew]
    if present == nearest[crew] { return present }
    @choose_trip(crew, present, (saved, flight) => winners.is_free_for(saved, flight))
  })
}

// The crews that would be a flight's second working crew.
fn Contest.outbid_crews(self, settled: Settled) -> Set<Int> {
  Set.of(@ranking.losers(@held_work(settled)).map(work => work.crew))
}
