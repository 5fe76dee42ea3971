// Puts the saved trips at today's times, and decides who gets a flight that several would work.
//
// The rule is that each working leg follows the nearest flight that no better bid holds, and that a
// crew only holds flights if it's kept. src/bids.stet says which bid is better, and `choose_trip`
// what becomes of a crew that can't fly the result.
//
// That's circular, since whether a crew is kept depends on the flights that it gets. So `settle`
// searches for an outcome that meets the rule, in two steps:
// 1. Rounds of bidding, until nobody moves. On most days that's all it takes.
// 2. Crews may each lose a flight to another, so that none is kept and their flights are free. No
//    bid can settle that deadlock, so the free flights are handed out, a crew at a time.
//
// The past makes three exceptions, which are together at the end of this file. Nothing here is
// proved to meet the rule. src/fairness.tests compares it with a model, and `Plan.of` refuses a
// plan in which a flight has two crews.
import ./bids { Ranking, Work, work_of }
import ./keeping
import ./legality
import ./period { Period }
import ./retiming { Timetable, are_retimings, is_retiming }
import ./rules { Rules }
import ./schedule { Flight }
import ./trips { Trip }

// `retimed` has every saved trip at today's times, and `kept` has those that can still be flown.
pub data Settled { retimed: List<Trip>, kept: List<Trip> }

// Ending a deadlock changes who's kept, so the crews that it shut out get to bid again in a second
// pass. That two are enough is only measured: on 100,000 of fairness.tests' days, the second
// changed 79 outcomes, and a third changed none.
const passes = 2

// In an open round, a crew's earlier bids are forgotten. Crews in a deadlock would then win and
// lose by turns for ever, so after this many, every bid stands. Any number would end the rounds,
// but too few cut short a chain of crews that are making way for each other. On those same days,
// two rounds kept fewer trips six times, and each number that was tried from 3 to 100 kept as many
// as this.
const open_rounds = 12

// `flights` is the whole schedule, past or not, and no new trip can cover the `blocked` ones.
pub fn settle(
  saved: [Trip],
  flights: [Flight],
  blocked: [Flight],
  rules: Rules,
  period: Period,
) -> Settled {
  claim are_retimings(result.retimed, saved)

  timetable = Timetable(flights)
  nearest = saved.map(trip => timetable.retime(trip, (_, _) => true))
  ranking = Ranking(work_of(nearest, saved))
  contest = Contest { saved, flights, blocked, rules, period, timetable, ranking }

  var settled = contest.keep(contest.opening(nearest))
  for _ in 0..passes {
    contest.run_rounds(edit settled)
    contest.hand_out_free_flights(edit settled, nearest)
  }

  settled
}

// A crew is known by its saved trip's position.
type Contest {
  saved: [Trip],
  flights: [Flight],
  blocked: [Flight],
  rules: read Rules,
  period: Period,
  timetable: read Timetable,
  ranking: read Ranking,
}

fn Contest.keep(self, take retimed: List<Trip>) -> Settled {
  kept = keeping.keep(retimed, @flights, @blocked, @rules, @period)
  Settled { retimed, kept }
}

fn Settled.kept_numbers(self) -> Set<Int> { Set.of(@kept.map(trip => trip.number)) }

// More work is left out, since a rider gives that up to a crew that was published to work it.
fn Contest.held_work(self, settled: Settled) -> List<Work> {
  kept = settled.kept_numbers()
  work_of(settled.retimed, @saved).filter(work => {
    kept.has(@saved[work.crew].number) or @is_held_by_any_crew(work.flight)
  })
}

// In each round, every crew follows the nearest flights that it can win. That changes which crews
// are kept, and so which flights are held.
fn Contest.run_rounds(self, edit settled: Settled) {
  proved require are_retimings(settled.retimed, @saved)
  claim are_retimings(settled.retimed, @saved)

  var winners = @ranking.winners([]), round = 0
  loop {
    held = @held_work(settled)
    if round < open_rounds { winners = @ranking.winners(held) } else { winners.add(held) }
    next = List.filled_by(@saved.size, crew => {
      @choose_trip(crew, settled.retimed[crew], (saved, flight) => winners.can_win(saved, flight))
    })

    if next == settled.retimed { return }
    settled = @keep(next)
    round += 1
  }
}

// A crew's trip, on flights that it may have. It's the first of these that applies:
// 1. On the nearest flights, if it can fly those.
// 2. On its `present` ones, so that a crew isn't dropped for going back to a flight that it had
//    lost.
// 3. Without the second choices that it may decline. A leg then stays as saved, so the trip is
//    dropped for the flight that it lost, and not for one that was never its own.
fn Contest.choose_trip(
  self,
  crew: Int,
  present: Trip,
  may_have: fn(Flight, Flight) -> Bool,
) -> Trip {
  proved require 0 <= crew < @saved.size, is_retiming(present, @saved[crew])
  claim is_retiming(result, @saved[crew])

  nearest = @timetable.retime(@saved[crew], may_have)
  if legality.is_legal(nearest, @rules) { return nearest }
  if @can_stay(crew, present, may_have) { return present }
  @timetable.retime(@saved[crew], (saved, flight) => {
    may_have(saved, flight) and not @may_decline(saved, flight)
  })
}

// Whether the trip is legal, and each leg works a flight that it may have, or is as saved if it may
// have none.
fn Contest.can_stay(self, crew: Int, present: Trip, may_have: fn(Flight, Flight) -> Bool) -> Bool {
  has_its_flights = work_of([present], [@saved[crew]]).all(work => {
    choices = @timetable.near(work.saved).filter(flight => may_have(work.saved, flight))
    if choices.is_empty() { work.flight == work.saved } else { choices.has(work.flight) }
  })

  has_its_flights and legality.is_legal(present, @rules)
}

// Each crew that has lost a flight follows the nearest that are free. Those that no other such crew
// outbids go first. If none of them can, it's the first by number that isn't kept yet. This goes on
// until nobody wants to move, or the same moves come up again.
fn Contest.hand_out_free_flights(self, edit settled: Settled, nearest: [Trip]) {
  proved require are_retimings(settled.retimed, @saved)
  claim are_retimings(settled.retimed, @saved)

  var tried = List<List<Trip>>()
  loop {
    hopes = @on_free_flights(settled, nearest)
    movers = List.filled_by(hopes.size, i => i).filter(i => hopes[i] != settled.retimed[i])
    moves = movers.map(crew => hopes[crew])
    if moves.is_empty() or tried.has(moves) { return }
    tried.push(moves)

    (outbid, kept) = (@outbid_crews(@keep(hopes)), settled.kept_numbers())
    var has_moved = false
    for crew in movers.sorted_by(crew => (outbid.has(crew), kept.has(@saved[crew].number))) {
      if has_moved and outbid.has(crew) { break }
      var retimed = settled.retimed
      retimed[crew] = hopes[crew]
      trial = @keep(retimed)
      if @harms_nobody(trial, settled) { (settled, has_moved) = (trial, true) }
    }
  }
}

fn Contest.on_free_flights(self, settled: Settled, nearest: [Trip]) -> List<Trip> {
  proved require are_retimings(settled.retimed, @saved)
  claim are_retimings(result, @saved)

  winners = @ranking.winners(@held_work(settled))
  List.filled_by(@saved.size, crew => {
    present = settled.retimed[crew]
    if present == nearest[crew] { return present }
    @choose_trip(crew, present, (saved, flight) => winners.is_free_for(saved, flight))
  })
}

// Whether a move gives no flight two crews, and drops no trip that was kept before it.
fn Contest.harms_nobody(self, trial: Settled, before: Settled) -> Bool {
  @outbid_crews(trial).is_empty() and trial.kept_numbers().has_all(before.kept_numbers())
}

fn Contest.outbid_crews(self, settled: Settled) -> Set<Int> {
  Set.of(@ranking.losers(@held_work(settled)).map(work => work.crew))
}

// What follows is all that the past changes.

// A past flight has been flown, so the crew that wins it holds it even if its trip isn't kept.
fn Contest.is_held_by_any_crew(self, flight: Flight) -> Bool { @period.is_past(flight) }

// A leg that was saved as past counts as flown if it stays as saved, since a schedule may omit the
// past. So it can't decline a second choice: its trip would then pass for flown as saved.
fn Contest.may_decline(self, saved: Flight, flight: Flight) -> Bool {
  not @period.is_past(saved) and @ranking.is_second_choice(saved, flight)
}

// The trips before any bidding, on their nearest flights. But a leg that was saved as past starts
// out as flown if a better bid wants that flight. Otherwise, where the schedule omits the past, two
// crews could be dropped just for following each other's later flights.
fn Contest.opening(self, nearest: [Trip]) -> List<Trip> {
  claim are_retimings(result, @saved)

  beaten = @ranking.losers(work_of(nearest, @saved))
  flown = Set.of(beaten.map(work => work.saved).filter(saved => @period.is_past(saved)))
  @saved.map(trip => @timetable.retime(trip, (saved, _) => not flown.has(saved)))
}
