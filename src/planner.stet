// Turns a schedule into a checked plan.
import ./detours
import ./drops { Dropped }
import ./network { Network, Route, score_trips }
import ./period { Period }
import ./plans { Plan }
import ./reach { Obstacle }
import ./retiming { are_retimings }
import ./rivals { Settled }
import ./rules { Rules }
import ./schedule { Flight }
import ./selection
import ./takeovers
import ./trips { Trip }

pub data OutOfNumbers { highest: Int }

pub data Outcome {
  plan: Plan,
  obstacles: Map<Flight, Obstacle>,  // Why each uncovered flight is uncovered.
  retimed: List<Trip>,               // Every saved trip at today's times, kept or not.
  dropped: List<Dropped>,
}

// The flights have to be in order of departure. The plan has passed both checks: that of the rules,
// in `Plan.of`, and that against the saved trips, in `drops.explain`.
pub fn make_plan(
  scheduled: [Flight],
  rules: Rules,
  period: Period = Period {},
  saved: [Trip] = [],
) -> Outcome {
  claim if succeeds {
    result.plan.flights == scheduled.filter(flight => not period.is_past(flight))
  }

  claim if succeeds {
    identical(result.plan.rules, rules) and result.plan.period == period
  }

  claim if succeeds { are_retimings(result.retimed, saved) }
  claim if saved.is_empty() { succeeds }

  flights = scheduled.filter(flight => not period.is_past(flight))
  network = Network(flights, rules)
  findings = reach.survey(network)
  var blocked = List<Flight>()
  for i, finding in findings {
    if finding is :blocked(_) { blocked.push(flights[i]) }
  }

  Settled { retimed, kept } = rivals.settle(saved, scheduled, blocked, rules, period)
  kept_work = Set.of(kept.flat_map(trip => trip.flights(:work)))
  var crewed = List<Int>(), reserves = List<Route>(), obstacles = Map<Flight, Obstacle>()
  for i, finding in findings {
    match finding {
      _ if kept_work.has(flights[i]) => crewed.push(i)
      :route(route) => reserves.push(route)
      :blocked(obstacle) => obstacles[flights[i]] = obstacle
    }
  }

  highest = saved.map(trip => trip.number).max() else 0
  trips = numbered(best_trips(network, reserves, crewed, kept), highest)
  plan = Plan.of(flights, rules, trips, period) catch flaw {
    panic("the search made a bad plan: {flaw}")
  }

  if plan.uncovered != obstacles.keys() { panic("a flight that had a route was left uncovered") }
  dropped = drops.explain(retimed, plan) catch flaw { panic("a published trip was lost: {flaw}") }
  Outcome { plan, obstacles, retimed, dropped }
}

// Returns the kept trips, which work the `crewed` flights, and new ones for the reserves' flights.
fn best_trips(network: Network, reserves: [Route], crewed: [Int], kept: [Trip]) -> List<Trip> {
  choices = selection.surcharges(network, reserves).map(surcharge => {
    var surcharged = copy network
    surcharged.surcharge = surcharge
    routes = selection.select(surcharged, reserves, crewed).map(route => {
      detours.remove(network, route, budget: network.cost(route))
        else panic("a selected route is legal")
    })

    added = takeovers.apply(network, routes).map(route => network.trip(route))
    takeovers.by_kept_crews(kept, added, network.rules)
  })

  choices.min_by(trips => score_trips(trips, network.rules))
    else panic("there's at least one search")
}

// Puts the trips in printed order, and numbers the new ones after the highest that was published.
fn numbered(take unsorted: List<Trip>, highest: Int) -> List<Trip> {
  claim if highest == 0 { succeeds }

  var trips = unsorted, number = highest
  trips.sort_by(
    trip => (trip.first().first().departs, trip.status == :new, trip.number, trip.base[..])
  )
  for edit trip in trips {
    if trip.status != :new { continue }
    number = number.checked_add(1) else fail OutOfNumbers { highest }
    trip.number = number
  }

  trips
}
