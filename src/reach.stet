// Finds exactly which flights can be covered.
//
// A crew may ride every leg but one, so a flight that's short enough to work can be covered if any
// trip that keeps the limits on time passes through it. The same goes for that trip's other legs,
// so they all get crews, and are safe to ride. So this search can ignore roles and costs, and is
// cheap enough to leave nothing out.
import ./legality { is_within }
import ./network { Clocks, Network, Route, Step }
import ./rules { Rules }
import ./schedule { Flight }
import ./trail { Partial, Trail }

pub table Obstacle | explanation: Str {
  too_long         | "too long for one crew"
  out_of_reach     | "no crew can get there and fly it within the limits"
  no_way_home      | "its crew couldn't get back to base within the limits"
}

// For each flight, a legal route that works it and rides the other legs, or why there's none.
pub type Finding = route(Route) | blocked(Obstacle)

// Tuned on test/islands.py. With fewer, ordinary schedules get other routes for no gain in speed.
const usual_crowd = 32

// A `crowd` of scouts on one flight is as many as go unthinned. That doesn't change what's covered.
pub fn survey(network: Network, crowd: Int = usual_crowd) -> List<Finding> {
  var findings = network.flights.map(flight => {
    Finding.blocked(if can_be_worked(flight, network.rules) { :out_of_reach } else { :too_long })
  })

  for base in network.rules.bases {
    while cover_more(network, base, crowd, edit findings) {}
  }

  findings
}

fn can_be_worked(flight: Flight, rules: Rules) -> Bool {
  minutes = flight.minutes()
  rules.duty.report_minutes + minutes + rules.duty.release_minutes <= rules.duty.max_minutes
    and is_within(minutes, rules.duty.max_flying_minutes)
    and is_within(minutes, rules.trip.max_flying_minutes)
}

// `needy` counts the legs so far that have no route yet.
data Scout { clocks: Clocks, needy: Int }

// Finds routes for some more flights. It returns false only if this base can cover no more.
fn cover_more(network: Network, base: Str, crowd: Int, edit findings: [Finding]) -> Bool {
  trail = explore(network, base, crowd, findings)
  var has_found = false
  for at, partial in trail.partials {
    last = partial.step.flight
    if findings[last] is :blocked(_) { findings[last] = :blocked(:no_way_home) }
    if partial.state.needy == 0 or network.flights[last].to != base { continue }

    route = trail.route(at)
    for i, step in route {
      if findings[step.flight] is :route(_) { continue }
      var own = route
      own[i].role = :work
      findings[step.flight] = :route(own)
      has_found = true
    }
  }

  has_found
}

fn explore(network: Network, base: Str, crowd: Int, findings: [Finding]) -> Trail<Scout> {
  var trail = Trail<Scout>.new(), front = List<Partial<Scout>>()
  for flight, finding in findings {
    front.clear()
    if finding is not :blocked(:too_long) {
      gather(network, base, trail, flight, edit front)
      for edit partial in front { partial.state.needy += Int(finding is :blocked(_)) }
      if front.size > crowd { front = thinned(front) }
    }

    trail.add_flight(front)
  }

  trail
}

// Puts in `front` every way to be on this flight, except those that another outdoes.
fn gather(
  network: Network,
  base: Str,
  trail: Trail<Scout>,
  flight: Int,
  edit front: List<Partial<Scout>>,
) {
  connection = Step { flight, role: :ride, begins_duty: false }
  opening = Step { flight, role: :ride, begins_duty: true }
  for inbound in network.connecting(flight) {
    for parent in trail.start(inbound)..trail.end(inbound) {
      state = trail.partials[parent].state
      if network.can_connect(state.clocks, flight) {
        offer(edit front, Partial { state, step: connection, parent })
      }
    }
  }

  if network.flights[flight].from == base {
    clocks = network.begin_trip(flight) else return
    state = Scout { clocks, needy: 0 }
    return offer(edit front, Partial { state, step: opening, parent: none })
  }

  // Few of these outdo all the others, so it's quicker to compare them among themselves first.
  var rested = List<Partial<Scout>>()
  for inbound in network.resting(flight) {
    for parent in trail.start(inbound)..trail.end(inbound) {
      before = trail.partials[parent].state
      clocks = network.lay_over(before.clocks, inbound, flight) else continue
      offer(edit rested, Partial { state: Scout { ..before, clocks }, step: opening, parent })
    }
  }

  for partial in rested { offer(edit front, partial) }
}

fn offer(edit front: List<Partial<Scout>>, candidate: Partial<Scout>) {
  if front.any(kept => kept.state.outdoes(candidate.state)) { return }
  front.retain(kept => not candidate.state.outdoes(kept.state))
  front.push(candidate)
}

fn Scout.outdoes(self, other: Scout) -> Bool {
  @needy >= other.needy and @clocks.are_as_free_as(other.clocks)
}

// Where flights are short and frequent, there are hundreds of ways to trade time for one more needy
// leg. Those only save passes, so a scout can go if a freer one has any needy leg at all.
fn thinned(front: [Partial<Scout>]) -> List<Partial<Scout>> {
  front.filter(partial => {
    least = Scout { ..partial.state, needy: min(partial.state.needy, 1) }
    not front.any(other => other.state != partial.state and other.state.outdoes(least))
  })
}
