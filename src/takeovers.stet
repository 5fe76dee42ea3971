// Drops a route if one other crew rides all that it works, and can work that instead. Selection
// leaves some in, since an awarded trip never gets back a flight that it was only going to ride.
import ./detours
import ./network { Network, Route, Step, worked }
import ./plans { can_take_over }
import ./rules { Rules }
import ./trips { Trip }

// The routes that this returns work the same flights, and cost no more.
pub fn apply(network: Network, routes: [Route]) -> List<Route> {
  // Routes only lose rides from here on, so this never leaves a rider out.
  var riders = List.filled(network.flights.size, List<Int>())
  for i, route in routes {
    for step in route {
      if step.role == :ride { riders[step.flight].push(i) }
    }
  }

  // A dropped route is left empty. One takeover can allow another, so this goes on until none does.
  var left = copy routes, has_changed = true
  while has_changed {
    has_changed = false
    for i in 0..left.size {
      first = worked(left[i]).first() else continue
      for rider in riders[first] {
        left[rider] = take_over(network, left[rider], left[i]) else continue
        left[i].clear()
        has_changed = true
        break
      }
    }
  }

  left.filter(route => not route.is_empty())
}

// A route that the rider can take in place of both, or none if it would break a limit or cost more.
fn take_over(network: Network, rider: [Step], route: [Step]) -> Route? {
  taken = worked(route)
  if not taken.all(flight => rider.any(step => step.flight == flight and step.role == :ride)) {
    return none
  }

  both = rider.map(step => if taken.has(step.flight) { Step { ..step, role: :work } } else { step })
  detours.remove(network, both, budget: network.cost(rider) + network.cost(route))
}

// Kept crews take over new trips too, but only on the journeys that were published. Returns the
// kept trips, and then the new ones that are left.
pub fn by_kept_crews(kept: [Trip], added: [Trip], rules: Rules) -> List<Trip> {
  var crews = copy kept, left = copy added
  loop {
    var needed = List<Trip>()
    for trip in left {
      if edit crews.first_where(crew => can_take_over(crew, trip, rules)) is some(rider) {
        rider = rider.taking_over(trip.flights(:work))
      } else {
        needed.push(trip)
      }
    }

    if needed.size == left.size { return crews + left }
    left = needed
  }
}
