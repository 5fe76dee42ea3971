// Decides whether a finished trip is legal. The search has its own account of the limits, and this
// one has the last word.
import ./rules { Rules, reports_in }
import ./schedule { Flight }
import ./trips { Duty, Trip }

// The settings that a trip can break, and their names in the rules.
pub table Setting   | path: Str {
  bases             | "bases"
  min_connection    | "connection.min_minutes"
  min_connection_at | "connection.min_minutes_at"
  max_connection    | "connection.max_minutes"
  duty_length       | "duty.max_minutes"
  shorter_duty      | "duty.shorter"
  duty_flying       | "duty.max_flying_minutes"
  duty_flights      | "duty.max_flights"
  min_rest          | "rest.min_minutes"
  max_rest          | "rest.max_minutes"
  rest_after_duty   | "rest.at_least_previous_duty"
  trip_length       | "trip.max_minutes"
  trip_duties       | "trip.max_duties"
  trip_flying       | "trip.max_flying_minutes"
}

pub fn is_legal(trip: Trip, rules: Rules) -> Bool {
  claim result == (is_round_trip(trip, rules) and meets_limits(trip, rules))

  if trip.first().first().from != trip.base or trip.last().last().to != trip.base { return false }
  if not trip.duties.all(duty => is_unbroken(duty)) { return false }
  for i in 1..trip.duties.size {
    airport = trip.duties[i - 1].last().to
    if airport != trip.duties[i].first().from or airport == trip.base { return false }
  }

  broken_setting(trip, rules) is none
}

fn is_unbroken(duty: Duty) -> Bool {
  claim result == has_no_jump(duty)

  for i in 1..duty.legs.size {
    if duty.legs[i - 1].flight.to != duty.legs[i].flight.from { return false }
  }

  true
}

// Returns one of the settings that a trip breaks.
pub fn broken_setting(trip: Trip, rules: Rules) -> Setting? {
  claim (result is none) == (rules.bases.has(trip.base) and meets_limits(trip, rules))

  if not rules.bases.has(trip.base) { return :bases }
  for i, duty in trip.duties {
    invariant every done in trip.duties[..i] { duty_meets_limits(done, rules) }

    if broken_by_duty(duty, rules) is some(setting) { return setting }
  }

  for i in 1..trip.duties.size {
    broken = broken_by_layover(trip.duties[i - 1], trip.duties[i], rules)
    if broken is not none { return broken }
  }

  if trip.duties.size > rules.trip.max_duties { return :trip_duties }
  if trip.minutes_away(rules) > rules.trip.max_minutes { return :trip_length }
  if not is_within(trip.leg_minutes(:work), rules.trip.max_flying_minutes) { return :trip_flying }
  none
}

fn broken_by_duty(duty: Duty, rules: Rules) -> Setting? {
  claim (result is none) == duty_meets_limits(duty, rules)

  for i in 1..duty.legs.size {
    inbound = duty.legs[i - 1].flight
    outbound = duty.legs[i].flight
    if broken_by_connection(inbound, outbound, rules) is some(setting) { return setting }
    if not is_within(outbound.departs - inbound.arrives, rules.connection.max_minutes) {
      return :max_connection
    }
  }

  if duty.minutes(rules) > rules.duty.max_minutes { return :duty_length }
  if duty.minutes(rules) > rules.max_duty_from(duty.first()) { return :shorter_duty }
  if not is_within(duty.leg_minutes(:work), rules.duty.max_flying_minutes) { return :duty_flying }
  if not is_within(duty.leg_count(:work), rules.duty.max_flights) { return :duty_flights }
  none
}

fn broken_by_layover(before: Duty, after: Duty, rules: Rules) -> Setting? {
  claim (result is none) == rest_meets_limits(before, after, rules)

  rest = before.rest_before(after, rules)
  if rest < rules.rest.min_minutes { return :min_rest }
  if not is_within(rest, rules.rest.max_minutes) { return :max_rest }
  if rules.rest.at_least_previous_duty and rest < before.minutes(rules) { return :rest_after_duty }
  broken_by_connection(before.last(), after.first(), rules)
}

fn broken_by_connection(inbound: Flight, outbound: Flight, rules: Rules) -> Setting? {
  if outbound.departs - inbound.arrives >= rules.connection.min_at(inbound.to) { return none }
  if rules.connection.min_minutes_at.has(inbound.to) { :min_connection_at } else { :min_connection }
}

pub fn is_within(amount: Int, limit: Int?) -> Bool { limit is not some(most) or amount <= most }

// What follows says what legal means, in terms of the times and settings as they were supplied.

// The crew leaves from its base, goes from airport to airport, and next rests there when it's done.
pub spec fn is_round_trip(trip: Trip, rules: Rules) -> Bool {
  duties = trip.duties
  rules.bases.has(trip.base)
    and opener(duties[0]).from == trip.base
    and closer(duties[duties.size - 1]).to == trip.base
    and (every duty in duties { has_no_jump(duty) })
    and every i in 1..duties.size {
      closer(duties[i - 1]).to == opener(duties[i]).from and opener(duties[i]).from != trip.base
    }
}

spec fn has_no_jump(duty: Duty) -> Bool {
  every i in 1..duty.legs.size { duty.legs[i - 1].flight.to == duty.legs[i].flight.from }
}

pub spec fn meets_limits(trip: Trip, rules: Rules) -> Bool {
  duties = trip.duties
  duties.size <= rules.trip.max_duties
    and span(opener(duties[0]), closer(duties[duties.size - 1]), rules) <= rules.trip.max_minutes
    and at_most(duties.sum(duty => flying(duty)), rules.trip.max_flying_minutes)
    and (every duty in duties { duty_meets_limits(duty, rules) })
    and every i in 1..duties.size { rest_meets_limits(duties[i - 1], duties[i], rules) }
}

// Rides count toward a duty's length as worked flights do, but not toward its flying.
spec fn duty_meets_limits(duty: Duty, rules: Rules) -> Bool {
  legs = duty.legs
  length = span(opener(duty), closer(duty), rules)
  length <= rules.duty.max_minutes
    and (every window in rules.duty.shorter {
      if reports_in(window, opener(duty), rules) { length <= window.max_minutes }
    })
    and at_most(flying(duty), rules.duty.max_flying_minutes)
    and at_most(legs.count(leg => leg.role == :work), rules.duty.max_flights)
    and every i in 1..legs.size {
      leaves_time_to_connect(legs[i - 1].flight, legs[i].flight, rules)
        and at_most(
          legs[i].flight.departs - legs[i - 1].flight.arrives,
          rules.connection.max_minutes,
        )
    }
}

spec fn rest_meets_limits(before: Duty, after: Duty, rules: Rules) -> Bool {
  on_ground = opener(after).departs - closer(before).arrives
  rest = on_ground - rules.duty.release_minutes - rules.duty.report_minutes
  leaves_time_to_connect(closer(before), opener(after), rules)
    and rest >= rules.rest.min_minutes
    and at_most(rest, rules.rest.max_minutes)
    and if rules.rest.at_least_previous_duty { rest >= span(opener(before), closer(before), rules) }
}

spec fn leaves_time_to_connect(inbound: Flight, outbound: Flight, rules: Rules) -> Bool {
  needed = rules.connection.min_minutes_at.get(inbound.to) else rules.connection.min_minutes
  inbound.arrives + needed <= outbound.departs
}

pub spec fn span(first: Flight, last: Flight, rules: Rules) -> Int {
  rules.duty.report_minutes + (last.arrives - first.departs) + rules.duty.release_minutes
}

pub spec fn flying(duty: Duty) -> Int {
  duty.legs.sum(leg => if leg.role == :work { leg.flight.arrives - leg.flight.departs } else { 0 })
}

pub spec fn opener(duty: Duty) -> Flight { duty.legs[0].flight }
pub spec fn closer(duty: Duty) -> Flight { duty.legs[duty.legs.size - 1].flight }

spec fn at_most(amount: Int, limit: Int?) -> Bool {
  if limit is some(most) { amount <= most }
}

// No crew has to be on two aircraft at once: each leg lands before any later one of its duty
// leaves.
pub proof fn legs_never_overlap(duty: Duty, rules: Rules, earlier: Int, later: Int) {
  require duty_meets_limits(duty, rules), 0 <= earlier < later < duty.legs.size
  claim duty.legs[earlier].flight.arrives <= duty.legs[later].flight.departs

  if earlier < later - 1 { legs_never_overlap(duty, rules, earlier, later - 1) }
}

// Between any leg and any leg of a later duty, the crew has had at least its minimum rest.
pub proof fn rest_is_never_cut(trip: Trip, rules: Rules, earlier: Int, later: Int) {
  require meets_limits(trip, rules), 0 <= earlier < later < trip.duties.size
  claim every before in trip.duties[earlier].legs {
    every after in trip.duties[later].legs {
      before.flight.arrives + rules.rest.min_minutes <= after.flight.departs
    }
  }

  legs_are_inside(trip.duties[earlier], rules)
  legs_are_inside(trip.duties[later], rules)
  if earlier < later - 1 { rest_is_never_cut(trip, rules, earlier, later - 1) }
}

proof fn legs_are_inside(duty: Duty, rules: Rules) {
  require duty_meets_limits(duty, rules)
  claim every leg in duty.legs {
    opener(duty).departs <= leg.flight.departs and leg.flight.arrives <= closer(duty).arrives
  }

  prove every i in 1..duty.legs.size { opener(duty).arrives <= duty.legs[i].flight.departs }
}
