// Writes a plan and its warnings for people to read. Times are local to their airports.
import printf
import system
import unicode
import ./clock { Offset, length_text }
import ./drops { Dropped }
import ./pay { Cost }
import ./plans { Plan }
import ./reach { Obstacle }
import ./rules { Money, Rules }
import ./schedule { Flight }
import ./trips { Duty, Status, Trip }
import ./warnings { UnconfirmedLeg, Warning }

// `dropped` is none if no saved plan was given, and then trips aren't called kept or new.
pub fn write(plan: Plan, obstacles: Map<Flight, Obstacle>, dropped: List<Dropped>? = none) -> Text {
  var out = ""
  for trip in plan.trips {
    label = if dropped is none { "" } else { " ({status_label(trip.status, trip.is_retimed)})" }
    out.add("{trip_text("Trip {trip.number}{label}", trip, plan.rules)}\n")
  }

  if dropped is some(trips) and not trips.is_empty() {
    out.add("Dropped trips\n{trips.map(trip => dropped_text(trip)).join("")}\n")
  }

  if not plan.uncovered.is_empty() {
    rows = plan.uncovered.map(flight => {
      obstacle = obstacles.get(flight) else panic("only a flight with an obstacle is uncovered")
      flight_cells(flight, plan.rules) + ["{obstacle.explanation}"]
    })

    out.add("Uncovered flights\n{indented_table("  ", rows)}\n")
  }

  out.add(summary(plan))
  if dropped is some(trips) { out.add(tally(plan, trips.size)) }
  out
}

pub fn warning_line(warning: Warning, rules: Rules) -> LogLine {
  match warning {
    :unused_airport(airport) =>
      "crew-trips: warning: the rules name {airport}, but no flight goes to or from it"
    :missing_zones(airports) => system.unquoted_line(
      "crew-trips: warning: duty.shorter may be missed, since flights depart in UTC from airports "
        + "that aren't in time_zones: {airports.join(", ")}"
    )
    :unconfirmed_leg(leg) =>
      "crew-trips: warning: {system.unquoted_line(unconfirmed_text(leg, rules))}"
  }
}

fn unconfirmed_text(leg: UnconfirmedLeg, rules: Rules) -> Text {
  flight = leg.flight
  departs = time_at(flight.from, flight.departs, flight.from_offset, rules)
  "trip {leg.trip} counts {flight.number} from {flight.from} at {departs} as flown, "
    + "but it isn't scheduled as saved"
}

table status_label(status: Status, is_retimed: Bool) -> Str {
  :new       | _     => "new"
  :kept      | false => "kept"
  :kept      | true  => "retimed"
  :more_work | false => "more work"
  :more_work | true  => "retimed, more work"
}

fn dropped_text(trip: Dropped) -> Text {
  reason = match trip.reason {
    :unscheduled(flight) => "{flight.number} isn't scheduled as saved"
    :breaks(setting) => "it breaks {setting.path}"
    :rides_uncovered(flight) => "it rides {flight.number}, which is uncovered"
  }

  crew = if trip.crew_at is some(airport) { "; its crew is at {airport}" } else { "" }
  "  Trip {trip.number}: {printf.replace_control_chars(reason)}{crew}\n"
}

fn tally(plan: Plan, dropped: Int) -> Text {
  added = plan.trips.count(trip => trip.status == :new)
  kept = plan.trips.size - added
  "Trips: {kept.with_commas()} kept, {dropped.with_commas()} dropped, {added.with_commas()} new\n"
}

fn trip_text(name: Str, trip: Trip, rules: Rules) -> Text {
  cost = pay.cost(trip, rules)
  duties = trip.duties.size.with_noun("duty", "duties")
  away = length_text(trip.minutes_away(rules))
  var out = "{name} from {trip.base}: {duties}, {away} away, cost {money(cost.total())}\n"
  for i, duty in trip.duties {
    if i > 0 {
      rest = trip.duties[i - 1].rest_before(duty, rules)
      nights = pay.hotel_nights(rest).with_noun("hotel night")
      out.add("  Layover in {duty.first().from}: {length_text(rest)} rest, {nights}\n")
    }

    out.add(duty_text(i + 1, duty, rules))
  }

  out.add("  Pay {money(cost.wages)} for {length_text(cost.paid_minutes)}, ")
  out.add("allowance {money(cost.allowance)}, hotels {money(cost.hotels)}, ")
  out + "rides {money(cost.fares)}\n"
}

fn duty_text(number: Int, duty: Duty, rules: Rules) -> Text {
  report = time_at(duty.first().from, duty.report(rules), duty.first().from_offset, rules)
  release = time_at(duty.last().to, duty.release(rules), duty.last().to_offset, rules)
  lengths =
    "{length_text(duty.minutes(rules))} on duty, {length_text(duty.leg_minutes(:work))} flying"
  rows = duty.legs.map(leg => ["{leg.role.name}"] + flight_cells(leg.flight, rules))
  "  Duty {number}: report {report}, release {release}, {lengths}\n{indented_table("    ", rows)}"
}

fn flight_cells(flight: Flight, rules: Rules) -> List<Text> {
  [
    flight.number,
    "{flight.from} {time_at(flight.from, flight.departs, flight.from_offset, rules)}",
    "{flight.to} {time_at(flight.to, flight.arrives, flight.to_offset, rules)}",
    length_text(flight.minutes()),
  ]
}

fn time_at(airport: Str, minute: Int, written: Offset, rules: Rules) -> Text {
  clock.local_text(minute, rules.offset_at(airport, minute, written))
}

fn indented_table(indent: Str, rows: [List<Text>]) -> Text {
  unicode.format_table(rows, []).lines().map(line => "{indent}{line}\n").join("")
}

fn summary(plan: Plan) -> Text {
  costs = plan.trips.map(trip => pay.cost(trip, plan.rules))
  covered = plan.flights.size - plan.uncovered.size
  flights = "{covered.with_commas()} of {plan.flights.size.with_noun("flight")} covered"
  trips = plan.trips.size.with_noun("trip")
  nights = costs.sum(cost => cost.nights).with_noun("hotel night")
  rides = costs.sum(cost => cost.rides).with_noun("ride")
  parts = [
    "pay {total(costs, cost => cost.wages)}",
    "allowance {total(costs, cost => cost.allowance)}",
    "hotels {total(costs, cost => cost.hotels)}",
    "rides {total(costs, cost => cost.fares)}",
  ].join(", ")

  "{flights} by {trips}, with {nights} and {rides}\n"
    + "Total cost {total(costs, cost => cost.total())}: {parts}\n"
}

// One trip's cost fits in Money, but that of all the trips need not.
fn total(costs: [Cost], part: fn(Cost) -> Money) -> Text {
  cents = costs.sum(cost => i128(part(cost).units))
  "{cents / 100}.{Int(cents % 100).zero_pad(2)}".with_commas()
}

fn money(amount: Money) -> Text { amount.text().with_commas() }
