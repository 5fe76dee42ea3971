import ./planner { make_plan }
import ./rules { Rules }
import ./samples { at, trip, usual_rules, work }
import ./trips { Leg }

const out = work("AMS", "OSL", at(0, 800), 60)
const onward = work("OSL", "CPH", at(0, 1000), 60)
const home = work("CPH", "AMS", at(0, 1200), 90)
const flights: List<Flight> = [out.flight, onward.flight, home.flight]

fn kept(number: Int, legs: [Leg]) -> Trip { Trip { ..trip([legs]), number, status: :kept } }
fn riding(leg: Leg) -> Leg { Leg { ..leg, role: :ride } }

fn replan(published: [Trip], scheduled: [Flight], rules: Rules, start: Int = 0) -> List<Dropped> {
  make_plan(scheduled, rules, Period { start }, published).dropped
}

test "the first reason that applies is given, with the earliest flight" {
  published = [kept(3, [out, riding(onward), riding(home)])]
  var rules = usual_rules()
  rules.duty.max_flying_minutes = 89
  expect replan(published, flights, rules)
    == [Dropped { number: 3, reason: :rides_uncovered(onward.flight) }]

  rules.bases = ["LHR"]
  expect replan(published, flights, rules) == [Dropped { number: 3, reason: :breaks(:bases) }]
  expect replan(published, flights[..1], rules)
    == [Dropped { number: 3, reason: :unscheduled(onward.flight) }]
}

test "a dropped crew is where its last past leg landed, and a past trip isn't dropped" {
  published = [kept(3, [out, onward, home])]
  (start, places): (Int, List<Airport?>) =
    each((800, [none]), (801, ["OSL"]), (1200, ["CPH"]), (1201, []))
  expect replan(published, [], usual_rules(), at(0, start)).map(drop => drop.crew_at) == places
}

test "one drop causes another" {
  later = work("CPH", "AMS", at(0, 1300), 60)
  published = [
    kept(1, [riding(out), riding(onward), later]),
    kept(2, [riding(out), onward, riding(home)]),
  ]
  var rules = usual_rules()
  rules.duty.max_flights = 1
  expect replan(published, flights + [later.flight], rules, at(0, 900)) == [
    Dropped { number: 1, reason: :rides_uncovered(onward.flight), crew_at: "OSL" },
    Dropped { number: 2, reason: :rides_uncovered(home.flight), crew_at: "OSL" },
  ]
}

test "a trip whose legs overlap breaks the minimum connection" {
  early = work("OSL", "AMS", at(0, 830), 60)
  expect replan([kept(1, [out, early])], [out.flight, early.flight], usual_rules())
    == [Dropped { number: 1, reason: :breaks(:min_connection) }]
}

test "a plan is refused if it drops, renumbers or mislabels a good trip, or changes the past" {
  whole = kept(3, [out, onward, home])
  (trips, flaw): (List<Trip>, Flaw) = each(
    ([], :dropped_for_nothing),
    ([Trip { ..whole, number: 4, status: :new }], :dropped_for_nothing),
    ([Trip { ..whole, status: :new }], :number_reused),
    ([Trip { ..whole, number: 4 }], :trip_changed),
    ([Trip { ..whole, status: :more_work }], :trip_changed),
    ([Trip { ..whole, is_retimed: true }], :trip_changed),
  )

  expect flaw_of([whole], Plan.of(flights, usual_rules(), trips)) == flaw

  rewritten = [Trip { ..whole, status: :more_work }]
  plan = Plan.of(flights[1..], usual_rules(), rewritten, Period { start: at(0, 900) })
  expect flaw_of([kept(3, [riding(out), onward, home])], plan) == :trip_changed

  tomorrow = Period { start: at(1, 0) }
  expect flaw_of([whole], Plan.of([], usual_rules(), [whole], tomorrow)) == :past_trip
}

fn flaw_of(published: [Trip], plan: Plan) -> Flaw? {
  _ = explain(published, plan) catch flaw { return flaw }
  none
}
