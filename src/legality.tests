import ./samples { at, ride, trip, usual_rules, work }
import ./trips { Leg }

const eight = at(0, 800)

fn allows(duties: [List<Leg>]) -> Bool { is_legal(trip(duties), usual_rules()) }

fn breaks(duties: [List<Leg>], setting: Str) -> Bool {
  broken_setting(trip(duties), usual_rules()) is some(broken) and broken.path == setting
}

// Expects a trip to be legal with this number in it, and to break a setting with the one beside it.
fn expect_edge(setting: Str, legal: Int, illegal: Int, duties: fn(Int) -> List<List<Leg>>) {
  expect allows(duties(legal))
  expect not allows(duties(illegal)) and breaks(duties(illegal), setting)
}

test "a trip goes from a base back to the same base, with no jumps" {
  out = work("AMS", "OSL", eight, 60)
  back = work("OSL", "AMS", at(0, 1000), 60)
  expect allows([[out, back]])
  expect not allows([[out]]) and not allows([[back]]) and not allows([[back, out]])
  expect not allows([[out, work("LHR", "AMS", at(0, 1000), 60)]])
  expect not allows([[out], [work("LHR", "AMS", at(1, 800), 60)]])
  expect not is_legal(trip([[out, back]]), Rules { ..usual_rules(), bases: ["OSL"] })
  expect broken_setting(Trip { ..trip([[back, out]]), base: "OSL" }, usual_rules()) == :bases
}

test "a crew doesn't lay over at its own base" {
  expect not allows([[work("AMS", "AMS", eight, 60)], [work("AMS", "AMS", at(1, 800), 60)]])
}

test "connections are held to the minute" {
  for (setting, airport, legal, illegal) in [
    ("min_minutes", "OSL", 30, 29),
    ("min_minutes_at", "LHR", 45, 44),
    ("max_minutes", "OSL", 240, 241),
  ] {
    expect_edge("connection.{setting}", legal, illegal, gap => {
      [[work("AMS", airport, eight, 60), work(airport, "AMS", eight + 60 + gap, 60)]]
    })
  }
}

test "a ride counts toward a duty's length" {
  for (setting, departs, limit) in [("max_minutes", eight, 720), ("shorter", at(0, 2300), 600)] {
    expect_edge("duty.{setting}", limit, limit + 1, length => {
      [[work("AMS", "OSL", departs, 60), ride("OSL", "AMS", departs + 90, length - 165)]]
    })
  }
}

test "only worked flights count as flying" {
  expect_edge("duty.max_flying_minutes", 480, 481, minutes => {
    [[ride("AMS", "OSL", eight, 60), work("OSL", "AMS", eight + 90, minutes)]]
  })

  four = List.filled_by(4, i => work("AMS", "AMS", eight + i * 60, 30))
  expect allows([four + [ride("AMS", "AMS", at(0, 1200), 30)]])
  five = four + [work("AMS", "AMS", at(0, 1200), 30)]
  expect not allows([five]) and breaks([five], "duty.max_flights")
}

test "rest runs from release to report, and is at least the duty before it" {
  for (setting, first, legal, illegal) in [
    ("min_minutes", 60, 600, 599),
    ("max_minutes", 60, 2160, 2161),
    ("at_least_previous_duty", 600, 675, 674),
  ] {
    expect_edge("rest.{setting}", legal, illegal, rest => {
      [[ride("AMS", "OSL", eight, first)], [work("OSL", "AMS", eight + first + 75 + rest, 60)]]
    })
  }
}

test "a trip's length, flying and duties are limited" {
  expect_edge("trip.max_minutes", 4320, 4321, away => [
    [work("AMS", "OSL", eight, 60)],
    [work("OSL", "LHR", at(1, 2000), 60)],
    [work("LHR", "AMS", eight + away - 135, 60)],
  ])

  expect_edge("trip.max_flying_minutes", 1200, 1201, flown => [
    [work("AMS", "OSL", eight, 400)],
    [work("OSL", "LHR", at(1, 800), 400)],
    [work("LHR", "AMS", at(2, 800), flown - 800)],
  ])

  four: List<List<Leg>> = [
    [work("AMS", "OSL", eight, 60)],
    [work("OSL", "LHR", at(0, 2100), 60)],
    [work("LHR", "OSL", at(1, 1000), 60)],
    [work("OSL", "AMS", at(2, 800), 60)],
  ]

  expect not allows(four) and breaks(four, "trip.max_duties")
}
