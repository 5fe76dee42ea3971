import ./samples { at, flight, moved, trip }
import ./trips { Role }

const out = flight("AMS", "OSL", at(0, 800), 60)
const home = flight("OSL", "AMS", at(1, 800), 60)

fn home_by(flight: Flight, role: Role, is_retimed: Bool = false) -> Trip {
  journey = trip([[Leg { flight: out, role: :work }], [Leg { flight, role }]])
  Trip { ..journey, number: 4, is_retimed }
}

fn retime_home(role: Role, flights: [Flight], taken: [Flight] = []) -> Trip {
  Timetable(flights + [out]).retime(home_by(home, role), (_, flight) => not taken.has(flight))
}

test "a leg follows a departure by up to two hours, and an arrival by any amount" {
  role = each(Role.all)
  now = each(
    moved(home, each(-120, -1, 1, 120)),
    Flight { ..home, departs: home.departs + 1 },
    Flight { ..home, arrives: home.arrives + each(-1, 1, 5000) },
  )

  expect retime_home(role, [now]) == home_by(now, role, is_retimed: true)
}

test "a leg doesn't follow a flight that's further off, or has another number or airport" {
  role = each(Role.all)
  other = each(
    moved(home, each(-121, 121, at(1, 0))),
    Flight { ..home, number: "X" },
    Flight { ..home, from: "LHR" },
    Flight { ..home, to: "LHR" },
  )

  expect retime_home(role, [other]) == home_by(home, role)
}

test "a leg takes the nearest departure, and the earlier on a tie" {
  (first, second, nearest) = each((-30, 29, 29), (-29, 30, -29), (-30, 30, -30), (30, -30, -30))
  expect retime_home(:work, [moved(home, first), moved(home, second)])
    == home_by(moved(home, nearest), :work, is_retimed: true)
}

test "a leg that's scheduled as saved takes the schedule's offsets, and isn't retimed" {
  local = Flight { ..home, from_offset: 60, to_offset: 120 }
  expect retime_home(:work, [moved(home, -1), local]) == home_by(local, :work)
  expect retime_home(:work, [moved(home, -1), local], taken: [local]) == home_by(local, :work)
}

test "a ride follows a flight that another crew has taken, and work doesn't" {
  (near, far) = (moved(home, 10), moved(home, 20))
  (role, followed) = each((Role.ride, near), (Role.work, far))
  expect retime_home(role, [near, far], taken: [near]) == home_by(followed, role, is_retimed: true)
}
