// Three days of flights from AMS that several files' tests share, named by their numbers.
pub const d1 = "D1,AMS,CPH,07:00,08:20"
pub const d2 = "D2,CPH,AMS,09:00,10:20"
pub const a1 = "A1,AMS,MAD,11:00,13:30"
pub const a2 = "A2,MAD,AMS,02T08:00,02T10:30"
pub const b1 = "B1,AMS,OSL,02T11:30,02T13:15"
pub const b2 = "B2,OSL,AMS,02T14:00,02T15:45"
pub const b4 = "B4,OSL,AMS,02T16:00,02T17:45"
pub const c1 = "C1,AMS,CPH,03T09:00,03T10:20"
pub const c2 = "C2,CPH,AMS,03T11:00,03T12:20"
pub const c4 = "C4,CPH,AMS,03T13:00,03T14:20"

// The saved rows of some trips on those flights.
pub const oslo_trip: List<Text> = ["1,1,work,{b1}", "1,1,work,{b2}"]
pub const oslo_rider: List<Text> = ["2,1,ride,{b1}", "2,1,work,{b4}"]

pub fn madrid_trip(number: Int) -> List<Text> {
  ["1,work,{a1}", "2,work,{a2}", "2,work,{b1}", "2,work,{b2}"].map(leg => "{number},{leg}")
}

// On the 2nd, trip 9 is past and trip 2 is under way.
pub const begun_trips: List<Text> = ["9,1,work,{d1}", "9,1,work,{d2}"] + madrid_trip(2)
