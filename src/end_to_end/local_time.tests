// Time zones, changes of clocks, and the warning about airports that have no zone.
import server/scenarios { CommandResult }
import ../main { Files, plain_rules, plan_with, printed, refused, saved_of, schedule_of }
import ../main { with_files, with_settings }

with scenarios

const night_rules = with_settings(plain_rules, [
  `bases: ["ORD"]`,
  `duty.shorter: [{"reporting_from": "17:00", "before": "05:00", "max_minutes": 660}]`,
  `pay: {"per_hour": 300}`,
])

const chicago_rules = with_settings(night_rules, [
  `time_zones: {"ORD": "America/Chicago", "SFO": "America/Los_Angeles"}`,
])

const amsterdam_rules = with_settings(night_rules, [
  `bases: ["AMS"]`,
  `duty.shorter: [{"reporting_from": "02:00", "before": "05:00", "max_minutes": 300}]`,
  `time_zones: {"AMS": "Europe/Amsterdam"}`,
])

// The crew reports at 04:00 in Chicago, for 12:15 on duty.
const early_in_utc = schedule_of([
  "A1,ORD,SFO,2027-03-01T11:00Z,2027-03-01T15:30Z",
  "A2,SFO,ORD,2027-03-01T18:00Z,2027-03-01T22:00Z",
])

test "an unknown zone is refused by its name" {
  name = each("America/Chicgo", "america/chicago", "Central Standard Time", "")
  rules = with_settings(chicago_rules, ["time_zones.ORD: \"{name}\""])
  with_files(Files { flights: early_in_utc, rules: "\n{rules}" }, () => {
    expect plan_with("") == refused(
      "rules.json: \"time_zones.*, line 2\": \"{name}\" isn't the IANA name of a time zone"
    )
  })
}

test "a night limit holds for a schedule that's written in UTC" {
  plan = """
    Uncovered flights
      A1  ORD 2027-03-01 05:00  SFO 2027-03-01 07:30  4:30  its crew couldn't get back to base within the limits
      A2  SFO 2027-03-01 10:00  ORD 2027-03-01 16:00  4:00  no crew can get there and fly it within the limits

    0 of 2 flights covered by 0 trips, with 0 hotel nights and 0 rides
    Total cost 0.00: pay 0.00, allowance 0.00, hotels 0.00, rides 0.00
    """

  with_files(Files { flights: early_in_utc, rules: chicago_rules }, () => {
    expect plan_with("") == printed(plan)
  })
}

test "a night limit doesn't hold where it's only night in UTC" {
  flights = schedule_of([
    "B1,ORD,SFO,2027-03-01T20:00Z,2027-03-02T00:30Z",
    "B2,SFO,ORD,2027-03-02T03:00Z,2027-03-02T07:00Z",
  ])

  plan = """
    Trip 1 from ORD: 1 duty, 12:15 away, cost 2,550.00
      Duty 1: report 2027-03-01 13:00, release 2027-03-02 01:15, 12:15 on duty, 8:30 flying
        work  B1  ORD 2027-03-01 14:00  SFO 2027-03-01 16:30  4:30
        work  B2  SFO 2027-03-01 19:00  ORD 2027-03-02 01:00  4:00
      Pay 2,550.00 for 8:30, allowance 0.00, hotels 0.00, rides 0.00

    2 of 2 flights covered by 1 trip, with 0 hotel nights and 0 rides
    Total cost 2,550.00: pay 2,550.00, allowance 0.00, hotels 0.00, rides 0.00
    """

  with_files(Files { flights, rules: chicago_rules }, () => {
    expect plan_with("") == printed(plan)
  })
}

// The crew reports at the first 02:30, and leaves at the second.
test "a night limit holds if the clocks go back between report and departure" {
  flights = schedule_of([
    "C1,AMS,ATH,2027-10-31T02:30+01:00,2027-10-31T06:00+02:00",
    "C2,ATH,AMS,2027-10-31T07:00+02:00,2027-10-31T08:30+01:00",
  ])

  plan = """
    Uncovered flights
      C1  AMS 2027-10-31 02:30  ATH 2027-10-31 06:00  2:30  its crew couldn't get back to base within the limits
      C2  ATH 2027-10-31 07:00  AMS 2027-10-31 08:30  2:30  no crew can get there and fly it within the limits

    0 of 2 flights covered by 0 trips, with 0 hotel nights and 0 rides
    Total cost 0.00: pay 0.00, allowance 0.00, hotels 0.00, rides 0.00
    """

  with_files(Files { flights, rules: amsterdam_rules }, () => {
    expect plan_with("") == printed(plan)
  })
}

test "a report and a release go by their own side of a change of clocks" {
  flights = schedule_of([
    "D1,AMS,CPH,2027-03-27T22:20+01:00,2027-03-27T23:40+01:00",
    "D2,CPH,AMS,2027-03-28T00:30+01:00,2027-03-28T01:50+01:00",
    "D3,AMS,ATH,2027-03-28T03:30+02:00,2027-03-28T07:00+03:00",
    "D4,ATH,AMS,2027-03-28T08:00+03:00,2027-03-28T09:30+02:00",
  ])

  plan = """
    Trip 1 from AMS: 1 duty, 4:45 away, cost 800.00
      Duty 1: report 2027-03-27 21:20, release 2027-03-28 03:05, 4:45 on duty, 2:40 flying
        work  D1  AMS 2027-03-27 22:20  CPH 2027-03-27 23:40  1:20
        work  D2  CPH 2027-03-28 00:30  AMS 2027-03-28 01:50  1:20
      Pay 800.00 for 2:40, allowance 0.00, hotels 0.00, rides 0.00

    Trip 2 from AMS: 1 duty, 7:15 away, cost 1,500.00
      Duty 1: report 2027-03-28 01:30, release 2027-03-28 09:45, 7:15 on duty, 5:00 flying
        work  D3  AMS 2027-03-28 03:30  ATH 2027-03-28 07:00  2:30
        work  D4  ATH 2027-03-28 08:00  AMS 2027-03-28 09:30  2:30
      Pay 1,500.00 for 5:00, allowance 0.00, hotels 0.00, rides 0.00

    4 of 4 flights covered by 2 trips, with 0 hotel nights and 0 rides
    Total cost 2,300.00: pay 2,300.00, allowance 0.00, hotels 0.00, rides 0.00
    """

  rules = with_settings(amsterdam_rules, ["connection.min_minutes: 45"])
  with_files(Files { flights, rules }, () => { expect plan_with("") == printed(plan) })
}

test "a zone serves for the first and last years, with the longest report and release" {
  flights = early_in_utc.replace("2027-03-01", each("0001-01-01", "9998-12-31"))
  rules = with_settings(chicago_rules, [
    "duty.report_minutes: 49000",
    "duty.release_minutes: 49000",
    "duty.max_minutes: 100000",
    `duty.shorter: [{"reporting_from": "17:00", "before": "05:00", "max_minutes": 100000}]`,
    "trip.max_minutes: 100000",
  ])

  with_files(Files { flights, rules }, () => {
    expect plan_with("").stdout.contains("2 of 2 flights covered")
  })
}

fn zone_warning(airports: Str) -> Text {
  "crew-trips: warning: duty.shorter may be missed, since flights depart in UTC from airports "
    + "that aren't in time_zones: {airports}\n"
}

test "with no zones, times in UTC are taken as written, with a warning" {
  plan = """
    Trip 1 from ORD: 1 duty, 12:15 away, cost 2,550.00
      Duty 1: report 2027-03-01 10:00, release 2027-03-01 22:15, 12:15 on duty, 8:30 flying
        work  A1  ORD 2027-03-01 11:00  SFO 2027-03-01 15:30  4:30
        work  A2  SFO 2027-03-01 18:00  ORD 2027-03-01 22:00  4:00
      Pay 2,550.00 for 8:30, allowance 0.00, hotels 0.00, rides 0.00

    2 of 2 flights covered by 1 trip, with 0 hotel nights and 0 rides
    Total cost 2,550.00: pay 2,550.00, allowance 0.00, hotels 0.00, rides 0.00
    """

  with_files(Files { flights: early_in_utc, rules: night_rules }, () => {
    expect plan_with("") == CommandResult { ..printed(plan), stderr: zone_warning("ORD, SFO") }
  })
}

test "the warning is only for a window, and a departure at offset zero with no zone" {
  (flights, changes, warning): (Text, List<Str>, Text) = each(
    (early_in_utc, [`time_zones: {"ORD": "America/Chicago"}`], zone_warning("SFO")),
    (early_in_utc.replace("18:00Z", "10:00-08:00"), [], zone_warning("ORD")),
    (early_in_utc.replace("Z", "+00:00"), [], zone_warning("ORD, SFO")),
    (early_in_utc, ["duty.shorter: []"], ""),
  )

  with_files(Files { flights, rules: with_settings(night_rules, changes) }, () => {
    expect plan_with("").stderr == warning
  })
}

test "the warning names each airport once, however many there are" {
  airports = List.filled_by(1000, i => "A{i.zero_pad(3)}")
  rows = airports.flat_map(airport => {
    ["F1", "F2"].map(number => "{number},{airport},ORD,2027-03-01T11:00Z,2027-03-01T12:00Z")
  })

  with_files(Files { flights: schedule_of(rows.reversed()), rules: night_rules }, () => {
    expect plan_with("").stderr == zone_warning(airports.join(", "))
  })
}

test "a past leg in UTC draws the warning, if its trip is under way" {
  flights = schedule_of(["A2,MAD,AMS,02T08:00,02T10:30"])
  saved = saved_of([
    "9,1,work,D1,AMS,CPH,07:00,08:20",
    "9,1,work,D2,CPH,AMS,2027-03-01T08:00Z,10:20",
    "2,1,work,A1,AMS,MAD,2027-03-01T10:00Z,13:30",
    "2,2,work,A2,MAD,AMS,02T08:00,02T10:30",
  ])

  with_files(
    Files { flights, rules: with_settings(night_rules, [`bases: ["AMS"]`]), saved },
    () => {
      expect plan_with("--keep plan.csv --from 2027-03-02T00:00Z").stderr == zone_warning("AMS")
    },
  )
}
