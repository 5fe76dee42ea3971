// The airline's bases, limits and pay rules, and how they're read from JSON. README.md says what
// each setting means.
import json { Json }
import time
import ./clock { Offset }
import ./schedule { Airport, Flight }
import ./zones { TimeZone }

// These ranges are far beyond any airline's rules. They keep a trip's cost within an Int.
pub type Minutes = Int where 0 <= it <= 100_000
pub type Limit = Int where 1 <= it <= 100_000
pub type Count = Int where 1 <= it <= 100
pub type Money = Decimal(2)
pub type Price = Money where 0 <= it <= 100_000_000
pub type Share = Decimal(2)
pub type Percent = Share where 0 <= it <= 100

pub type Bases = List<Airport> where not it.is_empty(), "must name at least one airport"

pub data Rules {
  bases: Bases,
  connection: ConnectionRules,
  duty: DutyRules,
  rest: RestRules,
  trip: TripRules,
  pay: PayRules,
  expenses: Expenses,
  time_zones: Map<Airport, TimeZone> = Map(),
}

pub data ConnectionRules {
  min_minutes: Minutes,
  min_minutes_at: Map<Airport, Minutes> = Map(),
  max_minutes: Minutes? = none,
} where max_minutes is not some(most) or min_minutes <= most, "has min_minutes above max_minutes"

pub data DutyRules {
  report_minutes: Minutes,
  release_minutes: Minutes,
  max_minutes: Limit,
  shorter: List<ShorterDuty> = [],
  max_flying_minutes: Limit? = none,
  max_flights: Count? = none,
}

// A limit on the duties that report in part of the local day, which may run past midnight.
pub data ShorterDuty { reporting_from: time.TimeOfDay, before: time.TimeOfDay, max_minutes: Limit }
  where reporting_from != before, "needs two different times of day"

pub data RestRules {
  min_minutes: Limit,
  max_minutes: Limit? = none,
  at_least_previous_duty: Bool = false,
} where max_minutes is not some(most) or min_minutes <= most, "has min_minutes above max_minutes"

pub data TripRules { max_minutes: Limit, max_duties: Count, max_flying_minutes: Limit? = none }

pub data PayRules {
  per_hour: Price,
  ride_percent: Percent = 100,
  min_minutes_per_duty: Minutes = 0,
  duty_percent: Percent = 0,
  away_percent: Percent = 0,
}

pub data Expenses {
  hotel_night: Price,
  hotel_night_at: Map<Airport, Price> = Map(),
  ride: Price,
  allowance_per_hour: Price = 0,
}

Rules is Json

// An unknown name is refused, since a misspelled limit would otherwise go unenforced.
pub fn parse(text: Str) -> Rules {
  json.decode_strict<Rules>(text) catch e {
    name = unknown_zone_at(e.path, text) else fail e
    fail json.Error { ..e, reason: "{name} isn't the IANA name of a time zone" }
  }
}

// The decoder says where a value is wrong, but not what it was.
fn unknown_zone_at(path: Str, text: Str) -> Text? {
  airport = try path.strip_prefix("time_zones.")
  settings = json.parse(text) catch _ { return none }
  name = try settings.at("time_zones").at(airport).as_text()
  if TimeZone.read(name) is none { name } else { none }
}

// The airports that the rules name, but that no flight touches.
pub fn Rules.airports_missing_from(self, flights: [Flight]) -> Set<Airport> {
  var named = Set.of(@bases)
  named.extend(@connection.min_minutes_at.keys())
  named.extend(@expenses.hotel_night_at.keys())
  named.extend(@time_zones.keys())
  named.difference(Set.of(flights.flat_map(flight => [flight.from, flight.to])))
}

// The airports where a shorter duty may be missed, since their times look like UTC and not local.
pub fn Rules.airports_needing_zones(self, flights: [Flight]) -> List<Airport> {
  if @duty.shorter.is_empty() { return [] }
  doubtful = flights.filter(flight => flight.from_offset == 0 and not @time_zones.has(flight.from))
  Set.of(doubtful.map(flight => flight.from)).keys().sorted()
}

pub fn ConnectionRules.min_at(self, airport: Str) -> Minutes {
  @min_minutes_at.get(airport) else @min_minutes
}

pub fn Expenses.hotel_at(self, airport: Str) -> Price {
  @hotel_night_at.get(airport) else @hotel_night
}

// Whether pay, a ride or any room costs nothing.
pub fn Rules.has_free_price(self) -> Bool {
  prices = [@pay.per_hour, @expenses.ride, @expenses.hotel_night]
  prices.has(0) or @expenses.hotel_night_at.values().has(0)
}

// How many minutes an airport's clocks are ahead of UTC at this minute. The offset that was written
// in the schedule only stands in for a missing zone.
pub fn Rules.offset_at(self, airport: Str, minute: Int, written: Offset) -> Int {
  zone = @time_zones.get(airport) else return written
  zone.seconds_ahead(minute).floor_div(60)
}

// The longest that a duty may be if it begins with this flight.
pub fn Rules.max_duty_from(self, first: Flight) -> Limit {
  claim result <= @duty.max_minutes
  claim every window in @duty.shorter {
    if reports_in(window, first, self) { result <= window.max_minutes }
  }

  claim result == @duty.max_minutes or any window in @duty.shorter {
    reports_in(window, first, self) and result == window.max_minutes
  }

  var limit = @duty.max_minutes
  for window in @duty.shorter {
    if @applies(window, first) { limit = min(limit, window.max_minutes) }
  }

  limit
}

fn Rules.applies(self, window: ShorterDuty, first: Flight) -> Bool {
  claim result == reports_in(window, first, self)

  report = first.departs - @duty.report_minutes
  local_report = report + @offset_at(first.from, report, first.from_offset)
  prove local_report == shown_at_report(first, self)
  spec today = local_report.floor_div(clock.minutes_per_day)
  ms = local_report.floor_mod(clock.minutes_per_day) * 60_000
  from = window.reporting_from.ms_since_midnight()
  before = window.before.ms_since_midnight()
  is_inside = if from < before { from <= ms < before } else { from <= ms or ms < before }
  prove is_inside
    == (is_open(window, today, local_report) or is_open(window, today - 1, local_report))
  is_inside
}

// Whether a duty that begins with this flight reports, by local clocks, while the window is open.
pub spec fn reports_in(window: ShorterDuty, first: Flight, rules: Rules) -> Bool {
  any day: Int { is_open(window, day, shown_at_report(first, rules)) }
}

// The minute that the airport's clocks show. Only if it has no zone does the written offset count.
spec fn shown_at_report(first: Flight, rules: Rules) -> Int {
  report = first.departs - rules.duty.report_minutes
  zone = rules.time_zones.get(first.from) else return report + first.from_offset
  (report * 60 + zone.seconds_ahead(report)).floor_div(60)
}

// A window opens on every day, and closes when clocks next show `before`, that day or the next.
spec fn is_open(window: ShorterDuty, opening_day: Int, local_minute: Int) -> Bool {
  opens = ms_at(opening_day, window.reporting_from)
  same_day = ms_at(opening_day, window.before)
  closes = if opens < same_day { same_day } else { ms_at(opening_day + 1, window.before) }
  opens <= local_minute * 60_000 < closes
}

spec fn ms_at(day: Int, shown: time.TimeOfDay) -> Int {
  (((day * 24 + shown.hour) * 60 + shown.minute) * 60 + shown.second) * 1000 + shown.ms
}
