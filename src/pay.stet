// What a trip costs. Shares of time round up to the minute, and money rounds to the nearest cent.
import ./clock
import ./legality { closer, flying, meets_limits, opener, span }
import ./rules { Money, PayRules, Percent, Price, Rules }
import ./trips { Duty, Trip }

pub data Cost {
  paid_minutes: Int,
  wages: Money,
  allowance: Money,
  nights: Int,
  hotels: Money,
  rides: Int,
  fares: Money,
}

pub fn Cost.total(self) -> Money {
  claim result.units == @wages.units + @allowance.units + @hotels.units + @fares.units

  @wages + @allowance + @hotels + @fares
}

pub fn cost(trip: Trip, rules: Rules) -> Cost {
  claim result.paid_minutes == minutes_owed(trip, rules)
  claim is_nearest_cent(result.wages, rules.pay.per_hour, minutes_owed(trip, rules))
  claim is_nearest_cent(result.allowance, rules.expenses.allowance_per_hour, time_away(trip, rules))
  claim result.nights == range_list(1, trip.duties.size).sum(i => nights_before(trip, i, rules))
  claim result.hotels.units
    == range_list(1, trip.duties.size).sum(i => hotel_bill_before(trip, i, rules))
  claim result.rides == trip.duties.sum(duty => duty.legs.count(leg => leg.role == :ride))
  claim result.fares.units == result.rides * rules.expenses.ride.units

  // No crew is paid for less than it flies, or for less than its daily guarantee.
  claim result.paid_minutes >= time_flown(trip)
  claim result.paid_minutes >= trip.duties.size * rules.pay.min_minutes_per_duty
  claim result.wages.units * 60 >= time_flown(trip) * rules.pay.per_hour.units - 30

  // No crew lays over without a room.
  claim if meets_limits(trip, rules) { result.nights >= trip.duties.size - 1 }

  away = trip.minutes_away(rules)
  earned = trip.duties.sum(duty => duty_pay(duty, rules))
  paid_minutes = trip_paid_minutes(rules.pay, earned, away)
  proof never_underpaid(trip, rules)
  prove paid_minutes == minutes_owed(trip, rules)

  var nights = 0, hotels = Money(0)
  for i in 1..trip.duties.size {
    invariant nights == range_list(1, i).sum(done => nights_before(trip, done, rules))
    invariant hotels.units == range_list(1, i).sum(done => hotel_bill_before(trip, done, rules))
    invariant if meets_limits(trip, rules) { nights >= i - 1 }

    stay = hotel_nights(trip.duties[i - 1].rest_before(trip.duties[i], rules))
    nights += stay
    hotels += Money(rules.expenses.hotel_at(trip.duties[i].first().from)) * stay
  }

  rides = trip.leg_count(:ride)
  Cost {
    paid_minutes,
    wages: by_the_hour(rules.pay.per_hour, paid_minutes),
    allowance: by_the_hour(rules.expenses.allowance_per_hour, away),
    nights,
    hotels,
    rides,
    fares: Money(rules.expenses.ride) * rides,
  }
}

fn duty_pay(duty: Duty, rules: Rules) -> Int {
  claim result == minutes_owed_for_duty(duty, rules)

  duty_paid_minutes(
    rules.pay,
    duty.leg_minutes(:work),
    duty.leg_minutes(:ride),
    duty.minutes(rules),
  )
}

// A duty earns the most of its time in the air, its share of time on duty, and the guarantee.
pub fn duty_paid_minutes(pay: PayRules, flying: Int, riding: Int, length: Int) -> Int {
  in_the_air = flying + share(riding, pay.ride_percent)
  max(max(in_the_air, share(length, pay.duty_percent)), pay.min_minutes_per_duty)
}

// A trip earns what its duties do, or its share of the time away if that's more.
pub fn trip_paid_minutes(pay: PayRules, earned: Int, away: Int) -> Int {
  max(earned, share(away, pay.away_percent))
}

// A room is paid for each 24 hours of rest, or part of them.
pub fn hotel_nights(rest: Int) -> Int {
  claim (result - 1) * 24 * 60 < rest <= result * 24 * 60

  rest.ceil_div(clock.minutes_per_day)
}

fn share(minutes: Int, percent: Percent) -> Int {
  claim (result - 1) * 10_000 < minutes * percent.units <= result * 10_000

  (minutes * percent.units).ceil_div(10_000)
}

fn by_the_hour(rate: Price, minutes: Int) -> Money {
  claim -30 < result.units * 60 - rate.units * minutes <= 30

  Money.units((rate.units * minutes + 30).floor_div(60))
}

// What follows gives README.md's pay rules, in terms of the times and settings as they were
// supplied.

spec fn minutes_owed(trip: Trip, rules: Rules) -> Int {
  for_duties = trip.duties.sum(duty => minutes_owed_for_duty(duty, rules))
  max(for_duties, percent_of(time_away(trip, rules), rules.pay.away_percent))
}

spec fn minutes_owed_for_duty(duty: Duty, rules: Rules) -> Int {
  riding = duty.legs.sum(leg => if leg.role == :ride {
    leg.flight.arrives - leg.flight.departs
  } else {
    0
  })

  for_air_time = flying(duty) + percent_of(riding, rules.pay.ride_percent)
  for_length = percent_of(span(opener(duty), closer(duty), rules), rules.pay.duty_percent)
  max(rules.pay.min_minutes_per_duty, max(for_air_time, for_length))
}

spec fn time_flown(trip: Trip) -> Int { trip.duties.sum(duty => flying(duty)) }

spec fn time_away(trip: Trip, rules: Rules) -> Int {
  span(opener(trip.duties[0]), closer(trip.duties[trip.duties.size - 1]), rules)
}

// A percent's units are its hundredths.
spec fn percent_of(minutes: Int, percent: Percent) -> Int {
  (minutes * percent.units).ceil_div(100 * 100)
}

// The amount is within half a cent of the exact one, and a half goes up.
spec fn is_nearest_cent(amount: Money, per_hour: Price, minutes: Int) -> Bool {
  -30 < amount.units * 60 - per_hour.units * minutes <= 30
}

// The nights of the layover that comes before a duty.
spec fn nights_before(trip: Trip, duty: Int, rules: Rules) -> Int {
  require 1 <= duty < trip.duties.size

  on_ground = opener(trip.duties[duty]).departs - closer(trip.duties[duty - 1]).arrives
  (on_ground - rules.duty.release_minutes - rules.duty.report_minutes).ceil_div(24 * 60)
}

// In cents.
spec fn hotel_bill_before(trip: Trip, duty: Int, rules: Rules) -> Int {
  require 1 <= duty < trip.duties.size

  airport = opener(trip.duties[duty]).from
  room = rules.expenses.hotel_night_at.get(airport) else rules.expenses.hotel_night
  room.units * nights_before(trip, duty, rules)
}

proof fn never_underpaid(trip: Trip, rules: Rules) {
  claim minutes_owed(trip, rules) >= time_flown(trip)
  claim minutes_owed(trip, rules) >= trip.duties.size * rules.pay.min_minutes_per_duty

  prove every duty in trip.duties { minutes_owed_for_duty(duty, rules) >= flying(duty) }
  prove every duty in trip.duties {
    minutes_owed_for_duty(duty, rules) >= rules.pay.min_minutes_per_duty
  }
}
