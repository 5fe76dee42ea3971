// What a trip costs. Shares of time round up to the minute, and money rounds to the nearest cent.
import ./clock
import ./rules { Money, PayRules, Percent, Price, Rules }
import ./trips { Duty, Trip }

pub data Cost {
  paid_minutes: Int,
  wages: Money,
  allowance: Money,
  nights: Int,
  hotels: Money,
  rides: Int,
  fares: Money,
}

pub fn Cost.total(self) -> Money { @wages + @allowance + @hotels + @fares }

pub fn cost(trip: Trip, rules: Rules) -> Cost {
  // No crew is paid for less than it flies, or for less than its daily guarantee.
  claim result.paid_minutes >= trip.leg_minutes(:work)
  claim result.paid_minutes >= trip.duties.size * rules.pay.min_minutes_per_duty
  claim result.wages.units * 60 >= trip.leg_minutes(:work) * rules.pay.per_hour.units - 30

  away = trip.minutes_away(rules)
  earned = trip.duties.sum(duty => duty_pay(duty, rules))
  paid_minutes = trip_paid_minutes(rules.pay, earned, away)

  var nights = 0, hotels = Money(0)
  for i in 1..trip.duties.size {
    stay = hotel_nights(trip.duties[i - 1].rest_before(trip.duties[i], rules))
    nights += stay
    hotels += Money(rules.expenses.hotel_at(trip.duties[i].first().from)) * stay
  }

  rides = trip.leg_count(:ride)
  Cost {
    paid_minutes,
    wages: by_the_hour(rules.pay.per_hour, paid_minutes),
    allowance: by_the_hour(rules.expenses.allowance_per_hour, away),
    nights,
    hotels,
    rides,
    fares: Money(rules.expenses.ride) * rides,
  }
}

fn duty_pay(duty: Duty, rules: Rules) -> Int {
  duty_paid_minutes(
    rules.pay,
    duty.leg_minutes(:work),
    duty.leg_minutes(:ride),
    duty.minutes(rules),
  )
}

// A duty earns the most of its time in the air, its share of time on duty, and the guarantee.
pub fn duty_paid_minutes(pay: PayRules, flying: Int, riding: Int, length: Int) -> Int {
  in_the_air = flying + share(riding, pay.ride_percent)
  max(max(in_the_air, share(length, pay.duty_percent)), pay.min_minutes_per_duty)
}

// A trip earns what its duties do, or its share of the time away if that's more.
pub fn trip_paid_minutes(pay: PayRules, earned: Int, away: Int) -> Int {
  max(earned, share(away, pay.away_percent))
}

// A room is paid for each 24 hours of rest, or part of them.
pub fn hotel_nights(rest: Int) -> Int {
  claim (result - 1) * 24 * 60 < rest <= result * 24 * 60

  rest.ceil_div(clock.minutes_per_day)
}

fn share(minutes: Int, percent: Percent) -> Int {
  claim (result - 1) * 10_000 < minutes * percent.units <= result * 10_000

  (minutes * percent.units).ceil_div(10_000)
}

fn by_the_hour(rate: Price, minutes: Int) -> Money {
  claim -30 < result.units * 60 - rate.units * minutes <= 30

  Money.units((rate.units * minutes + 30).floor_div(60))
}
