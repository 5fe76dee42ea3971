# Notes

## Open questions
- Should a crew's second choice beat another's first, if its saved departure is nearer? For now it
  doesn't, as before: a leg that loses its flight only follows one that's free.

## Rules that must always hold
1. Every flight in the period has exactly one working crew or is listed as uncovered, and never both.
   No past flight has two working crews either.
2. Every trip leaves from its own base and returns to it, and each leg leaves from where the last
   one landed.
3. Every trip meets all the supplied limits, to the minute, by real clocks where airports have zones.
4. Riding as a passenger counts as duty, and never covers a flight.
5. Nobody rides on an uncovered flight, since it has no crew to fly it.
6. A flight is uncovered only if no legal new trip can work it, and no kept crew is on it.
7. A trip's cost follows the pay rules to the cent, and no crew is paid for less than it flies.
8. Every trip works at least one flight.
9. Where the airports have zones, the same flights get the same plan in whatever offsets they're
   written.
10. No new trip is printed whose whole work one other crew already rides, and could legally do
    without raising the plan's cost.
11. Saving a trip, a night or a ride never leaves a flight uncovered.
12. A published trip that can still be flown legally, at its flights' new times, keeps its number,
    its journey and all its work. Where two would work one flight, rule 1 comes first.
13. Keeping trips never leaves uncovered a flight that the same run without `--keep` covers.
14. Keeping a plan just saved, with the same schedule, rules and TIME, changes no trip and adds none.
    But a past leg that lost a flight to a trip that wasn't saved again may now follow it.
15. No new trip works or rides a past flight, and no past ride becomes work. A kept trip meets every
    limit at the schedule's times, past or not.
16. Bad input or a failed write leaves the `--save` file untouched.
17. A kept trip is marked as retimed exactly when one of its departures or arrivals differs from the
    saved one.
18. Of the kept crews that would work one flight, the nearest saved departure gets it, and the
    earlier on a tie. That goes among second choices too. The one exception is below, where trips
    each lose a flight to another.

## Other rules
- The schedule doesn't repeat. Flights are dated and flown once, so one near either end of the
  schedule may have no trip that starts and ends at a base, and is uncovered.
- Nothing limits the seats for riding crews, or the crews at a base.
- Coverage comes before cost, so no flight is dropped because it's dear to cover.
- A hotel night is each 24 hours of a layover, or part of them, so 24:01 is two nights. A crew may
  be sent on rides to shorten a layover, if they cost less than a room.
- The airline's limits are those in README.md. None spans trips, which is the roster's job.
- A plan needn't be the cheapest, so long as README.md gives the measured misses.
- A crew never lays over at its own base: resting there ends the trip. It may pass through during a
  duty, and may lay over at another base.
- The minimum connection time also holds across a layover, and for a crew that stays on its aircraft.
- Crews ride only on the schedule's own flights.
- A crew rides out and back only where waiting would cost more, take more nights than it saves in
  rides, or break a limit, such as the longest connection or layover.
- At an airport with no zone, a report is printed by the offset of the duty's first departure, and a
  release by that of its last arrival.
- A zone's name has to have IANA's own capitals. Old names, such as US/Eastern, are accepted.
- If an airport's own minimum connection is above `connection.max_minutes`, crews can only lay over
  there.
- Trips are printed in order of their first departure, ties by number, and uncovered flights in
  order of their departure.
- Two rows with the same flight number, origin and departure time are refused. Years are 1 to 9998.
- A schedule is refused if it has two columns for one of the five names, in any case of letters.
- An unknown setting is refused. An airport that the rules name but no flight touches gets a warning.
- So that costs can't overflow, a setting is at most 100,000 minutes, 100 duties or flights, 100
  percent or a price of 100,000,000. Prices and percents have at most two decimals.
- Two saved rows are for one flight if they have the same number, airports and instant of departure.
- A saved file's other columns are ignored, and aren't saved again. Its past trips have to be well
  formed too.
- At an airport with no zone, a kept leg that's in the schedule goes by the schedule's offset.
- The warnings about airports look at the whole schedule, past or not, and at the past legs of trips
  under way.
- If several kept crews could cover a flight that they ride, the work is shared out so that no trip
  is dropped that could be kept. Cost doesn't decide which crew gets it.
- A leg doesn't pass over its nearest flight to meet a limit. The trip is dropped for that limit.
- A crew that has lost a flight and found another goes back if the winner is dropped, but only if it
  legally can.
- A leg that was saved as past, and loses its nearest flight, follows a free one even if the trip
  then breaks a limit and is dropped. It doesn't follow one that a nearer leg of its kept trip works.
- A ride follows its nearest flight, whoever works it.
- A dropped trip holds no flight that's still to come. If several trips each lose a flight to
  another of them, and only one can be kept, it's the one with the lowest number. But if a flight's
  winner can't get home without the loser's work, both are dropped.
- A kept crew never moves a layover or drops a ride in order to take over a new trip.
- A saved file is refused if a trip's number, or one that a new trip needs, is 2^63 or more.
