# Notes

## Open questions
There are none.

## Rules that must always hold
1. Every flight in the period has exactly one working crew or is listed as uncovered, and never
   both. No past flight has two working crews either.
2. Every trip leaves from its own base and returns to it, each leg leaves from where the last one
   landed, and at least one leg is work.
3. Every trip meets all the supplied limits to the minute, at the schedule's times, past or not, and
   by real clocks where airports have zones.
4. Riding as a passenger counts as duty and never covers a flight. Nobody rides an uncovered flight.
5. A flight is uncovered only if no legal new trip can work it, and no kept crew is on it. Coverage
   is never given up to save money, a trip, a night or a ride, or to keep a published trip.
6. A trip's cost follows the pay rules to the cent, and no crew is paid for less than it flies.
7. Where the airports have zones, the same flights get the same plan in whatever offsets they're
   written.
8. No new trip is printed whose whole work one other crew already rides, and could legally do
   without raising the plan's cost.
9. A published trip that can still be flown legally, at its flights' new times, keeps its number,
   its journey and all its work, unless that would break rule 1. It's marked as retimed exactly when
   one of its departures or arrivals differs from the saved one.
10. Keeping a plan just saved, with the same schedule, rules and TIME, changes no trip and adds
    none. But a past leg that lost a flight to a trip that wasn't saved again may now follow it.
11. No new trip works or rides a past flight, and no past ride becomes work.
12. Bad input or a failed write leaves the `--save` file untouched.
13. A flight that several saved legs would work goes to one whose nearest flight it is, ahead of any
    for which it's a second choice. After that the nearest saved departure wins, and then the
    earlier.
    - Only a kept trip holds a flight that's still to come. Any trip holds a past one.
    - The loser follows the nearest flight that it can win, if its crew can fly that, and otherwise
      `isn't scheduled as saved`. But a leg that was saved as past follows it regardless, and its
      trip is then dropped for the limit that it breaks.
    - Two legs of one kept trip contest a flight like any others.
    - If the winner is dropped, the loser goes back to the flight, but only if it legally can.
    - If several trips each lose a flight to another of them, and only one can be kept, it's the one
      with the lowest number. But if a winner can't get home without the loser's work, both are
      dropped.
    - A ride contests nothing, and follows its nearest flight whoever works it.

## Other rules

### Trips
- The schedule doesn't repeat. Flights are dated and flown once, so one near either end of the
  schedule may have no trip that starts and ends at a base, and is uncovered.
- Crews ride only on the schedule's own flights. Nothing limits the seats, or the crews at a base.
- No limit spans trips, which is the roster's job.
- A crew never lays over at its own base: resting there ends the trip. It may pass through during a
  duty, and may lay over at another base.
- The minimum connection time also holds across a layover, and for a crew that stays on its
  aircraft. If an airport's own minimum is above `connection.max_minutes`, crews can only lay over
  there.
- A crew rides out and back only where waiting would cost more, take more nights than it saves in
  rides, or break a limit. So it may be sent on rides to shorten a layover, if they cost less than a
  room.
- If several kept crews could cover a flight that they ride, the work is shared out so that no trip
  is dropped that could be kept. Cost doesn't decide which crew gets it.
- A kept crew never moves a layover or drops a ride in order to take over a new trip.

### Input
- A schedule is refused if two rows have the same number, origin and instant of departure. A saved
  file may have two such rows as work, but only if their destinations differ.
- A CSV file is refused if it has two columns for one of the names that it needs, in any case of
  letters. Years are 1 to 9998.
- A saved file's other columns are ignored, and aren't saved again. Its past trips have to be well
  formed too. It's refused if a trip's number, or one that a new trip needs, is 2^63 or more.
- An unknown setting or zone is refused. A zone's name has to have IANA's own capitals, and old
  names, such as US/Eastern, are accepted.
- So that costs can't overflow, a setting is at most 100,000 minutes, 100 duties or flights, 100
  percent or a price of 100,000,000. Prices and percents have at most two decimals.

### Output
- Trips are printed in order of their first departure, ties by number, and uncovered flights in
  order of their departure.
- At an airport with no zone, a report is printed by the offset of the duty's first departure, and a
  release by that of its last arrival. A kept leg that's in the schedule goes by the schedule's
  offset.
- An airport that the rules name but no flight touches gets a warning. That warning and the one
  about zones look at the whole schedule, past or not, and at the past legs of trips under way.
