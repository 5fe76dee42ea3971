# Notes

## Open questions
- **Does the schedule repeat?** The spec doesn't say. Flights are dated and flown once, so one near
  either end of the schedule may have no trip that starts and ends at a base, and is uncovered.
- **How many seats are there for riding crews, and how many crews at each base?** The spec gives no
  limit, so there is none.
- **May a flight be dropped because it's dear to cover?** No. Covering comes first, and then cost.

## Rules that must always hold
1. Every flight has exactly one working crew or is listed as uncovered, and never both.
2. Every trip leaves from its own base and returns to it, and each leg leaves from where the last
   one landed.
3. Every trip meets all the supplied limits, to the minute.
4. Riding as a passenger counts as duty, and never covers a flight.
5. Nobody rides on an uncovered flight, since it has no crew to fly it.
6. A flight is uncovered only if no legal trip can work it.
7. A trip's cost follows the pay rules to the cent, and no crew is paid for less than it flies.
