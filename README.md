# Airline Crew Trips

`crew-trips` is a command for an airline's schedulers. It reads the flights and the airline's rules,
and chains the flights into multi-day crew trips that start and end at base. It covers every flight
that a legal trip can work, and then keeps the cost of pay, hotels and rides as a passenger low.

## Planning trips
Build the command, and give it a file of flights and a file of rules:

    stet build -o tmp/crew-trips
    tmp/crew-trips examples/flights.csv examples/rules.json

It prints each trip with its duties, layovers and cost, and then any flights that it couldn't cover.
Times are local, and the same input always gives the same plan. The output ends like this:

    Trip 3 from CPH: 1 duty, 4:15 away, cost 1,453.13
      Duty 1: report 2027-03-02 08:00, release 2027-03-02 12:15, 4:15 on duty, 1:10 flying
        ride  XA401  CPH 2027-03-02 09:00  OSL 2027-03-02 10:10  1:10
        work  XA402  OSL 2027-03-02 10:50  CPH 2027-03-02 12:00  1:10
      Pay 1,200.00 for 4:00, allowance 53.13, hotels 0.00, rides 200.00

    Uncovered flights
      XA501  CPH 2027-03-02 19:00  LIS 2027-03-02 21:45  3:45  its crew couldn't get back to base within the limits

    9 of 10 flights covered by 3 trips, with 1 hotel night and 1 ride
    Total cost 7,034.38: pay 5,825.00, allowance 559.38, hotels 450.00, rides 200.00

The command exits with 0 when it has printed a plan, even one with uncovered flights. It exits with
2 for bad input, and with 3 if the output couldn't be written. Without `--save`, a closed pipe ends
it quietly with 141. Warnings go to standard error.

### The flights
The flights are a CSV file with these columns, in any order. Other columns are ignored. Airports are
codes of capital letters and digits, and times are whole minutes with an offset from UTC.

    flight,from,to,departs,arrives
    XA101,AMS,LHR,2027-03-01T07:00+01:00,2027-03-01T07:20Z

**Two stray quotes can hide the rows between them,** even in a column that's ignored, since CSV
reads all that as one cell. Check the number of flights in the plan's totals.

### The rules
The rules are a JSON file, like [examples/rules.json](examples/rules.json). A setting marked ? is
optional, and a limit that's left out doesn't apply. A trip may meet a limit exactly. Prices are for
a whole crew.

| Setting | Meaning |
|-|-|
| `bases` | The airports where trips start. Each trip ends at the one that it started from. |
| `connection.min_minutes` | The least time from landing to the next departure. |
| `connection.min_minutes_at` ? | The same for particular airports, in its place. |
| `connection.max_minutes` ? | The longest wait between two legs of a duty. |
| `duty.report_minutes` | How long before its first departure a duty begins. |
| `duty.release_minutes` | How long after its last landing a duty ends. |
| `duty.max_minutes` | The longest duty, from report to release, rides included. |
| `duty.shorter` ? | Lower `max_minutes` for duties that report from the local time `reporting_from` until just `before` another. The lowest that applies holds. |
| `duty.max_flying_minutes` ?, `duty.max_flights` ? | The most that a crew works in a duty. Rides don't count. |
| `rest.min_minutes`, `rest.max_minutes` ? | The length of a layover, from release to report. |
| `rest.at_least_previous_duty` ? | If true, a layover is also at least as long as the duty before it. |
| `trip.max_minutes` | The longest time away, from first report to last release. |
| `trip.max_duties`, `trip.max_flying_minutes` ? | The most duties in a trip, and the most flying. |
| `pay.per_hour` | The price of a paid hour. |
| `pay.ride_percent` ? | How much of a ride's time is paid. It's 100 if left out. |
| `pay.min_minutes_per_duty` ?, `pay.duty_percent` ? | A duty is paid for its time in the air, this guarantee or this share of its length, whichever is most. |
| `pay.away_percent` ? | A trip is paid for its duties, or for this share of its time away if that's more. |
| `expenses.hotel_night` | The price of each 24 hours of a layover, or part of them. |
| `expenses.hotel_night_at` ? | The same for particular airports, in its place. |
| `expenses.ride` | The price of each leg ridden as a passenger. |
| `expenses.allowance_per_hour` ? | The price of each hour away. |
| `time_zones` ? | The IANA name of each airport's zone, as in `{"ORD": "America/Chicago"}`. |

Shares of time round up to the minute. A trip's pay and allowance each round to the nearest cent.

### Local time
Give each airport a zone in `time_zones`. The offset that's written on a time then only fixes the
instant, and both `duty.shorter` and the printed times go by the airport's clocks. Lengths are
always real elapsed minutes.

**At an airport with no zone, a night limit can be missed.** The written offsets are taken for its
clocks. That makes limits and printed times wrong if the schedule isn't in local time, or if the
clocks change between report and departure. If `duty.shorter` has a window, one warning names the
airports with no zone that have a departure at offset zero. Nothing warns of the other cases.

**The zones' data can go out of date.** The program has IANA's release 2026f built in. If a country
has since changed its clocks, its limits and times are wrong, with no warning. Until the program is
built with newer data, leave that zone out and write local times.

## Planning again when flights change
`--save FILE` also writes the trips to a CSV file, and `--keep FILE` plans around the trips in such
a file. This saves a plan, cancels a flight, and plans again:

    tmp/crew-trips examples/flights.csv examples/rules.json --save tmp/plan.csv
    grep -v XA404 examples/flights.csv > tmp/changed.csv
    tmp/crew-trips tmp/changed.csv examples/rules.json --keep tmp/plan.csv --save tmp/plan.csv

Trip 1 is kept, trip 2 is dropped, and trip 3's crew now works the flight that it was to ride.

Kept trips have the same numbers, journeys and work, at today's prices. Each heading has a mark, so
that you know which crews to tell, and the last line counts all but the new trips as kept.
- `kept` means that nothing has changed.
- `retimed` means that a departure or an arrival has moved, and not just its offset. The trip is
  printed and saved at its new times, so the next run calls it kept.
- `more work` means that the crew now works a flight that it was to ride. That only happens if it
  saves a whole new trip without raising the cost, or if the flight would otherwise be uncovered. A
  trip can be retimed as well.
- `new` means that the trip wasn't in the file. It's numbered after the file's highest.

A trip is never dropped to save money. It's listed with the first of these reasons that applies:
1. `A2 isn't scheduled as saved` means that a leg's flight is gone, and it has no other to follow.
2. `it breaks rest.min_minutes` names a setting that the trip breaks at today's times.
3. `it rides A2, which is uncovered` means that nobody can work that flight, perhaps because another
   trip was dropped.

### Flights that have moved
A saved leg follows a flight with the same number and airports that departs at most 120 minutes
earlier or later, whatever its arrival. It stays in its duty. Of several such flights it takes the
nearest, and the earlier on a tie, even if the trip then breaks a limit and is dropped.

A flight never gets two working crews. If it's the nearest for two kept trips, it goes to the one
whose saved departure is nearer, and the other follows a free flight if it can. [NOTES.md](NOTES.md)
has the whole rule. **Where flights share a number, trips can be dropped that you could have saved
by hand,** as when all of them are delayed and one crew ends up on another's flight.

### The saved file
The file has a row for each leg, in local times:

    trip,duty,role,flight,from,to,departs,arrives
    1,1,work,XA101,AMS,LHR,2027-03-01T07:00+01:00,2027-03-01T07:20+00:00

It's only replaced once the whole plan has been printed. If either write fails, as it can after
`| head`, the file is untouched and the exit code is 3. It can't be the flights or the rules.

You can edit it, with rows and columns in any order and times in any offsets. Trip numbers are
positive, a trip's duties count from 1 in time order, and a role is `work` or `ride`. The file is
refused if two rows work one flight, or if a trip works nothing, isn't an unbroken journey back to
its start, or lays over there.

**A file that's cut short between two trips is accepted,** and the lost trips aren't listed as
dropped.

**A trip's number can come back.** The file only holds the printed trips. If those with the highest
numbers are dropped or wholly past, and that run adds none, a later run gives their numbers to new
trips.

## Planning once trips have begun
`--from TIME` makes whatever departs before TIME past. Past flights aren't planned, counted or
listed. Saved legs follow their flights on either side of TIME, and the new times decide what's
past.

A trip that's wholly past is left out. One that's under way is checked, printed, costed and saved
whole. If it's dropped, its reason says where its crew is, and you have to bring them home by hand.

**A new trip can report before TIME,** since only its flights have to depart from then on.

**A leg that was saved as past, and has no flight to follow, counts as flown,** since a schedule may
omit the past. If the flight was really canceled, the crew isn't where the plan says. So each kept
trip with such a leg gets a warning, which names the earliest:

    crew-trips: warning: trip 1 counts A1 from AMS at 2027-03-01 08:00 as flown, but it isn't scheduled as saved

A leg that departs before the schedule's first flight gets no warning, so a cancellation that early
goes unnoticed. A leg that counts as flown also keeps its saved offsets, so write local ones if its
airports have no zones.

**Where flight numbers repeat, keep recent past flights in the schedule,** back to at least two
hours before TIME, and best to the start of every trip that's under way. Otherwise a past leg may
follow a later flight with its number, and its trip is then retimed or dropped.

### Rolling from one month into the next
**Let each month's schedule run on into the next by at least `trip.max_minutes`.** Otherwise a
flight late in March may have no way home and be uncovered, and by April it's past. With four-day
trips and files of your own, the two runs are these:

    tmp/crew-trips march-1-to-april-4.csv rules.json --save march.csv
    tmp/crew-trips april-1-to-may-4.csv rules.json --from 2027-04-01T00:00+02:00 \
      --keep march.csv --save april.csv

April's run keeps March's trips that are under way or still to come, so they're in both months'
totals, and it plans again what March's left uncovered in April. Keep march.csv as the record of the
trips that are past.

**Rolling in short steps is dear.** For three airlines, rolling a day at a time cost 14 to 21% more
than planning two weeks at once. For a larger one, rolling by the week cost 3% more, and by the
month 0.5%.

## How long it takes
A week of 1,000 flights takes about 3 seconds, one of 4,000 about 15, and a month of 16,000 a minute
or two. Busy hubs take longer: a week of 7,500 flights through three hubs takes about 50 seconds. So
do short, frequent flights: a week of 3,780 among four islands takes 10 to 20 seconds, and a month
up to 90.

With two flights canceled, the month of 16,000 is planned again in under a quarter of the time. That
can be far slower if many crews under way ride many flights that only they could work, and can't
quite work them all. Nine such crews on the same ten flights take over ten seconds.

## How cheap the plans are
A small schedule nearly always gets the cheapest plan there is, but **a plan can cost 20% more, and
the command can't tell you when.** These made-up schedules were compared with their cheapest plans:

| Flights | Rules | Schedules | Not the cheapest | Over 1% dearer | The worst |
|-|-|-:|-:|-:|-:|
| 13, unrelated | random | 1,000 | 1 | 0 | 0.6% dearer |
| 16, in chains as aircraft fly them | the example's | 1,200 | 0 | 0 | the cheapest |
| 16, in chains | random | 1,200 | 5 | 1 | 20% |
| 2,100, as 150 separate groups of chains | the example's, or random | 12 | not counted | 0 | within 1% |

These are samples and not limits. The search is narrower for a larger schedule, and above 500
flights it never tries a second choice of trip. For a large airline whose flights all connect, the
cheapest plan isn't known, and so neither is the gap. Nine fleets of 100 aircraft that meet at a hub
were compared with the cheapest plans that keep each crew on one aircraft. Eight cost at most 1%
more than that, and one cost 6.5% more.

Long trips were measured on schedules made from 70 known trips of 1 to 14 days, with four flights a
day and 30 seeds for each length. Plans cost 0.07% more than the known trips on average, and 1.5%
more at worst. Tighter ones do worse: two schedules of 10-day trips, in which every duty needs all
five of the flights that it may have, cost 11% and 16% more.

Among plans of equal cost, the search prefers fewer hotel nights and rides, counted together, so
they stay low even when they're free. To get fewer still, raise their prices, though a price that's
thousands of times the others drowns them out. This too is an aim and not a promise. Of 3,000
schedules of 14 flights, at prices where many plans tie, all got the cheapest plan, and one had
three more nights and rides than it needed. Three schedules of 700 flights were within 5% of the
fewest. Above 50 flights, ties are only sought out if pay, rides or a room costs exactly nothing,
and a schedule of up to 500 flights then takes about twice as long.

## What's proved, and what's only tested
The proofs begin once the files have been read, and end before the plan is turned into text. They
take a zone's offset from UTC as given, and don't rule out a crash.

### Checked on every run
The search isn't proved, so each plan is checked before anything is printed. The check is proved to
let through just those plans that keep these rules:
- Every flight that isn't past has exactly one working crew or is listed as uncovered, and a ride
  covers nothing.
- Past legs aside, nobody works or rides a flight that's uncovered, or that isn't in the schedule.
- No new trip has a past leg.
- Every trip is an unbroken journey from a base back to the same base, with no layover there, and
  works at least one flight.
- Every trip meets all the limits to the minute, including each `duty.shorter` window that's open
  when a duty reports, by the airport's zone or else by the written offset.
- No new trip is needless: no other single crew already rides all its work, and could do that work
  on the same journey, within the limits and without raising the cost.

A second check compares the plan with the saved trips, once those are at today's times. It's proved
to let the plan through only if it keeps these rules:
- Every saved trip is kept or listed as dropped, unless it's wholly past.
- A trip is only dropped if, at those times, one of its legs isn't in the schedule, it breaks a
  setting, or it rides a flight that the plan leaves uncovered.
- A kept trip has the same number, journey, work and `retimed` mark. All that can change is that a
  ride that isn't past becomes work, and the trip is marked `more work` exactly then.
- Every new trip has a higher number than any in the saved file.

**Neither check shows that every trip that could be flown is kept.** A leg may have been given the
wrong flight to follow, or none. Both take a past leg at the times that it was given, and don't look
for it in the schedule.

### Proved
- Putting a saved trip at today's times keeps its number, duties and roles. If a leg moves, it's to
  a flight with the same number and airports that departs within 120 minutes. The trip is marked
  `retimed` exactly when a departure or an arrival differs from the saved one.
- In a trip that meets the limits, no two legs overlap, at least the minimum rest lies between legs
  of different duties, and there are at least as many hotel nights as layovers.
- A trip's pay, allowance, hotels and fares follow the rules above to the cent, and its cost is
  their sum. It's never paid for fewer minutes than it flies, or than its duties' guarantees.
- In the search for coverage, if one of two crews on a flight has used no more time or duties, and
  has as much time left, it can make any connection or layover that the other can.

### Only tested
- The search's plans pass the checks. One that didn't would stop the program.
- A flight is uncovered only if no legal trip can work it. A model tries every trip on 7,500
  schedules of 12 flights, and a second search confirms each uncovered flight and its reason on 61
  schedules of up to 954.
- Plans are cheap and have few nights and rides, as above. Where rooms have a price, no trip could
  drop a ride without costing more. No crew could take over another's whole trip by moving a layover
  or dropping a ride.
- Keeping trips uncovers no flight, and keeping a plan just saved changes nothing, on 1,025
  disrupted schedules.
- No trip is dropped for an uncovered ride if kept crews could share out the work to cover it. A
  model tries every way to on 1,000 small cases.
- A leg follows the nearest flight that it can win, past or not. Models check this on 9,000 days on
  which flights share their numbers, and 2,000 more show that a delay across TIME never doubles a
  crew. Crews that each lose a flight to another are only tested on a few examples.
- A drop gets the right reason, the right crew gets more work, and the saved file matches the plan.
  A script audits 400 disrupted plans, and rolls three airlines through three weeks without losing a
  flight.
- The files are read correctly, and the totals, the warnings and the printed text are right. A
  script works out each printed trip again, under the example's rules and 60 random sets.
- A zone's offset is looked up correctly, and the written offsets then change nothing. A script
  audits 36 schedules around changes of clocks by Python's own zones.
- A save is all or nothing, under simulated crashes and failing disks.
- The largest settings don't overflow a cost.
- Four airlines of short, frequent flights are planned about as fast as an ordinary one.

`stet prove` checks the proofs, and `stet test --scripts` runs the tests. The scripts in slow/ take
minutes, so run them by hand, with the built command's path in `PROGRAM`.

## How the code is laid out
src/planner.stet makes a plan in these steps:
1. src/reach.stet finds which flights can be covered, with a fallback trip for each.
2. src/rivals.stet puts the saved trips at today's times, and decides who gets a contested flight.
   src/keeping.stet picks those that can still be flown.
3. src/selection.stet looks for cheap trips for the other flights. src/market.stet puts a worth on
   each flight, src/pricing.stet searches for trips that cost less than their flights are worth, and
   src/chains.stet drafts long trips to start from.
4. src/detours.stet takes out needless rides, and src/takeovers.stet drops the trips that another
   crew can work.
5. src/plans.stet and src/drops.stet make the two checks.

Then src/warnings.stet finds what to warn of, and src/report.stet words it all. The tests of the
whole command are in src/end_to_end/, by subject.
