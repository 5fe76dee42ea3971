# Airline Crew Trips

`crew-trips` chains an airline's flights into multi-day crew trips that start and end at base. It
covers every flight that a legal trip can work, and then keeps the cost of pay, hotels and rides
low. It prints each trip with its duties, layovers and cost, and then any uncovered flights.

    stet build -o tmp/crew-trips
    tmp/crew-trips examples/flights.csv examples/rules.json

The output ends like this. Times are local.

    Trip 3 from CPH: 1 duty, 4:15 away, cost 1,453.13
      Duty 1: report 2027-03-02 08:00, release 2027-03-02 12:15, 4:15 on duty, 1:10 flying
        ride  XA401  CPH 2027-03-02 09:00  OSL 2027-03-02 10:10  1:10
        work  XA402  OSL 2027-03-02 10:50  CPH 2027-03-02 12:00  1:10
      Pay 1,200.00 for 4:00, allowance 53.13, hotels 0.00, rides 200.00

    Uncovered flights
      XA501  CPH 2027-03-02 19:00  LIS 2027-03-02 21:45  3:45  its crew couldn't get back to base within the limits

    9 of 10 flights covered by 3 trips, with 1 hotel night and 1 ride
    Total cost 7,034.38: pay 5,825.00, allowance 559.38, hotels 450.00, rides 200.00

It exits with 0 when it has printed a plan, even one with uncovered flights, with 2 for bad input,
and with 3 if the output couldn't be written. Without `--save`, a closed pipe ends it quietly with
141, as it does other commands. The same input always gives the same plan. A week of 1,000 flights
takes about 3 seconds, one of 4,000 about 15, and a month of 16,000 a minute or two. Busy hubs take
longer: a week of 7,500 flights through three hubs takes about 50 seconds. So do short, frequent
flights: a week of 3,780 among four islands takes 10 to 20 seconds, and a month up to 90.

## The flights
A CSV file with these columns, in any order. Other columns are ignored.

    flight,from,to,departs,arrives
    XA101,AMS,LHR,2027-03-01T07:00+01:00,2027-03-01T07:20Z

Airports are codes of capital letters and digits. Times are whole minutes with an offset from UTC.

## Local time
Give each airport a zone in `time_zones`. The offset that's written on a time then only fixes the
instant. `duty.shorter` goes by what the airport's clocks show at the moment of report, and each
time is printed as they show it. Lengths are always real elapsed minutes.

**At an airport with no zone, a night limit can be missed.** The written offsets are taken for its
clocks, which is wrong if the schedule isn't in local time, or if the clocks change between report
and departure. The printed times are then wrong in the same way. If `duty.shorter` has a window, one
warning names the airports with no zone that have a departure at offset zero. Nothing warns of any
other wrong offset, or of a change of clocks.

**The zones' data can go out of date.** It's IANA's release 2026f, and is built into the program. If
a country has since changed its clocks, its limits and times are wrong, with no warning, until the
program is built with newer data. Until then, leave that zone out and write local times.

## The rules
A JSON file, like [examples/rules.json](examples/rules.json). A setting marked ? is optional, and a
limit that's left out doesn't apply. A trip may meet a limit exactly. Prices are for a whole crew.

| Setting | Meaning |
|-|-|
| `bases` | The airports where trips start. Each trip ends at the one that it started from. |
| `connection.min_minutes` | The least time from landing to the next departure. |
| `connection.min_minutes_at` ? | The same for particular airports, in its place. |
| `connection.max_minutes` ? | The longest wait between two legs of a duty. |
| `duty.report_minutes` | How long before its first departure a duty begins. |
| `duty.release_minutes` | How long after its last landing a duty ends. |
| `duty.max_minutes` | The longest duty, from report to release, rides included. |
| `duty.shorter` ? | Lower `max_minutes` for duties that report from the local time `reporting_from` until just `before` another. The lowest that applies holds. |
| `duty.max_flying_minutes` ?, `duty.max_flights` ? | The most that a crew works in a duty. Rides don't count. |
| `rest.min_minutes`, `rest.max_minutes` ? | The length of a layover, from release to report. |
| `rest.at_least_previous_duty` ? | If true, a layover is also at least as long as the duty before it. |
| `trip.max_minutes` | The longest time away, from first report to last release. |
| `trip.max_duties`, `trip.max_flying_minutes` ? | The most duties in a trip, and the most flying. |
| `pay.per_hour` | The price of a paid hour. |
| `pay.ride_percent` ? | How much of a ride's time is paid. It's 100 if left out. |
| `pay.min_minutes_per_duty` ?, `pay.duty_percent` ? | A duty is paid for its time in the air, this guarantee or this share of its length, whichever is most. |
| `pay.away_percent` ? | A trip is paid for its duties, or for this share of its time away if that's more. |
| `expenses.hotel_night` | The price of each 24 hours of a layover, or part of them. |
| `expenses.hotel_night_at` ? | The same for particular airports, in its place. |
| `expenses.ride` | The price of each leg ridden as a passenger. |
| `expenses.allowance_per_hour` ? | The price of each hour away. |
| `time_zones` ? | The IANA name of each airport's zone, as in `{"ORD": "America/Chicago"}`. |

Shares of time round up to the minute. A trip's pay and allowance each round to the nearest cent.
Among plans of equal cost, the search prefers the one with fewer hotel nights and rides, counted
together, so they stay low even when they're free. To get fewer still, raise their prices. A price
that's thousands of times the others drowns them out, and the plan then saves less on the rest.

## Saving a plan, and planning again
    crew-trips flights.csv rules.json --save plan.csv
    crew-trips changed-flights.csv rules.json --keep plan.csv --save plan.csv

**`--save FILE`** also writes the printed trips as CSV, with a row for each leg, in local times.

    trip,duty,role,flight,from,to,departs,arrives
    1,1,work,A1,AMS,MAD,2027-03-01T11:00+01:00,2027-03-01T13:30+01:00

The file is only replaced once the whole plan has been printed. If either write fails, as it can
after `| head`, the file is untouched and the exit code is 3. It can't be the flights or the rules.

**`--keep FILE`** plans new trips around the published ones in such a file. They keep their numbers,
journeys and work, at today's prices, and new trips are numbered after the file's highest. Each
heading says `(kept)`, `(retimed)`, `(more work)`, `(retimed, more work)` or `(new)`, and the last
line counts all but the new ones as kept. A trip is never dropped to save money, but only for one of
these reasons, of which the first that applies is listed:
1. `A2 isn't scheduled as saved`: that leg's flight is gone, and it has no retimed one to follow.
2. `it breaks rest.min_minutes`, or another of today's settings, at today's times.
3. `it rides A2, which is uncovered`. One drop may cause another.

More work is a flight that the crew was to ride, and now works. That only happens if it saves a
whole new trip without raising the cost, or if the flight would otherwise be uncovered.

**A trip's number can come back.** The saved file only holds the printed trips. So if the trips with
the highest numbers are dropped or wholly past, and that run adds none, a later run that keeps its
file gives those numbers to new trips.

You can edit the file, with rows and columns in any order and times in any offsets. Trip numbers are
positive, a trip's duties count from 1 in time order, and a role is `work` or `ride`. The file is
refused if two rows work one flight, or if a trip works nothing, isn't an unbroken journey back to
its start, or lays over there.

With two flights canceled, a month of 16,000 is planned again in under a quarter of the time.
One case can be far slower: many crews under way all ride many flights that only they could work,
and can't quite work them all. Nine such crews on the same ten flights take over ten seconds.

**`--from TIME`** begins the period, and whatever departs earlier is past. Past flights aren't
planned, counted or listed. Saved legs first follow their flights, as below, and the new times decide
what's past. A trip that's wholly past is left out. One that's under way is checked, printed, costed
and saved whole. If it's dropped, its reason says where its crew is, and you have to bring them home
by hand.

**A leg that was saved as past, and has no flight to follow, counts as flown as saved,** since a
schedule may omit the past. Give such legs their local offsets if their airports have no zones. If
the flight was really canceled, the crew isn't where the plan says. So each kept trip that counts on
such a leg gets a warning on standard error, which names the earliest:

    crew-trips: warning: trip 1 counts A1 from AMS at 2027-03-01 08:00 as flown, but it isn't scheduled as saved

**Legs that depart before the schedule's first flight get no warning,** so a cancellation that early
goes unnoticed.

### Retimed flights
A saved leg that's no longer scheduled as saved, whether work or a ride, follows a flight with the
same number and airports that departs at most 120 minutes earlier or later. Its arrival may have
changed by any amount, or be all that changed. Of several, it takes the nearest departure, and the
earlier on a tie, even if the trip then breaks a limit and is dropped.

The trip keeps its number, and each leg stays in its duty. It's printed, ordered, costed and saved at
the new times, and its heading says `retimed`, so you know which crews to tell. The mark isn't saved,
so the next run calls the trip kept. The same instant in another offset isn't a retiming.

**A flight never gets two working crews.** If two kept trips would work one, it goes to the one whose
saved departure is nearest, and the earlier on a tie. The other leg follows the nearest flight that's
free, and if two want that, the nearer gets it too. If there's none, or its crew can't fly that one,
it `isn't scheduled as saved`.

**Legs follow their flights on either side of `--from`.** A past flight goes to the nearest saved
departure even if that trip is dropped or wholly past. Such a trip isn't saved again, so a leg that
lost to it, and counted as flown, may follow that flight in the next run. Otherwise, keeping a plan
just saved changes nothing.

**Where flight numbers repeat, keep recent past flights in the schedule,** back to at least two hours
before TIME, and best to the start of every trip that's under way. If a past leg's own flight is left
out, it may follow a later one with its number, and its trip is then retimed or dropped.

### Rolling from one month into the next
**Let each month's schedule run on into the next by at least `trip.max_minutes`.** Otherwise a flight
late in March may have no way home and be uncovered, and by April it's past. With four-day trips:

    crew-trips march-1-to-april-4.csv rules.json --save march.csv
    crew-trips april-1-to-may-4.csv rules.json --from 2027-04-01T00:00+02:00 \
      --keep march.csv --save april.csv

Flights in April that March's plan leaves uncovered are planned again in April's. Crews that are
away on the 1st carry on, and March's other trips in April are kept. Those trips are in both months'
totals. Keep march.csv as the record of the trips that are past.

## How cheap the plans are
A small schedule nearly always gets the cheapest plan there is, but **a plan can cost 20% more, and
the command can't tell you when.** These made-up schedules were compared with their cheapest plans:

| Flights | Rules | Schedules | Not the cheapest | Over 1% dearer | The worst |
|-|-|-:|-:|-:|-:|
| 13, unrelated | random | 1,000 | 1 | 0 | 0.6% dearer |
| 16, in chains as aircraft fly them | the example's | 1,200 | 0 | 0 | the cheapest |
| 16, in chains | random | 1,200 | 5 | 1 | 20% |
| 2,100, as 150 separate groups of chains | the example's, or random | 12 | not counted | 0 | within 1% |

These are samples and not limits. The search is narrower for a larger schedule, and above 500
flights it never tries a second choice of trip. For a large airline whose flights all connect, the
cheapest plan isn't known, and so neither is the gap. Nine fleets of 100 aircraft that meet at a hub
were compared with the cheapest plans that keep each crew on one aircraft. Eight cost at most 1%
more than that, and one cost 6.5% more.

Long trips were measured on schedules made from 70 known trips of 1 to 14 days, with four flights a
day and 30 seeds for each length. Plans cost 0.07% more than the known trips on average, and 1.5%
more at worst. Tighter ones do worse: two schedules of 10-day trips, in which every duty needs all
five of the flights that it may have, cost 11% and 16% more.

Few nights and rides are an aim too, and not a promise. Of 3,000 schedules of 14 flights, at prices
where many plans tie, all got the cheapest plan, and one had three more nights and rides than it
needed. Three schedules of 700 flights were within 5% of the fewest. Above 50 flights, ties are only
sought out if pay, rides or a room costs exactly nothing. A schedule of up to 500 flights is then
searched twice, and takes about twice as long.

## What's proved, and what isn't
**Checked on every run,** before anything is printed. The check is proved to let through just those
plans in which:
- every flight that isn't past has exactly one working crew or is listed as uncovered, and a ride
  covers nothing
- past legs aside, nobody works or rides a flight that's uncovered, or that isn't in the schedule
- no new trip has a past leg
- every trip is an unbroken journey from a base back to the same base, with no layover there, and
  works at least one flight
- every trip meets all the limits above, to the minute, including each `duty.shorter` window that's
  open when a duty reports, by the airport's zone or else by the written offset
- no new trip is needless: no other single crew already rides all its work, and could do that work on
  the same journey, within the limits and without raising the cost

With `--keep`, each published trip is first put at today's times. A second check compares the plan
with those trips, and is proved to let it through only if:
- every published trip is kept or listed as dropped, unless it's wholly past
- a trip is only dropped if, at those times, one of its legs isn't in the schedule, it breaks a
  setting, or it rides a flight that the plan leaves uncovered
- a kept trip has the same number, journey, work and `retimed` mark. All that can change is that a
  ride that isn't past becomes work, and the trip is marked `more work` exactly then
- every new trip has a higher number than any in the saved file

**Neither check shows that every trip that could be flown is kept.** A leg may have been given the
wrong flight to follow, or none. Both take a past leg at the times that it was given, and don't look
for it in the schedule.

**Proved:**
- Putting a saved trip at today's times keeps its number, duties and roles. If a leg moves, it's to a
  flight with the same number and airports that departs within 120 minutes. The trip is marked
  `retimed` exactly when a departure or an arrival differs from the saved one.
- In a trip that meets the limits, no two legs overlap, at least the minimum rest lies between legs
  of different duties, and there are at least as many hotel nights as layovers.
- A trip's pay, allowance, hotels and fares follow the rules above to the cent, and its cost is
  their sum. It's never paid for fewer minutes than it flies, or than its duties' guarantees.
- One step of the search for coverage: of two crews on a flight, one that has used no more time or
  duties, and has as much time left, can make any connection or layover that the other can.

These proofs begin once the files have been read, and end before the plan is turned into text. They
take a zone's offset from UTC as given, and don't rule out a crash.

**Only tested:**
- That the search's plans pass the checks. One that didn't would stop the program.
- That a flight is uncovered only if no legal trip can work it. A model tries every trip on 7,500
  schedules of 12 flights, where many flights need three or four duties or a layover of over a day.
  A second search, test/uncoverable.py, confirms each uncovered flight and its reason on 61
  schedules of up to 954 flights.
- That plans are cheap and have few nights and rides, as above, and that where rooms have a price,
  no trip could drop a ride without costing more.
- That no crew could take over another's whole trip by moving a layover or dropping a ride, either.
- That keeping trips uncovers no flight, and that keeping a plan just saved changes nothing, on 1,025
  disrupted schedules.
- That no trip is dropped for an uncovered ride if kept crews could share out the work to cover it.
  A model tries every way to on 1,000 small cases.
- That a leg finds a retimed flight if there is one, and takes the nearest that's free. A model checks
  1,000 days on which flights share their numbers. Another checks who gets a contested flight, on
  8,000 days with rides and past legs. Crews that each lose a flight to another, where the trips'
  numbers decide, are only tested on a few examples.
- That a past leg follows its flight, so that a delay across TIME never doubles a crew, on 2,000 such
  days, and which legs get a warning.
- That short, frequent flights are planned about as fast as an ordinary week, on four airlines.
- Which reason a drop is given, when a crew gets more work, and the saved file. test/replanning.py
  audits 400 disrupted plans, and rolls three airlines through three weeks without losing a flight.
- That a save is all or nothing, under simulated crashes and failing disks.
- That the largest settings don't overflow a cost.
- Reading the files, the plan's totals, and the printed text. test/audit.py works out each printed
  trip again from the input files, under the example's rules and 60 random sets.
- Looking up a zone's offset, and that the written offsets then change nothing. test/real_clocks.py
  audits 36 schedules around changes of clocks by Python's own zones.

## How it works
src/reach.stet finds which flights can be covered, with a fallback trip for each.
src/selection.stet then looks for cheaper trips, as src/market.stet puts a worth on each flight and
src/pricing.stet searches for trips that cost less than their flights are worth. Where trips are
long, they start from a draft by src/chains.stet. To break ties, they may add a small surcharge to
each night and ride, which is never printed. src/detours.stet takes needless rides out of the chosen
trips, and src/takeovers.stet drops those that another crew can work. src/plans.stet and
src/legality.stet check the result, and src/report.stet prints it.

src/saved.stet reads and writes saved plans. src/retiming.stet puts the published trips at today's
times, src/keeping.stet picks those that can still be flown, and src/rivals.stet decides between two
that would work one flight. That comes before the search, which takes their flights as crewed.
src/drops.stet checks the result against them.
