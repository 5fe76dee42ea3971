# Reviews

Bugs 1 to 4 and points 1, 2 and 9 below have since been fixed, and so have point 8's long trips. The
owner has left points 3 to 7, 10 and 11 as they are.

## 2027-01-07, at 91677cb
Tried:
- 180,000 small replans in which flights share numbers, many with `--from`, against a separate model
  of README.md's rules. None panicked, hung, marked a trip wrongly or changed when it was kept again.
- 1,500 new seeds of test/replanning.py, with up to all flights retimed. Also 3,170 flights with a hub
  shut for a day, half canceled, or a lower limit. All passed the audit.
- A month of 16,001 flights with one number for each route: 39 s afresh, and 23 to 44 s to replan.
- Saved files that were cut short at each byte, doubled, linked or piped, a byte-order mark, CR LF,
  odd flight numbers, and a full disk.

There are three bugs. Each needs a number to be used twice on one route within a few hours.

In the cases below, times are on 2027-03-01 at +01:00, each flight takes an hour, each trip is one
duty, and a leg is work unless it says ride. The rules are examples/rules.json, and the saved trips
are given by `--keep`.

### Bug 1: an unchanged trip loses its flight to a retimed one, and two crews are stranded
Set `duty.max_flights` to 2, and use `--from 2027-03-01T09:00+01:00`.

    Trip 1    ride A1 AMS-MAD 08:00, X MAD-OSL 10:00, S OSL-AMS 12:00
    Trip 2    A1 AMS-MAD 08:00, ride X MAD-OSL 10:00, T OSL-AMS 12:00
    Trip 3    A3 AMS-OSL 08:00, S OSL-AMS 11:20
    Trip 4    A4 AMS-OSL 08:00, T OSL-AMS 13:00
    Schedule  X 10:00, S 11:20, T 12:00, S 13:00

**Right:** trip 3 keeps S 11:20, so trip 1 follows the nearest that's free, S 13:00, which is legal.
X then has its crew, and trip 2 can be flown exactly as saved, so it's kept (NOTES.md's rule 12).
Only trip 4 is dropped, and all four flights are covered. The program keeps just those three trips
if trip 4 is taken out of the file.

**Seen:** trip 4 is retimed onto trip 2's T 12:00, X and S 13:00 are uncovered, and it prints:

    Trip 1: S isn't scheduled as saved; its crew is at MAD
    Trip 2: it rides X, which is uncovered; its crew is at MAD

### Bug 2: a flight that's the second choice of two crews goes to the farther one
    Trip 1    A1 AMS-OSL 10:00, S OSL-AMS 12:00
    Trip 2    A2 AMS-OSL 11:00, S OSL-AMS 13:30
    Trip 3    A3 AMS-OSL 11:30, S OSL-AMS 13:20
    Schedule  A1 10:00, A2 11:00, A3 11:30, S 13:20, S 14:00

**Right:** trip 3 keeps S 13:20, and trips 1 and 2 would then both work S 14:00. README.md and
NOTES.md give it to the nearest saved departure. That's trip 2's, 30 minutes away against 120.

**Seen:** trip 1 is retimed onto it, and `Trip 2: S isn't scheduled as saved`. If the two trips swap
numbers, the other crew gets it.

### Bug 3: a drop is given the wrong reason
    Trip 1    S AMS-OSL 08:00, B1 OSL-AMS 11:00
    Trip 2    S AMS-OSL 09:00, T OSL-AMS 12:00
    Trip 3    A3 AMS-OSL 11:00, T OSL-AMS 13:00
    Schedule  S 08:00, A3 11:00, B1 11:00, T 12:00

**Right:** `Trip 3: it breaks connection.min_minutes`. Trip 2 is dropped, and a dropped trip holds no
flight (NOTES.md), so trip 3 has T 12:00 to follow, and README.md's first reason doesn't apply.

**Seen:** `Trip 3: T isn't scheduled as saved`, though no kept crew works T 12:00.

### For the owner to decide
These were all seen. README.md or NOTES.md allows each, but each could hurt a user.
1. **A crew that's late in the air is called kept, on a connection that it will miss.** Save A1
   AMS-OSL 08:00 and A2 OSL-AMS 09:40. The schedule now lands A1 at 10:00. From 08:30, the trip is
   `(kept)`, A1 lands at 09:00 and A2 counts as covered, with no warning. This needs no shared
   numbers, so it's likelier than any bug above. Should it warn, or go by the new arrival?
2. **A delay across `--from` doubles a crew or loses one.** With that trip and A1 moved to 08:10, a
   plan from 08:05 has two trips that work A1. With A2 moved to 09:50, a plan from 09:45 lists A2 as
   uncovered, says `0 dropped`, and never mentions the crew that's waiting for it at OSL.
3. **Two crews are dropped where one could fly.** With bug 1's rules, TIME and trip 1, let trip 2 end
   with S 13:00, and schedule only X 10:00 and S 13:00. Both trips are dropped and both flights are
   uncovered, though trip 1 could legally work both. NOTES.md allows this, but the ticket says that a
   trip that can still be flown is kept.
4. **A delay to all of a number's flights drops trips.** Two crews work S AMS-OSL at 08:00 and 09:00,
   and both flights move 40 minutes later. The second crew gets 08:40, as the ticket says. The first,
   due home from OSL at 11:00, is dropped, although each could have stayed with its own flight.
5. **The crew that's farthest from both flights can get both.** Trips 1 to 3 work S out and T home,
   at 08:00 and 11:00, 09:00 and 12:00, and 09:30 and 12:30. Only S 09:00 and T 12:30 are left. Trip 1
   gets them, by its lower number, and the two crews that were published to work them are dropped.
6. **A new trip can report in the past.** From 08:00, a flight at 08:00 gets a crew that reports at
   07:00.
7. **A saved file that's cut short between two trips is accepted.** The lost trips aren't listed as
   dropped, and new trips get their numbers.

## 2027-01-07, a second review, at 32b02da
The code hasn't changed, so the three bugs above are still open. That review was mostly of retiming.
This one tried planning afresh, the rules file, and airlines unlike those of test/airline.py:
- 10,796 random schedules of 8 to 150 flights, with zero and extreme settings, ties, and flights that
  land where they left. All passed test/audit.py, none changed when it was kept, and no trip was
  cheaper without one of its runs of rides.
- About 80 odd settings, times and files, such as repeated keys, nulls, stray quotes and other
  encodings, and `--save` onto an input or standard output. None showed a bug, but see 11 below.
- All 598 of Python's zones, in nine years from 2026 to 9998. Only Canada's, Cuba's, Morocco's and
  Western Sahara's differed. Python's data is older (2025b), so which is right couldn't be checked.
- Shuttles, islands, long haul, 90 bases, trips of up to 100 duties, and schedules built from a known
  cheap plan. Rolling 12 airlines forward a day at a time for two weeks lost no flight.

There's one new bug, which is one of speed. No illegal trip, wrong sum or panic was seen.

### Bug 4: an island airline's week takes minutes, and its month a quarter of an hour
Four airports have a 20-minute flight to each other one, every 20 minutes from 06:00 to 20:40. Use
examples/rules.json with `connection.min_minutes` set to 10, and this schedule, for 7 or 30 days:

    import itertools, sys
    print("flight,from,to,departs,arrives")
    for day in range(1, int(sys.argv[1]) + 1):
        for a, b in itertools.permutations(["AMS", "A", "B", "C"], 2):
            for m in range(360, 1260, 20):
                times = [f"2027-03-{day:02}T{t // 60:02}:{t % 60:02}+01:00" for t in (m, m + 20)]
                print(f"{a}{b}{day}-{m}", a, b, *times, sep=",")

**Right:** seconds for the week. README.md gives about 15 for a week of 4,000 flights, 50 for 7,500
through busy hubs, and a minute or two for a month of 16,000. Keeping a plan takes a quarter as long.

**Seen,** on a machine that plans test/airline.py's 3,912 flights in 3 s:

| Run | Flights | Time |
|-|-:|-:|
| The week | 3,780 | 152 s |
| The week again, with `--keep` and the plan just saved, so that there's nothing to plan | 3,780 | 166 s |
| The month | 16,200 | 967 s |
| The week, with the example's 30-minute connections | 3,780 | 36 s |
| The week, with `trip.max_duties` set to 1 | 3,780 | 3 s |

The week's plan passes the audit. The timetable needn't be regular: 20 aircraft that hop at random
among four airports, on 3,183 flights of 15 to 30 minutes, took 155 s with no `duty.max_flights`.

### For the owner to decide
These go on from the list above. All were seen, and README.md or NOTES.md allows each.

8. **Where crews stay out for a week or more, a plan can cost half as much again as it needs to.**
   README.md warns of 20%, though not as a limit, and its worst for a large airline is 6.5%. The
   script below writes 70 trips of N days, as a file that serves for both the flights and `--keep`.
   Use examples/rules.json with `"trip": {"max_minutes": 1440 × N, "max_duties": N}`.

   | N | Flights | Cost of the 70 trips, all kept | Planned afresh | Rides, where none is needed |
   |-:|-:|-:|-:|-:|
   | 4 | 1,120 | 669,594.10 | 669,593.80 | 0 |
   | 7 | 1,960 | 1,205,094.10 | 1,400,639.87, or 16% more | 195 |
   | 12 | 3,360 | 2,097,594.10 | 3,122,919.49, or 49% more | 885 |

       import random, sys
       days, rng = int(sys.argv[1]), random.Random(1)
       print("trip,duty,role,flight,from,to,departs,arrives")
       for trip in range(1, 71):
           here, start = "AMS", rng.randrange(360, 700, 5)
           for duty in range(1, days + 1):
               for leg in range(4):
                   to = rng.choice([f"S{i}" for i in range(15) if f"S{i}" != here])
                   if (duty, leg) == (days, 3): to = "AMS"
                   times = [f"2027-03-{trip % 7 + duty:02}T{t // 60:02}:{t % 60:02}+01:00"
                            for t in (start + 130 * leg, start + 130 * leg + 90)]
                   print(trip, duty, "work", f"F{trip}-{duty}-{leg}", here, to, *times, sep=",")
                   here = to

   Schedules built from one-day trips of eight or ten short flights came out 8 to 10% dearer.
9. **A crew whose flight out was canceled still covers the flight home.** Save A1 AMS-OSL 08:00 and
   A2 OSL-AMS 10:00. Take A1 out of the schedule, add another flight at 07:00 so that the file still
   spans the morning, and plan from 08:05. The trip is `(kept)` and A2 counts as covered, with no
   warning, though its crew never left AMS. README.md only warns of past legs that ran late.
10. **Rolling a day at a time is dear.** With the example's rules and README.md's four days of
    overlap, three airlines' two weeks cost 14 to 21% more than when planned at once. For a larger
    one's two months, rolling by the week cost 3% more, and by the month 0.5%. README.md gives no cost
    for rolling.
11. **Two ditto marks in an ignored column hide the flights between them.** Add a `note` column to
    examples/flights.csv, with a lone `"` on XA102's row and on XA301's. By CSV's rules that's one
    quoted cell, so three flights are neither covered nor listed, and it says `5 of 7 flights`.
