# Reviews

## 2027-01-07, at 91677cb
Tried:
- 180,000 small replans in which flights share numbers, many with `--from`, against a separate model
  of README.md's rules. None panicked, hung, marked a trip wrongly or changed when it was kept again.
- 1,500 new seeds of test/replanning.py, with up to all flights retimed. Also 3,170 flights with a hub
  shut for a day, half canceled, or a lower limit. All passed the audit.
- A month of 16,001 flights with one number for each route: 39 s afresh, and 23 to 44 s to replan.
- Saved files that were cut short at each byte, doubled, linked or piped, a byte-order mark, CR LF,
  odd flight numbers, and a full disk.

There are three bugs. Each needs a number to be used twice on one route within a few hours.

In the cases below, times are on 2027-03-01 at +01:00, each flight takes an hour, each trip is one
duty, and a leg is work unless it says ride. The rules are examples/rules.json, and the saved trips
are given by `--keep`.

### Bug 1: an unchanged trip loses its flight to a retimed one, and two crews are stranded
Set `duty.max_flights` to 2, and use `--from 2027-03-01T09:00+01:00`.

    Trip 1    ride A1 AMS-MAD 08:00, X MAD-OSL 10:00, S OSL-AMS 12:00
    Trip 2    A1 AMS-MAD 08:00, ride X MAD-OSL 10:00, T OSL-AMS 12:00
    Trip 3    A3 AMS-OSL 08:00, S OSL-AMS 11:20
    Trip 4    A4 AMS-OSL 08:00, T OSL-AMS 13:00
    Schedule  X 10:00, S 11:20, T 12:00, S 13:00

**Right:** trip 3 keeps S 11:20, so trip 1 follows the nearest that's free, S 13:00, which is legal.
X then has its crew, and trip 2 can be flown exactly as saved, so it's kept (NOTES.md's rule 12).
Only trip 4 is dropped, and all four flights are covered. The program keeps just those three trips
if trip 4 is taken out of the file.

**Seen:** trip 4 is retimed onto trip 2's T 12:00, X and S 13:00 are uncovered, and it prints:

    Trip 1: S isn't scheduled as saved; its crew is at MAD
    Trip 2: it rides X, which is uncovered; its crew is at MAD

### Bug 2: a flight that's the second choice of two crews goes to the farther one
    Trip 1    A1 AMS-OSL 10:00, S OSL-AMS 12:00
    Trip 2    A2 AMS-OSL 11:00, S OSL-AMS 13:30
    Trip 3    A3 AMS-OSL 11:30, S OSL-AMS 13:20
    Schedule  A1 10:00, A2 11:00, A3 11:30, S 13:20, S 14:00

**Right:** trip 3 keeps S 13:20, and trips 1 and 2 would then both work S 14:00. README.md and
NOTES.md give it to the nearest saved departure. That's trip 2's, 30 minutes away against 120.

**Seen:** trip 1 is retimed onto it, and `Trip 2: S isn't scheduled as saved`. If the two trips swap
numbers, the other crew gets it.

### Bug 3: a drop is given the wrong reason
    Trip 1    S AMS-OSL 08:00, B1 OSL-AMS 11:00
    Trip 2    S AMS-OSL 09:00, T OSL-AMS 12:00
    Trip 3    A3 AMS-OSL 11:00, T OSL-AMS 13:00
    Schedule  S 08:00, A3 11:00, B1 11:00, T 12:00

**Right:** `Trip 3: it breaks connection.min_minutes`. Trip 2 is dropped, and a dropped trip holds no
flight (NOTES.md), so trip 3 has T 12:00 to follow, and README.md's first reason doesn't apply.

**Seen:** `Trip 3: T isn't scheduled as saved`, though no kept crew works T 12:00.

### For the owner to decide
These were all seen. README.md or NOTES.md allows each, but each could hurt a user.
1. **A crew that's late in the air is called kept, on a connection that it will miss.** Save A1
   AMS-OSL 08:00 and A2 OSL-AMS 09:40. The schedule now lands A1 at 10:00. From 08:30, the trip is
   `(kept)`, A1 lands at 09:00 and A2 counts as covered, with no warning. This needs no shared
   numbers, so it's likelier than any bug above. Should it warn, or go by the new arrival?
2. **A delay across `--from` doubles a crew or loses one.** With that trip and A1 moved to 08:10, a
   plan from 08:05 has two trips that work A1. With A2 moved to 09:50, a plan from 09:45 lists A2 as
   uncovered, says `0 dropped`, and never mentions the crew that's waiting for it at OSL.
3. **Two crews are dropped where one could fly.** With bug 1's rules, TIME and trip 1, let trip 2 end
   with S 13:00, and schedule only X 10:00 and S 13:00. Both trips are dropped and both flights are
   uncovered, though trip 1 could legally work both. NOTES.md allows this, but the ticket says that a
   trip that can still be flown is kept.
4. **A delay to all of a number's flights drops trips.** Two crews work S AMS-OSL at 08:00 and 09:00,
   and both flights move 40 minutes later. The second crew gets 08:40, as the ticket says. The first,
   due home from OSL at 11:00, is dropped, although each could have stayed with its own flight.
5. **The crew that's farthest from both flights can get both.** Trips 1 to 3 work S out and T home,
   at 08:00 and 11:00, 09:00 and 12:00, and 09:30 and 12:30. Only S 09:00 and T 12:30 are left. Trip 1
   gets them, by its lower number, and the two crews that were published to work them are dropped.
6. **A new trip can report in the past.** From 08:00, a flight at 08:00 gets a crew that reports at
   07:00.
7. **A saved file that's cut short between two trips is accepted.** The lost trips aren't listed as
   dropped, and new trips get their numbers.
