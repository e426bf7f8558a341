# Reviews

## 2027-01-07, of commit 6c340be
Two bugs, both in delays. Each needs a booking of three flights, and parties that land beyond the hub, so both are rare.

In the cases below, times are on one day in UTC, and `now` is 00:00 unless it's given. Nobody has checked bags, and everyone may enter only at DOH. Every connection takes 45 minutes for people. Flights have no spare seats and no limit unless they're given. The policy is that of README.md's Go example, with `max_flights` of 3 for the two bugs.

### Bug 1. A party loses its flights when operations agree to one delay before another
| Flight | Leaves | Lands | Limit |
|-|-|-|-|
| A | DOH 00:30 | FRA 06:30 | 20 |
| B | FRA 07:30 | ARN 09:30 | 20 |
| C | ARN 10:15 | HEL 11:15 | 20 |

- The four Nassers land at DOH at 00:00, and are booked to HEL on A, B and C.
- Lund lands at FRA at 07:00, and is booked to ARN on B.
- Ek lands at ARN at 09:45, and is booked to HEL on C.

The first plan is right: each flight waits 15 minutes, and everyone keeps their booking. Operations agree to B first. So, as README.md says to, list B from 07:45 to 09:45 with a limit of 5, and ask again with nothing else changed.

**Right answer:** everyone keeps the same flights at the same times, with A and C still delayed by 15. Rule 8 says that nobody who had a route is moved, "whether or not its delayed flights are now listed at their new times". The program gives that answer if any other choice of the three flights is listed at its new times.

**What it did:** A no longer waits, though C still does. The Nassers miss A with `too_soon_for_people`, and are stranded with `no_workable_route`. The sheet tells the desk to release their seats on A, B and C.

### Bug 2. A party is stranded for the sake of a delay that isn't granted
| Flight | Leaves | Lands | Limit |
|-|-|-|-|
| A | DOH 00:30 | FRA 06:30 | 20 |
| B | FRA 07:30 | ARN 09:30 | 20 |
| C | ARN 10:15 | HEL 11:15 | 0 |
| D | ARN 10:30 | OSL 11:30 | 20 |
| E | OSL 12:15 | TOS 14:00 | 0 |

- The four Nassers land at DOH at 00:00, and are booked to HEL on A, B and C.
- Lund lands at FRA at 07:00, and is booked to TOS on B, D and E.
- Ek lands at ARN at 10:00, and is booked to OSL on D.

Each party asks its first flight for 15 minutes. Lund's ask is rightly turned down, since D waits for Ek, and Lund would miss E anyway.

**Right answer:** A and D wait 15 minutes, the Nassers and Ek keep their bookings, and only Lund is stranded. README.md and NOTES.md turn down just two kinds of ask, and the Nassers' is neither. It breaks no booking that stands, and their second flight doesn't wait for anyone. The program gives that answer if B's limit is 0, and gives it again once that plan is booked and B's limit is 20.

**What it did:** only D waits. The Nassers miss A with `too_soon_for_people`, are stranded with `no_workable_route`, and release A, B and C.

### For the owner to decide
README.md or NOTES.md names each of these, so they aren't counted as bugs. Each was tried, and could hurt a passenger. QR1 flies from DOH at 00:30 to FRA at 06:30, with a limit of 20 in the first two. QR9 flies from DOH at 02:00 to FRA at 08:00.
1. **One tight connection blocks a delay for any number of people.** Eighty people land at 00:00, and ask QR1 for 15 minutes. Berg landed earlier, and is booked on QR1 and on from FRA at 07:29. All 80 are stranded, though Berg could take a flight with room at 08:00. The sheet doesn't say that they asked, or who was in the way.
2. **The longer ask wins, whatever it costs.** The four Nassers ask QR1 for 15 minutes, and go on from FRA at 07:30. Kim, alone and bound for FRA, asks for 20. It waits 20 and the Nassers are stranded, though QR9 has a seat for Kim.
3. **A party loses a first flight that it can make, because a later one is cancelled.** The Nassers landed at 00:00, and hold QR9 and a cancelled flight from FRA. Another from FRA has room. At 01:20 they're stranded and told to release QR9, as it "leaves too soon to reach", since their 45 minutes start again from `now`. They may be at its gate.
4. **A tie can pass over a party's own seats, and strand someone else.** The Nassers, with priority 1, miss QR1 and hold LH5 from FRA. SK2 is listed before LH5, with the same times and 4 spare seats. They take QR9 and SK2, and release LH5. Another four are stranded with `no_room`, though QR9 has room for both parties. Planning again after the release seats them, but the sheet doesn't say to.
5. **A party that has boarded is rebooked.** One minute after its flight leaves, a party that's still in the request is told to release it, and is given the last seats on the next.
6. **A hotel stay can be wholly in the past.** At 11:40, a party that keeps a flight at 12:00 is given a room from 01:00 to 10:15, under "May be arranged already".

### What else was tried, and held
All of it went through Go, against a release build.
- 60,000 small drawn requests with terminals, infants, priorities, cancellations, bookings and limits, against checks written apart from the project's models. They covered asks, missed flights and their obstacles, routes passed over, the seats left after releasing and booking, and the delays with the flights shuffled. Each plan was booked and asked for again with every choice of its delayed flights at their new times. Bug 1 came up twice, and nothing else did. Bug 2 was built by hand.
- About 60 odd requests in JSON: time zones, impossible dates, the largest numbers, null, repeated and misspelled fields, odd text, and input that's cut short or doubled. Each was read rightly or gave an error. The sheet prints a line break in a party's id as it is.
- 80,000 plans from 200 goroutines at once gave the same answers as single calls, and memory didn't grow. README.md's Go example prints what it says.
- With 3,000 flights, 20,000 booked people of whom 4,000 had their flight cancelled took 3 s. The slowest of 25 large requests took 14 s, for 5,000 people with no bookings, nearly half of them stranded.
