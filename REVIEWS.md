# Reviews
Bugs 1 to 3 and cases 3, 7 and 11 below have since been fixed. The owner has left the other cases as they are.

## 2027-01-07, of commit 6c340be
Two bugs, both in delays. Each needs a booking of three flights, and parties that land beyond the hub, so both are rare.

In the cases below, times are on one day in UTC, and `now` is 00:00 unless it's given. Nobody has checked bags, and everyone may enter only at DOH. Every connection takes 45 minutes for people. Flights have no spare seats and no limit unless they're given. The policy is that of README.md's Go example, with `max_flights` of 3 for the two bugs.

### Bug 1. A party loses its flights when operations agree to one delay before another
| Flight | Leaves | Lands | Limit |
|-|-|-|-|
| A | DOH 00:30 | FRA 06:30 | 20 |
| B | FRA 07:30 | ARN 09:30 | 20 |
| C | ARN 10:15 | HEL 11:15 | 20 |

- The four Nassers land at DOH at 00:00, and are booked to HEL on A, B and C.
- Lund lands at FRA at 07:00, and is booked to ARN on B.
- Ek lands at ARN at 09:45, and is booked to HEL on C.

The first plan is right: each flight waits 15 minutes, and everyone keeps their booking. Operations agree to B first. So, as README.md says to, list B from 07:45 to 09:45 with a limit of 5, and ask again with nothing else changed.

**Right answer:** everyone keeps the same flights at the same times, with A and C still delayed by 15. Rule 8 says that nobody who had a route is moved, "whether or not its delayed flights are now listed at their new times". The program gives that answer if any other choice of the three flights is listed at its new times.

**What it did:** A no longer waits, though C still does. The Nassers miss A with `too_soon_for_people`, and are stranded with `no_workable_route`. The sheet tells the desk to release their seats on A, B and C.

### Bug 2. A party is stranded for the sake of a delay that isn't granted
| Flight | Leaves | Lands | Limit |
|-|-|-|-|
| A | DOH 00:30 | FRA 06:30 | 20 |
| B | FRA 07:30 | ARN 09:30 | 20 |
| C | ARN 10:15 | HEL 11:15 | 0 |
| D | ARN 10:30 | OSL 11:30 | 20 |
| E | OSL 12:15 | TOS 14:00 | 0 |

- The four Nassers land at DOH at 00:00, and are booked to HEL on A, B and C.
- Lund lands at FRA at 07:00, and is booked to TOS on B, D and E.
- Ek lands at ARN at 10:00, and is booked to OSL on D.

Each party asks its first flight for 15 minutes. Lund's ask is rightly turned down, since D waits for Ek, and Lund would miss E anyway.

**Right answer:** A and D wait 15 minutes, the Nassers and Ek keep their bookings, and only Lund is stranded. README.md and NOTES.md turn down just two kinds of ask, and the Nassers' is neither. It breaks no booking that stands, and their second flight doesn't wait for anyone. The program gives that answer if B's limit is 0, and gives it again once that plan is booked and B's limit is 20.

**What it did:** only D waits. The Nassers miss A with `too_soon_for_people`, are stranded with `no_workable_route`, and release A, B and C.

### For the owner to decide
README.md or NOTES.md names each of these, so they aren't counted as bugs. Each was tried, and could hurt a passenger. QR1 flies from DOH at 00:30 to FRA at 06:30, with a limit of 20 in the first two. QR9 flies from DOH at 02:00 to FRA at 08:00.
1. **One tight connection blocks a delay for any number of people.** Eighty people land at 00:00, and ask QR1 for 15 minutes. Berg landed earlier, and is booked on QR1 and on from FRA at 07:29. All 80 are stranded, though Berg could take a flight with room at 08:00. The sheet doesn't say that they asked, or who was in the way.
2. **The longer ask wins, whatever it costs.** The four Nassers ask QR1 for 15 minutes, and go on from FRA at 07:30. Kim, alone and bound for FRA, asks for 20. It waits 20 and the Nassers are stranded, though QR9 has a seat for Kim.
3. **A party loses a first flight that it can make, because a later one is cancelled.** The Nassers landed at 00:00, and hold QR9 and a cancelled flight from FRA. Another from FRA has room. At 01:20 they're stranded and told to release QR9, as it "leaves too soon to reach", since their 45 minutes start again from `now`. They may be at its gate.
4. **A tie can pass over a party's own seats, and strand someone else.** The Nassers, with priority 1, miss QR1 and hold LH5 from FRA. SK2 is listed before LH5, with the same times and 4 spare seats. They take QR9 and SK2, and release LH5. Another four are stranded with `no_room`, though QR9 has room for both parties. Planning again after the release seats them, but the sheet doesn't say to.
5. **A party that has boarded is rebooked.** One minute after its flight leaves, a party that's still in the request is told to release it, and is given the last seats on the next.
6. **A hotel stay can be wholly in the past.** At 11:40, a party that keeps a flight at 12:00 is given a room from 01:00 to 10:15, under "May be arranged already".

### What else was tried, and held
All of it went through Go, against a release build.
- 60,000 small drawn requests with terminals, infants, priorities, cancellations, bookings and limits, against checks written apart from the project's models. They covered asks, missed flights and their obstacles, routes passed over, the seats left after releasing and booking, and the delays with the flights shuffled. Each plan was booked and asked for again with every choice of its delayed flights at their new times. Bug 1 came up twice, and nothing else did. Bug 2 was built by hand.
- About 60 odd requests in JSON: time zones, impossible dates, the largest numbers, null, repeated and misspelled fields, odd text, and input that's cut short or doubled. Each was read rightly or gave an error. The sheet prints a line break in a party's id as it is.
- 80,000 plans from 200 goroutines at once gave the same answers as single calls, and memory didn't grow. README.md's Go example prints what it says.
- With 3,000 flights, 20,000 booked people of whom 4,000 had their flight cancelled took 3 s. The slowest of 25 large requests took 14 s, for 5,000 people with no bookings, nearly half of them stranded.

## 2027-01-07, a second review, of commit 0b196b2
One new bug, in speed, and no new wrong answer. The code hasn't changed since the review above, so its two bugs are still open. The numbers go on from it.

### Bug 3. A plan for 2,000 people takes minutes when the flights are among few airports
Start from `busyHub` in hosts/go/recovery/size_test.go, and fold its 150 other airports into 30. That leaves 2,906 flights in two days, of which 600 leave the hub.
```go
request := busyHub(2000, 1, 5)
fold := func(airport *string) {
	if number, _ := strconv.Atoi((*airport)[1:]); number > 0 {
		*airport = fmt.Sprint("A", 1+(number-1)%30)
	}
}
for index := range request.Flights {
	fold(&request.Flights[index].Departure.Airport)
	fold(&request.Flights[index].Arrival.Airport)
}
request.Flights = slices.DeleteFunc(request.Flights, func(flight Flight) bool {
	return flight.Departure.Airport == flight.Arrival.Airport
})
```

**Right answer:** a plan in seconds. README.md gives 10 to 20 s for 3,000 flights and 2,000 people of whom a third to a half are stranded, and a third are stranded here. It also says to pass in everyone whenever things change. A connection with no time to spare is lost if its plan comes minutes after `now`, and Go can't stop a call.

**What it did:** these are the times of `Plan` in a release build, with nothing else running. The last column is the same request with a different priority for each party, set so that they choose in the same order.

| Request | Parties | Time | People seated | With a priority each |
|-|-|-|-|-|
| `busyHub(2000, 1, 5)` | 2,000 | 156 s | 1,331 | 0.9 s, and 1,330 seated |
| `busyHub(2000, 4, 5)` | 817 | 43 s | 1,327 | 0.4 s, and 1,322 seated |
| `busyHub(5000, 4, 9)` | 2,006 | 232 s | 2,493 | 0.6 s, and 2,490 seated |

It takes a night on which thousands need new seats. The slowest request for 200 people took 3 s.

### For the owner to decide
Each of these follows README.md or NOTES.md, so they aren't counted as bugs. Each was tried, and could hurt a passenger. The setting is that of the review above, with 60 minutes for bags. QR1 has no limit unless it's given, and LH5 flies from FRA at 10:00 to ARN at 12:00.

7. **A forgotten terminal gives a family's seats away.** The four Nassers hold QR9, which leaves from terminal 1. DOH's only connection time is from 1 to 1, and their arrival's terminal is left blank. The request isn't refused. They're stranded, as QR9 "has no known connection time", and their seats go to another party in the same plan.
8. **Planning again hides a rush for bags, and takes away a place to rest.** The two Raos landed at 00:00 with 2 bags. At 11:00 they're put on a flight at 12:00, with 0 minutes to spare for the bags and 2 places in the terminal. Book that and ask again at once, and the bags have 660 minutes to spare. The places have become a hotel stay that ended at 10:15, as in 6.
9. **A released seat skips the higher priority.** Berg holds QR9 and a cancelled LH5, and releases both. Kim, alone with priority 1 and bound for FRA, is given the last seat at 14:00 and a hotel, as QR9 "has too few seats". Release, book and plan again, and Berg's seat at 02:00 goes to a party with priority 0. Kim still flies 12 hours later. README.md doesn't say to plan again before booking.
10. **A booking that's longer than the policy allows can't be mended.** With `max_flights` of 2, the Nassers hold QR1, LH5 and a flight from ARN at 13:00 to HEL. They miss QR1. QR9 has 4 spare seats and meets LH5, but they're stranded with `no_flights`, and release all three.
11. **A party doesn't ask, though the two delays together would save it.** The Nassers hold QR1 and a flight from FRA at 07:15, each with a limit of 20. The second waits 15 minutes for Lund, who lands at FRA at 06:45. If QR1 waited 15 too, they'd make both. It doesn't, and they're stranded and release both.

### What else was tried, and held
All of it went through Go, against a release build.
- **Whole nights.** Nearly 10,000 drawn nights had six rounds each, in which `now` moved on, parties arrived or boarded, landings slipped, flights were cancelled, and operations agreed to delays or refused one. The seats always added up, no flight's delays together passed its limit, and the passing of time moved nobody. Listing all the delays before booking gave the same routes.
- **The work sheet.** In 14,000 of those rounds, its releases, delays, flights and totals for care and bags matched the proposals.
- **Who gets the seats.** The order of choosing and the tries matched a new model in 143,000 requests with up to three flights, held seats and two priorities. A try was kept in 832 of them. Requests with tied routes were left out.
- **The library in another program.** The package built when copied into another module, as README.md says. Go's own signals, recovery from a nil pointer, profiler and race detector still worked. Memory held steady over 15,000 short-lived threads and 120,000 refusals. JSON with millions of unclosed brackets was refused.
- **A closed hub.** With 150 other airports and 20,000 booked people, cancelling the hub's flights for 6, 12 or 24 hours took 10 to 42 s.
