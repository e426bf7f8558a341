# Notes

## Open questions
None.

## Rules that must always hold
1. A party is never split. It gets one answer, and either all of it travels on the same flights or none of it does.
2. No flight receives more people than it has room for. It gives out no more new seats than it has spare or given up, whatever anyone's priority. An infant on a lap takes no room.
3. Every route leads from where the party is to where it's going, and every connection allows enough time for both people and bags.
4. Nobody gets a hotel outside the airport, or a connection through passport control, unless everyone in the party is marked as able to enter there, infants included.
5. Unless they keep a booking, nobody is stranded, or sent on a later route, while seats that would have served them are their own, are left empty or go to a lower priority.
6. Unless they keep a booking, nobody has more time inside than they would on a route with the same arrival and number of flights, whose seats are empty, their own or given to a lower priority.
7. Everyone gets the meals and the place to rest that the care policy gives them, even if they have no route.
8. A party whose booking stands, at the listed times or the new ones, keeps exactly those flights. If a plan is booked, and asked for again with nothing else changed, nobody who had a route is moved, whichever of its delayed flights are now listed at their new times.
9. Nobody is routed on a cancelled flight.
10. No flight is delayed past its limit, or by more than some party asks for.
11. Everyone on a flight is given the same times for it.
12. Until it leaves, a party can begin a route with its first booked flight, unless that's the one it missed.
13. No booking is lost for want of a connection time.

In 5 and 6, and for blame, seats that another party holds are neither empty nor given to a lower priority.

## Other rules
These are the ones that neither SPEC.md nor README.md gives.

### Requests
- One bad entry refuses the whole request. Besides those that README.md names, that's a party with no travelers or already at its destination, a flight that doesn't arrive after it departs, and text that isn't UTF-8.
- A booked connection needs its connection time even if the flight has left, or comes after the one that's missed.
- A request in JSON may leave out a terminal's name, `extra_minutes`, `priority`, `needs_entry`, `on_lap`, `cancelled`, `max_delay_minutes` and any list but `travelers`. Any other missing field refuses it, and so does one that's null or repeated. In a Go struct, a forgotten `CheckedBags` or `SpareSeats` can't be told from 0.
- Any seated traveler counts as a lap for one infant, and flights have no limit on infants. An infant doesn't count toward a party's size, the people that a try seats, or the 600.
- There are no cabins, and no limit on bags, hotel rooms or terminal places.
- Go's JSON stops at the year 9999, so a plan with a later time is an error. Nobody asks for a delay that would land a flight after the last time that the library can hold, some 18,000 years from now.

### Connections
- People and bags move at the same time, so the slower sets the connection, and exactly that time is enough. A party's extra minutes apply to its people.
- A connection time is for one direction between two terminals, whose names are compared exactly.
- Delays are judged together, so one breaks no connection if the next flight waits long enough too. A party whose ask is turned down misses its flight like any other, and its proposal doesn't say that it asked.

### Routes and seats
- A route may return to an airport, as from DOH to BAH and back to reach another terminal. If it reaches the first flight that the party missed, the party needs spare seats there, since it gave up its own. If it gets them, the leg is `held` and isn't released.
- Of routes that tie on arrival, flights and time inside, a party may get any.
- Of parties with the same priority and size, the one listed first chooses first.
- A try that's kept may move another party of that priority to a later route, or cost it its only one.
- The 600 people include those who keep a booking, and the number of tries is rounded down. Tries go to stranded parties in the order of choosing, and one that would have no route even if it chose first doesn't use one up.

### Care and bags
- Meals and the right to rest count from landing, for each wait by itself. Planning again counts the same meals again, even those that are past. A wait has no limit, so a flight that's dated a year late earns thousands.
- A hotel goes by the length of the wait, and not by the local night. The stay runs from one trip after the moment that it counts from, until one trip before the people have to set off for their gate.
- Parties don't share rooms, and bags stay checked through during a hotel stay. An infant who can't enter is named like any other traveler.
- A stranded party's care runs for the policy's time from when it lands, or from `now` if that's later. It gets no bag transfers.
- A bag transfer's time to spare is rounded down.

### Reasons and the work sheet
- Reasons and routes passed over treat a cancelled flight as unlisted, though its id still has to be unique.
- `passed_over` isn't every earlier route. It has the nonstops that are still to leave, the earliest route that the party could make if there were seats, and the earliest if connections took no time. A route that ties with the party's own on arrival is never listed. A flight is still to leave if it departs at or after both the party's landing and `now`.
- A route that's passed over blames the first connection that the party can't make, or else the first flight with too few seats open to it.
- For one connection, a missing connection time is named first, then the time for people, the time for bags and passport control. A booked flight that has left is too soon for people.
- The work sheet lists all releases first, and then each delayed flight once, in the order that they now leave. It totals those who keep a booking, with their care and bags, apart from the rest. It leaves out any of those parts that would be empty.
