# Notes

## Open questions
None.

## Rules that must always hold
1. A party is never split. It gets one answer, and either all of it travels on the same flights or none of it does.
2. No flight receives more people than it has room for. It gives out no more new seats than it has spare or given up, whatever anyone's priority. An infant on a lap takes no room.
3. Every route leads from where the party is to where it's going, and every connection allows enough time for both people and bags.
4. Nobody gets a hotel outside the airport, or a connection through passport control, unless everyone in the party is marked as able to enter there, infants included.
5. Unless they keep a booking, nobody is stranded, or sent on a later route, while seats that would have served them are their own, are left empty or go to a lower priority.
6. Unless they keep a booking, nobody has more time inside than they would on a route with the same arrival and number of flights, whose seats are empty, their own or given to a lower priority.
7. Everyone gets the meals and the place to rest that the care policy gives them, even if they have no route.
8. A party whose booking stands, at the listed times or the new ones, keeps exactly those flights. If a plan is booked, and asked for again with nothing else changed, nobody who had a route is moved, whichever of its delayed flights are now listed at their new times.
9. Nobody is routed on a cancelled flight.
10. No flight is delayed past its limit, or by more than some party asks for.
11. Everyone on a flight is given the same times for it.
12. Until it leaves, a party can begin a route with its first booked flight, unless that's the one it missed.
13. No booking is lost for want of a connection time.

In 5 and 6, and for blame, seats that another party holds are neither empty nor given to a lower priority.

## Other rules
- Routes, reasons and routes passed over treat a cancelled flight as unlisted. A booking may name it, and its id still has to be unique.
- A booking stands if none of its flights is cancelled, the first leaves at or after `now`, and the party can make every connection. It's kept even if a better route has room, or it has more flights than the policy's limit, and nothing is passed over.
- A broken booking's `missed` is the first booked flight that fails that test. `cancelled` is named before the usual obstacles, and a flight that has left is too soon for people.
- If the missed flight is the booking's first, the party's seats there are given up, and are spare in the same plan. All its other booked seats stay its own, even on a later flight that it missed. It needs no spare seats to use them, and nobody else gets them in this plan.
- Otherwise a party with a broken booking is planned like any other. A tie between routes needn't go to the flights that it holds.
- A leg is `held` if it's in the party's booking, and `release` has the booked flights that aren't on its route, in booked order.
- A route that returns to the airport can reach the first flight that the party missed. The party then needs spare seats there like anyone else, since it gave up its own. If it gets them, the leg is `held` and isn't released.
- A party asks for a delay if its booking is broken, its first booked flight is listed to leave at or after `now`, and the booking would stand with that flight delayed within its `max_delay_minutes`, and its later flights at the times that the plan gives them. It asks that flight alone, for the fewest whole minutes that would do. Nobody else asks, even if a delay would open a new route.
- A flight is delayed by the most that's asked that breaks no booking that stands at the listed times, which may be nothing, however many people ask. Of two asks the longer wins, even if the other party then misses its next flight. Flights are judged together, so a delay breaks no connection if the next flight waits long enough too. A party whose ask is turned down misses its flight like any other, and its proposal doesn't say that it asked. Every other rule goes by the new times.
- A connection starts when the party lands, or at the request's `now` if that's later. Exactly the connection time is enough.
- A booking's first connection starts at landing, even if `now` is later. So a party that keeps one has its hotel stay and its bags' time to spare counted from landing, and its check-in may be in the past.
- A new route that begins with the first booked flight has that connection, and its bags' time to spare, counted from landing too, unless the party missed that flight. So do reasons and routes passed over. Its hotel stay and its time inside go by `now`, like any new route's.
- People and bags move at the same time, so the slower sets the connection. A party's extra minutes apply to its people, and the time for bags doesn't apply to a party with none checked.
- A connection time is for one direction between two terminals, whose names are compared exactly.
- A route may return to an airport. With three flights, a party that has no way to another terminal can be flown DOH to BAH and back to reach it.
- Of routes that arrive together, the one with the fewest flights wins. If they tie on that too, the one with the least time inside wins. That's the total length, from landing to departure, of the waits for which the party would get places in the terminal, for either reason. A wait with a hotel, or one that's too short to earn a rest, counts as nothing. If they still tie, it may be any of them, though the same request always gets the same plan.
- A tie between routes needn't go the way that suits another party. So a party can take the seat that another needed, when a second route was just as good for it.
- The seating needn't strand the fewest. With 9 seats and parties of 4, 4, 3, 3 and 3, 8 fly where 9 could.
- When seats are short, priority goes first, and then size. Of parties with the same priority and size, the one listed first chooses first.
- A party may be moved to a later route, or even lose its only one, if more people of the same priority then have seats. It never gives way to a lower priority.
- The 600 people beyond which the tries are cut short include those who keep a booking, but not infants on laps. The number of tries is rounded down. They go to stranded parties in the order of choosing, and one that would have no route even if it chose first doesn't use one up.
- A traveler who's marked `on_lap` is an infant, who takes no seat, and gets no meal, hotel bed or terminal place of its own. Any seated traveler counts as a lap, and flights have no limit on infants. An infant counts like anyone else for entry, and is named among those who can't enter.
- Every other traveler takes one seat and gets the same care. There are no cabins, and no limit on bags, hotel rooms or terminal places.
- A party's size, for the order of choosing and for the tries, is its seats.
- Meals and the right to rest count from landing, for each wait by itself. Planning again counts the same meals again, even those that are past. A wait has no limit, so a flight that's dated a year late earns thousands.
- A hotel goes by the length of the wait, and not by the local night.
- A hotel stay runs from one trip after the connection starts until one trip before the people have to set off for their gate. If that's under the policy's shortest stay, the party gets places in the terminal.
- Parties don't share rooms, and bags stay checked through during a hotel stay.
- A stranded party's care runs for the policy's time from when its connection would start. It gets no bag transfers.
- `passed_over` isn't every earlier route. It has the nonstops that are still to leave, the earliest route that the party could make if there were seats, and the earliest if connections took no time. A route that ties with the party's own on arrival is never listed.
- A flight is still to leave if it departs at or after the time that the connection starts.
- A route that's passed over blames the first connection that the party can't make, or else the first flight on which it wouldn't fit even with the seats that are empty, its own or given to a lower priority. For one connection, a missing connection time is named first, then the time for people, the time for bags and passport control.
- A bag transfer's time to spare is rounded down to a whole minute.
- One bad entry refuses the whole request. That includes a party with no travelers, with more infants than seated travelers or already at its destination, a flight that doesn't arrive after it departs or has a negative `max_delay_minutes`, text that isn't UTF-8, and a repeated party, flight or connection time. So does a booking that has an unlisted flight, repeats one, or doesn't lead, airport to airport, from where the party lands to its destination, or that has no connection time for one of its connections, unless that's to or from a cancelled flight. That goes even for a flight that has left, or that comes after the one that's missed.
- A request in JSON may leave out a terminal's name, `extra_minutes`, `priority`, `needs_entry`, `on_lap`, `cancelled`, `max_delay_minutes` and any list but `travelers`. Any other missing field refuses it, and so does one that's null or repeated. In a Go struct, a forgotten `CheckedBags` or `SpareSeats` can't be told from 0.
- The work sheet lists all releases first, and then each delayed flight once, in the order that they now leave. It totals those who keep a booking, with their care and bags, apart from the rest. It leaves out any of those parts that would be empty.
- Go's JSON stops at the year 9999, so a plan with a later time is an error. Nobody asks for a delay that would land a flight after the last time that the library can hold, some 18,000 years from now.
