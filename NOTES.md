# Notes

## Open questions
- **Who is passed in?** The spec doesn't mention the original bookings. We take every party in a request to need new seats, so the caller leaves out those who keep their booked flights.
- **Who goes first when seats are short?** The spec doesn't say. We take the caller's priority first, and then larger parties, since they're harder to fit.
- **When is a hotel due?** We go by the length of the wait alone. A policy that depends on the local night would need each airport's time zone.

## Rules that must always hold
1. A party is never split. It gets one answer, and either all of it travels on the same flights or none of it does.
2. No flight receives more people than it has room for.
3. Every route leads from where the party is to where it's going, and every connection allows enough time for both people and bags.
4. A hotel outside the airport is proposed only when everyone in the party is marked as able to enter there.
5. Nobody is stranded, or sent on a later route, while seats that would have served them are left empty or go to a lower priority.
6. Everyone gets the meals and the place to rest that the care policy gives them, even if they have no route.

## Other rules
- A connection starts when the party lands, or at the request's `now` if that's later. Exactly the connection time is enough.
- People and bags move at the same time, so the slower sets the connection. A party's extra minutes apply to its people, and the time for bags doesn't apply to a party with none checked.
- A connection time is for one direction between two terminals, whose names are compared exactly.
- Of routes that arrive together, the one with the fewest flights wins. If they tie on that too, it may be any of them, though the same request always gets the same plan. Comfort plays no part, so the long wait may fall at an airport where the party can't enter.
- Of parties with the same priority and size, the one listed first chooses first.
- A party may be moved to a later route, or even lose its only one, if more people of the same priority then travel. It never gives way to a lower priority.
- Every traveler takes one seat and gets the same care, so leave out an infant who travels on a lap. There are no cabins, and no limit on bags, hotel rooms or terminal places.
- Meals and the right to rest count from landing, for each wait by itself. Planning again counts the same meals again.
- A hotel stay runs from one trip after the connection starts until one trip before the people have to set off for their gate. If that's under the policy's shortest stay, the party gets places in the terminal.
- Parties don't share rooms, and bags stay checked through during a hotel stay.
- A stranded party's care runs for the policy's time from when its connection would start. It gets no bag transfers.
- `passed_over` isn't every earlier route. It has the nonstops that are still to leave, the earliest route that the party could make if there were seats, and the earliest if connections took no time.
- A flight is still to leave if it departs at or after the time that the connection starts.
- A route that's passed over blames the first connection that the party can't make, or else the first flight that it doesn't fit on. For one connection, a missing connection time is named first, then the time for people, the time for bags and passport control.
- A bag transfer's time to spare is rounded down to a whole minute.
- One bad entry refuses the whole request. That includes a party with no travelers or already at its destination, a flight that doesn't arrive after it departs, text that isn't UTF-8, and a repeated party, flight or connection time.
- A request in JSON may leave out a terminal's name, `extra_minutes`, `priority`, `needs_entry` and any list but `travelers`. Any other missing field refuses it, and so does one that's null or repeated. In a Go struct, a forgotten `CheckedBags` or `SpareSeats` can't be told from 0.
- Go's JSON stops at the year 9999, so a plan with a later time is an error.
