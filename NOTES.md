# Notes

## Open questions
- **Who is passed in?** The spec doesn't mention the original bookings. We take every party in a request to need new seats, so the caller leaves out those who keep their booked flights.
- **Who goes first when seats are short?** The spec doesn't say. We take the caller's priority first, and then larger parties, since they're harder to fit.
- **When is a hotel due?** We go by the length of the wait alone. A policy that depends on the local night would need each airport's time zone.

## Rules that must always hold
1. A party is never split. It gets one answer, and either all of it travels on the same flights or none of it does.
2. No flight receives more people than it has room for.
3. Every route leads from where the party is to where it's going, and every connection allows enough time for both people and bags.
4. A hotel outside the airport is proposed only when everyone in the party is marked as able to enter there.
5. Nobody is stranded, or sent on a later route, while seats that would have served them are left empty.
6. Everyone gets the meals and the place to rest that the care policy gives them, even if they have no route.
