# Missed connection recovery
When a late flight reaches a hub, two hundred people may miss their connections at once. This library works out what the transfer desk should do for them. It's written in Stet, and the desk's Go program calls it.

The desk passes in the traveling parties, the onward flights, the connection times and the airline's care policy. A party is people who travel together, and it's never split. For each party the library proposes a route, and lists the meals, the hotel or place inside the terminal, and the bag transfers that the route needs. It plans around the bookings that parties already hold, and can let a flight wait a few minutes for them. It returns proposals and reasons, and leaves booking and announcing to the caller.

## Build it and try it
You need Stet, Go 1.24 or later, and a C compiler. Run these commands from the top of the project.
```sh
stet release recovery.stet --lib c -o hosts/go/recovery/lib
cd hosts/go
go run ./desk < desk/testdata/doha.json
```
`desk` is a small caller that reads a request in JSON and prints a work sheet. This request is for a late flight into Doha, and here is one party's part of the sheet:
```text
Haddad (3) to NBO: the earliest route that they can make
  meals  12 at DOH
  rest   3 places inside DOH until Jan 8 18:20, as Omar can't enter
  bags   3 onto QR1341 at DOH, with 970 min to spare
  fly    QR1341 from DOH Jan 8 18:20 to NBO Jan 8 23:40
```

There are two more requests in that folder. In booked.json most parties have a booking, and in delayed.json two flights wait.

To check a change, run `stet prove --thorough` and then `stet test --thorough --scripts` from the top of the project. The second runs the Go tests too.

## Call it from Go
Call `recovery.Plan`, or `recovery.PlanJSON` if the request is in JSON. To try this program, save it as hosts/go/example/main.go, and run `go run ./example` in hosts/go/. Its comments show what it prints.
```go
package main

import (
	"fmt"
	"log"
	"time"

	"transferdesk/recovery"
)

func main() {
	now := time.Now()
	stop := func(airport string, hours time.Duration) recovery.Stop {
		return recovery.Stop{Airport: airport, Time: now.Add(hours * time.Hour)}
	}

	proposals, err := recovery.Plan(recovery.Request{
		Now: now,
		Parties: []recovery.Party{{
			ID: "Rao", Arrival: stop("DOH", 0), Destination: "LHR", CheckedBags: 2,
			Travelers: []recovery.Traveler{
				{Name: "Asha", MayEnterAt: []string{"DOH"}},
				{Name: "Dev", MayEnterAt: []string{"DOH"}},
			},
		}},
		Flights: []recovery.Flight{
			{ID: "QR7", Departure: stop("DOH", 2), Arrival: stop("LHR", 9), SpareSeats: 1},
			{ID: "QR15", Departure: stop("DOH", 12), Arrival: stop("LHR", 19), SpareSeats: 6},
		},
		ConnectionTimes: []recovery.ConnectionTime{{Airport: "DOH", PeopleMinutes: 45, BagMinutes: 60}},
		Policy: recovery.Policy{
			MaxFlights: 2, FirstMealMinutes: 120, MealIntervalMinutes: 300, RestAfterMinutes: 480,
			HotelTripMinutes: 60, ShortestStayMinutes: 240, GuestsPerRoom: 2, StrandedCareMinutes: 1440,
		},
	})
	if err != nil {
		log.Fatal(err)
	}

	for _, proposal := range proposals {
		fmt.Println(proposal.Party, proposal.Reason) // Rao earlier_routes_full
		for _, leg := range proposal.Legs {          // A stranded party has none.
			fmt.Println(leg.Flight, proposal.Seats) // QR15 2
		}
		for _, wait := range proposal.Waits {
			fmt.Println(wait.Airport, wait.Meals, wait.Shelter.Kind) // DOH 6 hotel
		}
	}
}
```
[request.go](hosts/go/recovery/request.go) and [proposal.go](hosts/go/recovery/proposal.go) describe each field. A malformed or ambiguous request gives an error that wraps `ErrBadRequest`. To use the package elsewhere, copy hosts/go/recovery/ into your own module once it's built.

## The desk's work, in order
1. **Ask for a plan.** Pass in everyone, since nothing is kept between calls, and parties compete for the same seats.
   - Give each party's onward flights in `Booked`, and leave those seats out of `SpareSeats`.
   - Keep a cancelled flight listed, and mark it `Cancelled`.
   - Give a flight a `MaxDelayMinutes` if operations might let it wait for its booked passengers. That's its limit.
   - List an infant on a lap as a traveler with `OnLap`.
2. **Get the delays agreed.** A leg with `DelayMinutes` counts on its flight waiting that long, and shows the new times.
   - If operations agree, list the flight at its new times from then on, with what's left of its limit. Otherwise it's taken to have left when `Now` passes its old departure.
   - If they refuse, set its limit to 0 and go back to step 1 before you release or book anything.
3. **Release** the flights in every proposal's `Release`, since new bookings may need those seats.
4. **Book** the legs that aren't `Held`, for the proposal's `Infants` as well as its `Seats`. Arrange its care and its bag transfers.
5. **Plan again** with the new bookings and spare seats, since the seats that were released may serve someone who was stranded. Do the same whenever things change.

## How a plan is made
The library settles the delays first, and the rest of the plan uses the new times. Parties whose bookings stand then keep them, and the others choose new routes. [NOTES.md](NOTES.md) has the finer rules.

### Bookings
A booking *stands* if none of its flights is cancelled, the first leaves at or after `Now`, and the party can make every connection. The party then keeps it, with the reason `keeps_booking`, even if a better route has room.

Otherwise the booking is *broken*. The proposal's `Missed` names the first flight that fails, and why, and the party is planned like any other. If it missed its first flight, it gives up its seats there, which are spare in this same plan. Its other booked seats stay its own, even on a later flight that it missed, and it needs no spare seats to use them.

Each connection in a booking needs a connection time, unless it's to or from a cancelled flight. If one has none, the request is refused, and the error names the party, the airport and both terminals.

### Delays
A party *asks* for a delay if its booking is broken, its first booked flight is listed to leave at or after `Now`, and delaying that flight within its limit would make the booking stand. Its later flights are taken at the times that this plan gives them. It asks only its first flight, for the fewest whole minutes that would do.

A flight waits for the longest ask that breaks no booking that stands at the listed times. Others may then take its spare seats.

### When a connection starts
A party can't act on a new plan until it has one, but it has been on its way to its first booked flight since it landed. So the time for a connection, the bags' time to spare and a hotel stay count from these moments:

| The party's route | Connections and bags | Hotel stays |
|-|-|-|
| Its booking | Landing | Landing |
| A new route that begins with its first booked flight, which it didn't miss | Landing | Landing, or `Now` if that's later |
| Any other new route | Landing, or `Now` if that's later | Landing, or `Now` if that's later |

The choice of a route, the reasons and the routes that are passed over all go by this table.

### Routes and seats
Parties that don't keep a booking choose by priority, and then those that need the most seats go first. Each takes the route that arrives soonest among those with room for all of it. A tie goes to the fewest flights, and then to the least *time inside*. That's the whole length, from landing to departure, of the waits for which the party would get places in the terminal.

A party that gets no route is *stranded*. Each stranded party gets a *try* at choosing first among its own priority, and that order is kept if it gives seats to more people of that priority.

## Limits
**Bookings, and planning again**
- Nobody else gets a party's own seats in a plan, even if it doesn't use them. So someone can be stranded for want of seats that are about to be released, until you plan again.
- A seat that's released can go to a lower priority in the next plan, while a higher one keeps its later booking.
- A hotel stay for a party that keeps its booking may already be over. And once a last-minute route is booked, the next plan overstates its bags' time to spare. **Go by the first plan** for that party's bags and care.
- A request can't say that a party has boarded, so one whose first flight has left is taken to have missed it. Leave that party out, or give that flight's landing as its `Arrival` and the rest as its booking.

**Delays**
- No flight waits at the cost of a booking that stands. It waits for the next longest ask, if there is one, so one tight connection can block a delay for many.
- The longer of two asks wins, which can cost the other party its onward flight.
- A party doesn't ask if another delay would break its booking anyway, or if waiting would only open a new route for it.

**Routes and seats**
- A plan doesn't always strand the fewest. With 9 seats and parties of 4, 4, 3, 3 and 3, 8 people fly where 9 could.
- A tie between routes needn't go to the flights that a party holds, or the way that suits another party. One can take the seat that another needed, when a second route was just as good for it.
- In a request for more than 600 people, each priority's tries stop at 20,000 divided by the number of parties that need a route. So 2,000 such parties have 10 tries, and 141 or fewer have all of theirs, however many others keep a booking. No clock is involved, so the same request always gets the same plan.
- A request for 600 people or fewer has all of its tries, and so can be slow.

## How long a plan takes
These times are for requests with 3,000 flights.

| People | Their situation | Time |
|-|-|-|
| 200 | They need new routes. | 0.07 s |
| 200 | The flights are among just ten airports, so thousands of routes tie for each party. | 0.12 s |
| 200 | They all travel alone, and nearly half are stranded. | 1.3 s |
| 600 | They all travel alone, and the flights are among a hub and just 30 other airports. | 6 s |
| 600 | They all travel alone among those airports, and over half are stranded. | 20 s |
| 2,000 or 5,000 | They travel among those airports, and their tries are cut short. | 3 s |
| 20,000 | They keep their bookings, so no route is sought. | 0.7 s |
| 20,000 | They have bookings, a tenth of them are late, and over 300 flights wait. | 0.7 s |

The tries take longer as more parties are stranded, and as more routes compete. Cutting them short seated at most 5 fewer of the 2,000 or 5,000. Weighing time inside takes longer as more routes tie.

## What's proved
These hold for every request that has been read. The claims are on `plan` in recovery.stet, in terms that planner/rules.stet and its parts in planner/rules/ define. They count time as "When a connection starts" says.

**Requests**
- A request gets a plan, unless it lists a party, a flight or a connection time twice, or has a bad booking. A booking is bad if it has an unlisted or repeated flight, doesn't lead from where the party lands to its destination, or has no connection time for a change that's neither to nor from a cancelled flight.
- Each party gets one proposal, with one route or none. It has a seat for each traveler who isn't on a lap, and counts the rest as infants.

**Delays**
- A flight's delay is 0, or is within its limit and exactly what some party asks for. A delayed flight is on somebody's route.
- Everyone on a flight is given the same delay and the same times, which are the listed ones plus that delay. The rules under the next three headings go by these new times.
- No flight waits less than a party asks, unless waiting that long would break a booking that stands at the listed times. No delay breaks such a booking.

**Bookings**
- A party whose booking stands, at the listed times or the new ones, keeps exactly those flights, with nothing passed over.
- A proposal names a missed flight if, and only if, the booking is broken. It's the first booked flight that the party can't take, and `cancelled` is given as the obstacle exactly when that flight is cancelled. The obstacle is never a missing connection time.
- The legs that are in the party's booking are marked as held, and no others are. Its other booked flights are released, in order.
- If you book a plan and ask again, with only the bookings and spare seats changed, everyone who had a route keeps the same flights, all held. Any of the delayed flights may be listed at their new times, with what's left of their limits. This claim is in moves_nobody.stet.

**Routes and seats**
- No flight gives out more new seats than it has spare or given up.
- Nobody is routed on a flight that's cancelled or has left.
- A route leads from where the party lands to its destination, on the given flights. It has no more of them than the policy allows, unless it's a booking that stands.
- Each connection allows the given time for the people and for any checked bags. It passes passport control only if everyone may enter, infants included.
- A party that doesn't keep a booking gets the best route that has seats open to it, and is stranded only if there's none. The best arrives soonest, then has the fewest flights, and then the least time inside. Seats are open to a party if they're its own, are empty or went to a lower priority. Another party's booked seats aren't open, except on a first flight that it missed.
- Each proposal's `Reason` is true. A flight that's blamed for too few seats has too few that are open to the party.

**Care and bags**
- Each wait has the meals that the policy gives, and a long one has just enough rooms or terminal places. Infants get none of their own. A stranded party's wait lasts as long as the policy says.
- A party that's due a rest gets a hotel if, and only if, everyone in it, infants included, is marked as able to enter there and there's time for the shortest stay. If it leaves at check-out, it has time for the trip back and for its connection.
- All of a party's checked bags are moved before each leg, from where they landed, and the time to spare is right to the whole minute.

The proofs stop at `plan`, so they don't cover the JSON on either side of it. They take it on trust that Stet's own library works as documented. A call could still fail by running out of memory, or if a count of meals or of the people seated overflowed, which takes millions of travelers and is checked at run time. They say that a call ends, but not how soon.

## What's only tested
- The order in which parties of the same priority choose, and the tries for stranded ones, are compared with a model in thousands of small cases with nonstop flights, and a few examples have connections. Where the tries are cut short is tested by examples, and so is how long a plan takes.
- The routes that are listed as passed over, the flight and the obstacle that each blames, and the names of the travelers who can't enter are compared with a model that lists every route. That's done in thousands of small cases, and checks the proved rules again too.
- Thousands of small cases with bookings check which obstacle is named for a missed flight that isn't cancelled, and that the request after booking a plan is accepted.
- Examples check that a malformed request is refused, such as one with too few laps or a negative limit. They also check the words for a refusal, the JSON between Stet and Go, and all of the Go code.
