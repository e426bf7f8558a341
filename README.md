# Missed connection recovery
A library for a transfer desk's Go program. When a late flight reaches the hub, it finds an onward route for each traveling party, and itemizes the meals, the hotel or place inside the terminal, and the bag transfers that the route needs. It plans around the bookings that parties already hold, lets a flight wait a few minutes for them, and returns proposals and reasons. Booking and announcing stay with the caller.

## Build it and try it
You need Stet, Go 1.24 or later, and a C compiler.
```sh
stet release recovery.stet --lib c -o hosts/go/recovery/lib
cd hosts/go
go run ./desk < desk/testdata/doha.json
go test ./...
```
`desk` is a small caller that prints a work sheet. Its sample is a late flight into Doha, and part of the sheet is:
```text
Haddad (3) to NBO: the earliest route that they can make
  meals  12 at DOH
  rest   3 places inside DOH until Jan 8 18:20, as Omar can't enter
  bags   3 onto QR1341 at DOH, with 970 min to spare
  fly    QR1341 from DOH Jan 8 18:20 to NBO Jan 8 23:40
```

desk/testdata/booked.json is a second sample, in which most parties have a booking. In delayed.json beside it, two flights wait.

## Call it from Go
Call `recovery.Plan`, or `recovery.PlanJSON` if the request is in JSON. This program runs from any new folder in hosts/go/. To use the package elsewhere, copy hosts/go/recovery/ into your own module once it's built.
```go
package main

import (
	"fmt"
	"log"
	"time"

	"transferdesk/recovery"
)

func main() {
	now := time.Now()
	stop := func(airport string, hours time.Duration) recovery.Stop {
		return recovery.Stop{Airport: airport, Time: now.Add(hours * time.Hour)}
	}

	proposals, err := recovery.Plan(recovery.Request{
		Now: now,
		Parties: []recovery.Party{{
			ID: "Rao", Arrival: stop("DOH", 0), Destination: "LHR", CheckedBags: 2,
			Travelers: []recovery.Traveler{
				{Name: "Asha", MayEnterAt: []string{"DOH"}},
				{Name: "Dev", MayEnterAt: []string{"DOH"}},
			},
		}},
		Flights: []recovery.Flight{
			{ID: "QR7", Departure: stop("DOH", 2), Arrival: stop("LHR", 9), SpareSeats: 1},
			{ID: "QR15", Departure: stop("DOH", 12), Arrival: stop("LHR", 19), SpareSeats: 6},
		},
		ConnectionTimes: []recovery.ConnectionTime{{Airport: "DOH", PeopleMinutes: 45, BagMinutes: 60}},
		Policy: recovery.Policy{
			MaxFlights: 2, FirstMealMinutes: 120, MealIntervalMinutes: 300, RestAfterMinutes: 480,
			HotelTripMinutes: 60, ShortestStayMinutes: 240, GuestsPerRoom: 2, StrandedCareMinutes: 1440,
		},
	})
	if err != nil {
		log.Fatal(err)
	}

	for _, proposal := range proposals {
		fmt.Println(proposal.Party, proposal.Reason) // Rao earlier_routes_full
		for _, leg := range proposal.Legs {          // A stranded party has none.
			fmt.Println(leg.Flight, proposal.Seats) // QR15 2
		}
		for _, wait := range proposal.Waits {
			fmt.Println(wait.Airport, wait.Meals, wait.Shelter.Kind) // DOH 6 hotel
		}
	}
}
```
[request.go](hosts/go/recovery/request.go) and [proposal.go](hosts/go/recovery/proposal.go) describe each field. List an infant on a lap as a traveler with `OnLap`, and book the proposal's `Infants` as well as its `Seats`. A malformed or ambiguous request gives an error that wraps `ErrBadRequest`. Nothing is kept between calls, so parties that compete for the same seats belong in one request.

## Bookings
Pass in everyone whenever things change. Give each party's onward flights in `Booked`, and leave those seats out of `SpareSeats`. Keep a cancelled flight listed, and mark it `Cancelled`. Each connection in a booking needs a connection time, unless it's to or from a cancelled flight. If one has none, the request is refused, and the error names the party, the airport and both terminals.
- A booking stands if none of its flights is cancelled, the first hasn't left, and the party can make every connection, counting from when it lands. The party keeps it, with the reason `keeps_booking`.
- Otherwise the proposal's `Missed` names the first flight that fails, and why, and the party is planned from `Now` like any other. If that's its first flight, its seats there are spare in this same plan. Its other booked seats stay its own.
- If it missed a later flight, its new route may begin with its first booked flight until that leaves. That connection counts from landing, and any other first flight counts from `Now`.
- Make every proposal's `Release` first, since new bookings may need those seats. Then book the legs that aren't `Held`.

Nobody else gets a party's own seats in this plan, even if it doesn't use them. So someone can be stranded for want of seats that are about to be released. **Plan again once they're released.**

Planning again has two limits:
- Once a last-minute route is booked, the next plan overstates its bags' time to spare, and may show a hotel stay that's past. **Go by the first plan** for that party's bags and care.
- A seat that's released can go to a lower priority in the next plan, while a higher one keeps its later booking.

A request can't say that a party has boarded, so one whose first flight has left is taken to have missed it. Leave that party out, or give that flight's landing as its `Arrival` and the rest as its booking.

## Letting a flight wait
Give a flight a `MaxDelayMinutes` if operations might let it wait for its booked passengers.
- A party asks for a delay if its booking is broken, its first booked flight is listed to leave at or after `Now`, and the booking would stand with that flight delayed within its limit, and its later flights at the times that this plan gives them. It asks only its first flight, for the fewest whole minutes that would do.
- The flight is delayed by the most that's asked that breaks no booking that stands, and the whole plan uses the new times. Others may take its spare seats.
- Each leg has the new times, and its `DelayMinutes`. The work sheet lists each delayed flight once, after any releases.

**Once operations agree, list the flight at its new times, with what's left of its limit.** Otherwise it's taken to have left when `Now` passes its old departure. If they refuse, set its limit to 0 and plan again before you book.

This has two limits:
- No flight waits at the cost of a booking that stands. It waits for the next longest ask, if there is one, so one tight connection can block a delay for many.
- The longer of two asks wins, which can cost the other party its onward flight.

## How it chooses
Parties that don't keep a booking choose by priority, and then those that need the most seats first. Each takes the route that arrives soonest among those with room for all of it. A tie goes to the fewest flights, and then to the least time inside, which is the length of the waits for which it would get places in the terminal. Then each stranded party gets a try at choosing first among its own priority, and that order is kept if it gives seats to more people of that priority. [NOTES.md](NOTES.md) has the finer rules.

**In a request for more than 600 people, each priority's tries stop at 20,000 divided by the number of parties that need a route.** So 2,000 such parties have 10 tries, and 141 or fewer have all of theirs, however many others keep a booking. No clock is involved, so the same request always gets the same plan.

This has two more limits:
- It doesn't always find the seating that strands the fewest.
- A tie between routes needn't go the way that suits another party. One can take the seat that another needed, when a second route was just as good for it.

With 3,000 flights, a plan for 200 people took 0.07 s, or 1.3 s when they all traveled alone and nearly half were stranded. The tries take longer as more parties are stranded, and as more routes compete. With the flights among a hub and just 30 other airports, 600 people who traveled alone took 6 s, or 20 s when over half were stranded. With their tries cut short, 2,000 or 5,000 people took 3 s there, and at most 5 fewer were seated than with every try. Weighing time inside costs more as more routes tie. With the 3,000 flights among just ten airports, and thousands of ties for each party, 200 people took 0.12 s. No route is sought for those who keep a booking, and 20,000 of them took 0.7 s. It was the same when a tenth of them were late, and over 300 flights waited.

## What's proved
These hold for every request that has been read. The claims are on `plan` in recovery.stet, in terms that planner/rules.stet defines.

**Requests**
- A request gets a plan, unless it lists a party, a flight or a connection time twice, or has a bad booking. A booking is bad if it has an unlisted or repeated flight, doesn't lead from where the party lands to its destination, or has no connection time for a change that's neither to nor from a cancelled flight.
- Each party gets one proposal, with one route or none. It has a seat for each traveler who isn't on a lap, and counts the rest as infants.

**Delays**
- A flight's delay is 0, or is within its limit and exactly what some party asks for. A delayed flight is on somebody's route.
- Everyone on a flight is given the same delay and the same times, which are the listed ones plus that delay. The rules under the next three headings go by these new times.
- No flight waits less than a party asks, unless waiting that long would break a booking that stands at the listed times. No delay breaks such a booking.

**Bookings**
- A party whose booking stands, at the listed times or the new ones, keeps exactly those flights, with nothing passed over.
- A proposal names a missed flight if, and only if, the booking is broken. It's the first booked flight that the party can't take, and `cancelled` is given as the obstacle exactly when that flight is cancelled. The obstacle is never a missing connection time.
- The legs that are in the party's booking are marked as held, and no others are. Its other booked flights are released, in order.
- If you book a plan and ask again, with only the bookings and spare seats changed, everyone who had a route keeps the same flights, all held. Any of the delayed flights may be listed at their new times, with what's left of their limits. This claim is on `moves_nobody` in proofs/recovery.stet.

**Routes and seats**
- No flight gives out more new seats than it has spare or given up.
- Nobody is routed on a flight that's cancelled or has left.
- A route leads from where the party lands to its destination, on the given flights. It has no more of them than the policy allows, unless it's a booking that stands.
- Each connection allows the given time for the people and for any checked bags. It passes passport control only if everyone may enter, infants included.
- A party that doesn't keep a booking gets the best route that has seats open to it, and is stranded only if there's none. The best arrives soonest, then has the fewest flights, and then the least time inside. Seats are open to a party if they're its own, are empty or went to a lower priority. Another party's booked seats aren't open, except on a first flight that it missed.
- Each proposal's `Reason` is true. A flight that's blamed for too few seats has too few that are open to the party.

**Care and bags**
- Each wait has the meals that the policy gives, and a long one has just enough rooms or terminal places. Infants get none of their own. A stranded party's wait lasts as long as the policy says.
- A party that's due a rest gets a hotel if, and only if, everyone in it, infants included, is marked as able to enter there and there's time for the shortest stay. If it leaves at check-out, it has time for the trip back and for its connection.
- All of a party's checked bags are moved before each leg, from where they landed, and the time to spare is right to the whole minute.

Connections, hotel stays and the bags' time to spare count from landing, or from `Now` if that's later. For a booking that stands they always count from landing, so its hotel stay may already be over. On a new route that begins with a first booked flight that the party didn't miss, the connection and the bags count from landing, and the hotel stay doesn't. The best route and the reasons take such routes into account.

The proofs stop at `plan`, so they don't cover the JSON on either side of it. They take it on trust that Stet's own library works as documented. A call could still fail by running out of memory, or if a count of meals or of the people seated overflowed, which takes millions of travelers and is checked at run time. They say that a call ends, but not how soon.

## What's only tested
- Who gets the seats among parties of the same priority: the order in which they choose, and the tries for stranded ones. These are compared with a model in thousands of small cases with nonstop flights, and a few examples have connections. Where the tries are cut short is tested by examples, and so is how long a plan takes.
- Which routes are listed as passed over, the obstacle that each names, that it blames the first flight that it could, and the names of the travelers who can't enter. These are compared with a model that lists every route, in thousands of small cases, which also checks the rules above again.
- Which of the usual obstacles is named for a missed flight, and that the request after booking a plan is accepted. These are tried in thousands of small cases with bookings.
- That a malformed request is refused, as one with too few laps or a negative limit is, and the words for a refusal, the JSON between Stet and Go, and all of the Go code.
