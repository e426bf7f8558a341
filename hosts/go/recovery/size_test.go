package recovery

import (
	"fmt"
	"math/rand"
	"slices"
	"strconv"
	"testing"
	"time"
)

// busyHub returns two days at a hub with 150 destinations, each of which has flights to others.
// Everyone is bound for just 20 of them, so that seats run short.
func busyHub(people, largestParty, mostSeats int) Request {
	random := rand.New(rand.NewSource(1))
	request := Request{Now: landing, Policy: sample().Policy}
	request.Policy.MaxFlights = 3

	airport := func(number int) string { return fmt.Sprintf("A%d", number) }
	terminals := []string{"1", "2"}
	for number := range 151 {
		for _, from := range terminals {
			for _, to := range terminals {
				request.ConnectionTimes = append(request.ConnectionTimes, ConnectionTime{
					Airport: airport(number), FromTerminal: from, ToTerminal: to, PeopleMinutes: 45, BagMinutes: 60,
				})
			}
		}
	}

	for number := range 3000 {
		from := 0
		if number >= 600 {
			from = 1 + random.Intn(150)
		}
		departs := random.Intn(48 * 60)
		request.Flights = append(request.Flights, Flight{
			ID:        fmt.Sprint("F", number),
			Departure: stop(airport(from), departs).inTerminal(terminals[random.Intn(2)]),
			Arrival: Stop{
				Airport:  airport(1 + random.Intn(150)),
				Terminal: terminals[random.Intn(2)],
				Time:     at(departs + 60 + random.Intn(420)),
			},
			SpareSeats: random.Intn(mostSeats + 1),
		})
	}

	for people > 0 {
		size := min(people, 1+random.Intn(largestParty))
		people -= size
		party := Party{
			ID:          fmt.Sprint("P", people),
			Arrival:     Stop{Airport: airport(0), Terminal: "1", Time: landing},
			Destination: airport(1 + random.Intn(20)),
			CheckedBags: random.Intn(size + 1),
		}
		for range size {
			party.Travelers = append(party.Travelers, Traveler{Name: "Traveler", MayEnterAt: []string{airport(0)}})
		}
		request.Parties = append(request.Parties, party)
	}
	return request
}

func timePlan(t *testing.T, request Request) ([]Proposal, time.Duration) {
	t.Helper()
	started := time.Now()
	proposals := mustPlan(t, request)
	return proposals, time.Since(started)
}

func TestRealSizes(t *testing.T) {
	for _, c := range []struct {
		name                            string
		people, largestParty, mostSeats int
	}{
		{"one late flight", 200, 5, 9},
		{"one late flight, and few seats", 200, 5, 3},
		{"200 alone, and hardly a seat", 200, 1, 1},
		{"three late flights", 600, 5, 6},
	} {
		t.Run(c.name, func(t *testing.T) {
			request := busyHub(c.people, c.largestParty, c.mostSeats)
			proposals, took := timePlan(t, request)

			expectEqual(t, len(proposals), len(request.Parties))
			booked, seated := map[string]int{}, 0
			for index, proposal := range proposals {
				party := request.Parties[index]
				for _, leg := range proposal.Legs {
					booked[leg.Flight] += len(party.Travelers)
				}
				if last := len(proposal.Legs) - 1; last >= 0 {
					expectEqual(t, proposal.Legs[last].Arrival.Airport, party.Destination)
					seated += len(party.Travelers)
				}
			}
			for _, flight := range request.Flights {
				if booked[flight.ID] > flight.SpareSeats {
					t.Errorf("%s has %d people for %d seats", flight.ID, booked[flight.ID], flight.SpareSeats)
				}
			}
			if seated == 0 {
				t.Error("nobody was seated")
			}
			t.Logf("seated %d of %d people in %v", seated, c.people, took)
		})
	}
}

func TestTriesDoNotSearchForEveryoneAgain(t *testing.T) {
	t.Run("alone", func(t *testing.T) { expectCheapTries(t, busyHub(600, 1, 2)) })
	t.Run("families", func(t *testing.T) { expectCheapTries(t, busyHub(1000, 4, 4)) })
	t.Run("all bound for one place", func(t *testing.T) {
		request := busyHub(600, 2, 9)
		for index := range request.Parties {
			request.Parties[index].Destination = "A1"
		}
		expectCheapTries(t, request)
	})
}

// among folds busyHub's other airports into this many, so that far more routes compete.
func among(airports int, request Request) Request {
	fold := func(airport *string) {
		if number, _ := strconv.Atoi((*airport)[1:]); number > 0 {
			*airport = fmt.Sprint("A", 1+(number-1)%airports)
		}
	}
	for index := range request.Flights {
		fold(&request.Flights[index].Departure.Airport)
		fold(&request.Flights[index].Arrival.Airport)
	}
	request.Flights = slices.DeleteFunc(request.Flights, func(flight Flight) bool {
		return flight.Departure.Airport == flight.Arrival.Airport
	})
	return request
}

func TestThousandsArePlannedInSeconds(t *testing.T) {
	for _, c := range []struct {
		name                                    string
		people, largestParty, mostSeats, toSeat int
	}{
		{"2,000 alone", 2000, 1, 5, 1330},
		{"2,000 in families", 2000, 4, 5, 1322},
		{"5,000 in families", 5000, 4, 9, 2490},
	} {
		t.Run(c.name, func(t *testing.T) {
			request := among(30, busyHub(c.people, c.largestParty, c.mostSeats))
			proposals, took := timePlan(t, request)
			seated := 0
			for _, proposal := range proposals {
				if len(proposal.Legs) > 0 {
					seated += proposal.Seats
				}
			}

			t.Logf("seated %d people in %v", seated, took)
			if seated < c.toSeat || took >= 10*time.Second {
				t.Errorf("want at least %d in under 10s", c.toSeat)
			}
		})
	}
}

func TestTriesAreCheapInAnyLargeRequest(t *testing.T) {
	random := rand.New(rand.NewSource(1))
	for range 5 {
		airports, people, priorities := 20+random.Intn(40), 1000+random.Intn(2000), 1+random.Intn(4)
		request := among(airports, busyHub(people, 1+random.Intn(3), 2+random.Intn(3)))
		for index := range request.Parties {
			request.Parties[index].Priority = index % priorities
		}
		name := fmt.Sprintf("%d people, %d priorities, %d airports", people, priorities, airports)
		t.Run(name, func(t *testing.T) { expectCheapTries(t, request) })
	}
}

// Comparing two plans takes the speed of the machine out of the test.
func expectCheapTries(t *testing.T, request Request) {
	_, withTries := timePlan(t, request)

	// A party that's alone in its priority has nobody to choose before.
	for index := range request.Parties {
		request.Parties[index].Priority = -index
	}
	_, without := timePlan(t, request)

	t.Logf("took %v with tries, and %v without", withTries, without)
	if withTries > 40*without {
		t.Error("the tries took over 40 times as long as the rest")
	}
}

func TestManyTiesAreCheap(t *testing.T) {
	// With only ten airports, and one flight to A1, thousands of routes tie for each party.
	request := busyHub(200, 4, 9)
	random := rand.New(rand.NewSource(1))
	for index := range request.Flights {
		flight := &request.Flights[index]
		if index < 600 {
			flight.Arrival.Airport = fmt.Sprint("A", 2+random.Intn(4))
		} else {
			flight.Departure.Airport = fmt.Sprint("A", 2+random.Intn(8))
			flight.Arrival.Airport = fmt.Sprint("A", 2+random.Intn(8))
		}
	}
	request.Flights = append(request.Flights, Flight{
		ID:         "last",
		Departure:  stop("A9", 2800).inTerminal("1"),
		Arrival:    stop("A1", 2900).inTerminal("1"),
		SpareSeats: 200,
	})
	for index := range request.Parties {
		request.Parties[index].Destination = "A1"
		request.Parties[index].Travelers[0].MayEnterAt = nil
	}
	_, withTies := timePlan(t, request)

	// If no wait earns a rest, no route is kinder than another.
	request.Policy.RestAfterMinutes = 10_000
	_, without := timePlan(t, request)

	t.Logf("took %v with time inside, and %v without", withTies, without)
	if withTies > 20*without {
		t.Error("the ties took over 20 times as long as the rest")
	}
}

// book does what the proposals say, and returns the request that the desk would then make.
func book(request Request, proposals []Proposal) Request {
	request.Parties, request.Flights = slices.Clone(request.Parties), slices.Clone(request.Flights)
	taken := map[string]int{}
	for index, proposal := range proposals {
		request.Parties[index].Booked = nil
		for _, flight := range proposal.Release {
			taken[flight] -= proposal.Seats
		}
		for _, leg := range proposal.Legs {
			request.Parties[index].Booked = append(request.Parties[index].Booked, leg.Flight)
			if !leg.Held {
				taken[leg.Flight] += proposal.Seats
			}
		}
	}
	for index, flight := range request.Flights {
		request.Flights[index].SpareSeats -= taken[flight.ID]
	}
	return request
}

func TestCancellingFlightsMovesJustTheirPeople(t *testing.T) {
	request := busyHub(600, 5, 6)
	request = book(request, mustPlan(t, request))
	cancelled := map[string]bool{}
	for index := 0; index < len(request.Flights); index += 10 {
		request.Flights[index].Cancelled = true
		cancelled[request.Flights[index].ID] = true
	}

	proposals, moved := mustPlan(t, request), 0
	for index, party := range request.Parties {
		if slices.ContainsFunc(party.Booked, func(flight string) bool { return cancelled[flight] }) {
			expectEqual(t, proposals[index].Missed.Obstacle, Cancelled)
			moved++
		} else if len(party.Booked) > 0 {
			expectEqual(t, proposals[index].Reason, KeepsBooking)
		}
	}
	if moved == 0 {
		t.Error("nobody was on a cancelled flight")
	}

	// This would be refused if a flight were left with fewer than no seats.
	mustPlan(t, book(request, proposals))
}

func TestNoRouteIsSoughtForThoseWhoKeepABooking(t *testing.T) {
	request := busyHub(3000, 1, 100_000)
	proposals, without := timePlan(t, request)
	booked := book(request, proposals)

	// This plan is so quick that one pause would spoil its time, so the best of three counts.
	times := make([]time.Duration, 3)
	for run := range times {
		_, times[run] = timePlan(t, booked)
	}
	withBookings := slices.Min(times)

	t.Logf("took %v with bookings, and %v without", withBookings, without)
	if withBookings > without/4 {
		t.Error("keeping the bookings took over a quarter as long as finding them")
	}
}
