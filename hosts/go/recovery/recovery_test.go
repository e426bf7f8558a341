package recovery

import (
	"math"
	"reflect"
	"strconv"
	"strings"
	"sync"
	"testing"
	"time"
)

func TestRoute(t *testing.T) {
	proposal := mustPlan(t, sample())[0]
	expectEqual(t, proposal.Party, "Rao")
	expectEqual(t, proposal.Seats, 2)
	expectEqual(t, proposal.Legs, []Leg{{
		Flight:    "QR3",
		Departure: stop("DOH", 600),
		Arrival:   stop("LHR", 1020).inTerminal("4"),
	}})
	expectEqual(t, proposal.BagTransfers, []BagTransfer{
		{Bags: 3, ToFlight: "QR3", From: stop("DOH", 0), To: stop("DOH", 600), SpareMinutes: 540},
	})
}

func TestCare(t *testing.T) {
	request := sample()
	expectWait := func(want Shelter) {
		t.Helper()
		expectEqual(t, mustPlan(t, request)[0].Waits, []Wait{
			{Airport: "DOH", From: at(0), Until: at(600), Meals: 4, Shelter: want},
		})
	}
	expectWait(Shelter{Kind: Hotel, Rooms: 1, CheckIn: at(60), CheckOut: at(495)})

	request.Now = at(300)
	expectWait(Shelter{Kind: Terminal, Places: 2, WhyNoHotel: TooLittleTime, CannotEnter: []string{}})

	request.Parties[0].Travelers[1].MayEnterAt = nil
	expectWait(Shelter{Kind: Terminal, Places: 2, WhyNoHotel: CannotEnter, CannotEnter: []string{"ديف"}})

	request.Policy.RestAfterMinutes = 601
	expectWait(Shelter{Kind: NotNeeded})
}

func TestReasons(t *testing.T) {
	for _, c := range []struct {
		change   func(*Request)
		reason   Reason
		obstacle Obstacle
	}{
		{func(r *Request) {}, EarlierRoutesFull, TooFewSeats},
		{func(r *Request) { r.Flights[1].SpareSeats = 0 }, NoRoom, TooFewSeats},
		{func(r *Request) { r.Parties[0].ExtraMinutes = 46 }, Earliest, TooSoonForPeople},
		{func(r *Request) { r.ConnectionTimes[0].BagMinutes = 91 }, Earliest, TooSoonForBags},
		{func(r *Request) { r.ConnectionTimes = nil }, NoWorkableRoute, NoConnectionTime},
		{func(r *Request) {
			r.ConnectionTimes[0].NeedsEntry = true
			r.Parties[0].Travelers[0].MayEnterAt = nil
		}, NoWorkableRoute, NeedsEntry},
	} {
		request := sample()
		c.change(&request)
		proposal := mustPlan(t, request)[0]
		expectEqual(t, proposal.Reason, c.reason)
		expectEqual(t, proposal.PassedOver[0],
			PassedOver{Flights: []string{"QR1"}, BlockedFlight: "QR1", Obstacle: c.obstacle})
	}
}

func TestCancelledFlight(t *testing.T) {
	request := sample()
	request.Flights[1].Cancelled = true
	expectEqual(t, mustPlan(t, request)[0].Reason, NoRoom)
}

func TestPriority(t *testing.T) {
	request := sample()
	request.Parties = append(request.Parties, sample().Parties[0])
	request.Parties[1].ID, request.Parties[1].Priority = "Ali", 1
	proposals := mustPlan(t, request)
	expectEqual(t, proposals[0].Reason, NoRoom)
	expectEqual(t, proposals[1].Legs[0].Flight, "QR3")
}

func TestChangeOfTerminal(t *testing.T) {
	request := sample()
	request.Flights = []Flight{
		{ID: "out", Departure: stop("DOH", 60), Arrival: stop("FRA", 400).inTerminal("1"), SpareSeats: 2},
		{ID: "on", Departure: stop("FRA", 500).inTerminal("2"), Arrival: stop("LHR", 600).inTerminal("4"), SpareSeats: 2},
	}
	request.ConnectionTimes = append(request.ConnectionTimes,
		ConnectionTime{Airport: "FRA", FromTerminal: "1", ToTerminal: "2", PeopleMinutes: 50, BagMinutes: 90})
	expectEqual(t, mustPlan(t, request)[0].BagTransfers, []BagTransfer{
		{Bags: 3, ToFlight: "out", From: stop("DOH", 0), To: stop("DOH", 60), SpareMinutes: 0},
		{Bags: 3, ToFlight: "on", From: stop("FRA", 400).inTerminal("1"), To: stop("FRA", 500).inTerminal("2"), SpareMinutes: 10},
	})

	request.Policy.MaxFlights = 1
	expectEqual(t, mustPlan(t, request)[0].Reason, NoFlights)
}

func TestStrandedCare(t *testing.T) {
	request := sample()
	request.Flights = nil
	hotel := Shelter{Kind: Hotel, Rooms: 1, CheckIn: at(60), CheckOut: at(1380)}
	expectEqual(t, mustPlan(t, request)[0].Waits, []Wait{
		{Airport: "DOH", From: at(0), Until: at(1440), Meals: 10, Shelter: hotel},
	})
}

func TestEmptyLists(t *testing.T) {
	request := sample()
	request.Flights, request.ConnectionTimes = nil, nil
	expectEqual(t, len(mustPlan(t, request)[0].Legs), 0)
	expectEqual(t, mustPlan(t, request)[0].Reason, NoFlights)

	request.Parties = nil
	expectEqual(t, len(mustPlan(t, request)), 0)
}

func TestExtremeValues(t *testing.T) {
	request := sample()
	request.Flights[0].SpareSeats = 1 << 56
	request.Flights[0].Departure.Time = time.Date(9999, 12, 30, 0, 0, 0, 0, time.UTC)
	request.Flights[0].Arrival.Time = time.Date(9999, 12, 31, 0, 0, 0, 0, time.UTC)
	request.Parties[0].ExtraMinutes = 1 << 31
	request.Parties[0].Priority = math.MinInt
	request.Policy.MaxFlights = math.MaxInt
	request.Policy.GuestsPerRoom = math.MaxInt
	request.Policy.MealIntervalMinutes = 1
	proposal := mustPlan(t, request)[0]
	expectEqual(t, proposal.Legs[0].Flight, "QR1")
	expectEqual(t, proposal.Waits[0].Shelter.Rooms, 1)

	// This wait would end after the year 9999, which Go's JSON can't express.
	request.Flights = nil
	request.Policy.StrandedCareMinutes = math.MaxUint32
	if _, err := Plan(request); err == nil || !strings.Contains(err.Error(), "can't read the plan") {
		t.Errorf("got %v, want an error about reading the plan", err)
	}
}

func TestBadRequests(t *testing.T) {
	for message, spoil := range map[string]func(*Request){
		"now":                        func(r *Request) { r.Now = time.Time{} },
		"parties[0].arrival.time":    func(r *Request) { r.Parties[0].Arrival.Time = time.Time{} },
		"parties[0].travelers":       func(r *Request) { r.Parties[0].Travelers = nil },
		"parties[0].extra_minutes":   func(r *Request) { r.Parties[0].ExtraMinutes = -1 },
		"flights[1].spare_seats":     func(r *Request) { r.Flights[1].SpareSeats = -1 },
		"flight QR1 is listed twice": func(r *Request) { r.Flights[1].ID = "QR1" },
		"bag_minutes":                func(r *Request) { r.ConnectionTimes[0].BagMinutes = 0 },
		"policy":                     func(r *Request) { r.Policy = Policy{} },
		"year":                       func(r *Request) { r.Now = landing.AddDate(9000, 0, 0) },
	} {
		request := sample()
		spoil(&request)
		expectBadRequest(t, request, message)
	}
}

func TestCallsAtTheSameTime(t *testing.T) {
	want := mustPlan(t, sample())
	var desks sync.WaitGroup
	for range 8 {
		desks.Add(1)
		go func() {
			defer desks.Done()
			for range 100 {
				got, err := Plan(sample())
				expectEqual(t, err, nil)
				expectEqual(t, got, want)
			}
		}()
	}
	desks.Wait()
}

func TestIDInLatin1(t *testing.T) {
	request := sample()
	request.Parties[0].ID = "M\xfcller"
	expectBadRequest(t, request, "UTF-8")
}

func TestTerminalsInLatin1AreNotMixedUp(t *testing.T) {
	// Nothing says how long it takes to get from the one to the other.
	request := sample()
	request.Parties[0].Arrival.Terminal, request.Flights[1].Departure.Terminal = "\xc4", "\xd6"
	request.ConnectionTimes[0].FromTerminal, request.ConnectionTimes[0].ToTerminal = "\xc4", "\xc4"
	expectBadRequest(t, request, "UTF-8")
}

// textsIn returns every string inside a value, so a field that's added later is tried too.
func textsIn(value reflect.Value) (texts []reflect.Value) {
	switch value.Kind() {
	case reflect.String:
		return []reflect.Value{value}
	case reflect.Slice:
		for index := range value.Len() {
			texts = append(texts, textsIn(value.Index(index))...)
		}
	case reflect.Struct:
		for index := range value.NumField() {
			texts = append(texts, textsIn(value.Field(index))...)
		}
	}
	return texts
}

func TestTextIsNeverChanged(t *testing.T) {
	var request Request
	texts := func() []reflect.Value {
		request = sample()
		request.Parties[0].Booked = []string{"QR3"}
		return textsIn(reflect.ValueOf(&request).Elem())
	}

	for index := range texts() {
		for _, bad := range []string{"\xfc", "\xe2\x82", "\xed\xa0\x80", "\xc0\x80"} {
			text := texts()[index]
			text.SetString(text.String() + bad)
			t.Run(strconv.Quote(text.String()), func(t *testing.T) { expectBadRequest(t, request, "UTF-8") })
		}
	}

	for _, odd := range []string{"Müller", "\ufffd", `\ufffd`, "\x00\n\"<&\u2028", " 😀 "} {
		request = sample()
		party, flight := &request.Parties[0], &request.Flights[1]
		party.ID, party.Travelers[0], flight.ID, flight.Arrival.Terminal = odd, Traveler{Name: odd}, odd, odd
		proposal := mustPlan(t, request)[0]
		leg, barred := proposal.Legs[0], proposal.Waits[0].Shelter.CannotEnter
		expectEqual(t, []string{proposal.Party, barred[0], leg.Flight, leg.Arrival.Terminal}, []string{odd, odd, odd, odd})
	}
}
