package recovery

import "time"

// These types mirror planner/request.stet. A zero time is left out of the JSON, so that a
// forgotten one is refused instead of meaning the year 1.

// Request is everything that one plan is made from.
type Request struct {
	// No connection is counted as starting before Now, but for one to a party's first booked flight.
	Now             time.Time        `json:"now,omitzero"`
	Parties         []Party          `json:"parties,omitempty"`
	Flights         []Flight         `json:"flights,omitempty"`
	ConnectionTimes []ConnectionTime `json:"connection_times,omitempty"`
	Policy          Policy           `json:"policy"`
}

// Stop is where and when a flight leaves or lands.
type Stop struct {
	// Airport is a code in capitals, such as DOH.
	Airport string `json:"airport"`
	// Terminal can be blank at an airport that has only one.
	Terminal string    `json:"terminal"`
	Time     time.Time `json:"time,omitzero"`
}

// Flight is one takeoff and landing. Its ID has to be unique, so add the date if a number repeats.
type Flight struct {
	ID         string `json:"id"`
	Departure  Stop   `json:"departure"`
	Arrival    Stop   `json:"arrival"`
	SpareSeats int    `json:"spare_seats"`
	// Nobody is routed on a flight that's Cancelled. Keep it listed while a party is booked on it.
	Cancelled bool `json:"cancelled"`
	// MaxDelayMinutes is the longest that it may wait for a party that's booked on it. Once a delay is
	// agreed, list the flight at its new times, with what's left of this.
	MaxDelayMinutes int `json:"max_delay_minutes"`
}

// Traveler is one person. List infants too, so that nobody is sent where a child can't go.
type Traveler struct {
	Name string `json:"name"`
	// MayEnterAt lists the airports that this person may leave through passport control.
	MayEnterAt []string `json:"may_enter_at,omitempty"`
	// OnLap marks an infant, who has no seat, meal or bed of its own. Each needs a lap of its own,
	// so a party can't have more infants than seated travelers.
	OnLap bool `json:"on_lap"`
}

// Party is people who travel together.
type Party struct {
	ID        string     `json:"id"`
	Travelers []Traveler `json:"travelers"`
	// Arrival is where and when their late flight lands.
	Arrival     Stop   `json:"arrival"`
	Destination string `json:"destination"`
	CheckedBags int    `json:"checked_bags"`
	// ExtraMinutes is how much longer than others they need at each connection.
	ExtraMinutes int `json:"extra_minutes"`
	// Parties with a higher Priority choose first.
	Priority int `json:"priority"`
	// Booked has the IDs of the onward flights on which they hold their seats, in order. Those seats
	// aren't among a flight's SpareSeats. If it's empty, they need new seats.
	Booked []string `json:"booked,omitempty"`
}

// ConnectionTime is the least time from landing at one terminal to leaving from another, or from
// the same one. No connection is proposed without one. If a booking lacks one, the request is
// refused, unless that connection is to or from a cancelled flight.
type ConnectionTime struct {
	Airport       string `json:"airport"`
	FromTerminal  string `json:"from_terminal"`
	ToTerminal    string `json:"to_terminal"`
	PeopleMinutes int    `json:"people_minutes"`
	BagMinutes    int    `json:"bag_minutes"`
	// NeedsEntry says that the way leads through passport control.
	NeedsEntry bool `json:"needs_entry"`
}

// Policy is what the airline offers to passengers who missed a connection. Every field has to be
// at least 1.
type Policy struct {
	// MaxFlights is the most flights that one route may have.
	MaxFlights int `json:"max_flights"`
	// A wait of FirstMealMinutes earns a meal, and then another for each interval after that.
	FirstMealMinutes    int `json:"first_meal_minutes"`
	MealIntervalMinutes int `json:"meal_interval_minutes"`
	// A wait of RestAfterMinutes earns a hotel, or else a place inside the terminal.
	RestAfterMinutes int `json:"rest_after_minutes"`
	// HotelTripMinutes is the trip to or from a hotel, with passport control and security.
	HotelTripMinutes int `json:"hotel_trip_minutes"`
	// ShortestStayMinutes is the shortest stay that's worth that trip.
	ShortestStayMinutes int `json:"shortest_stay_minutes"`
	GuestsPerRoom       int `json:"guests_per_room"`
	// StrandedCareMinutes is how far ahead to arrange care for a party that has no route.
	StrandedCareMinutes int `json:"stranded_care_minutes"`
}
