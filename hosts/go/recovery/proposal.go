package recovery

import "time"

// Proposal is the plan for one party. Its times are in UTC.
type Proposal struct {
	Party string `json:"party"`
	// Seats is how many they need on each leg, which is one for each traveler who isn't on a lap.
	Seats int `json:"seats"`
	// Infants is how many travel on laps, who have to be booked on each leg too.
	Infants int `json:"infants"`
	// Legs is empty if the party is stranded.
	Legs []Leg `json:"legs"`
	// Waits has the wait before each leg. A stranded party has one, as long as the policy says.
	Waits []Wait `json:"waits"`
	// BagTransfers has one before each leg, unless the party has no checked bags.
	BagTransfers []BagTransfer `json:"bag_transfers"`
	Reason       Reason        `json:"reason"`
	// PassedOver has routes that would have arrived sooner, earliest first.
	PassedOver []PassedOver `json:"passed_over"`
	// Missed is nil unless the party has a booking that's broken.
	Missed *Missed `json:"missed,omitempty"`
	// Release has the booked flights that aren't on the route, in booked order. Release them before
	// booking anyone, since new bookings may need those seats.
	Release []string `json:"release"`
}

// Missed is the first flight of a booking that the party can't take.
type Missed struct {
	Flight   string   `json:"flight"`
	Obstacle Obstacle `json:"obstacle"`
}

// Leg is one flight of a route.
type Leg struct {
	Flight    string `json:"flight"`
	Departure Stop   `json:"departure"`
	Arrival   Stop   `json:"arrival"`
	// Held means that it's in the party's booking, and needn't be booked again.
	Held bool `json:"held"`
	// DelayMinutes is how much later Departure and Arrival are than the request listed them.
	DelayMinutes int `json:"delay_minutes"`
}

// BagTransfer is a party's checked bags, to be moved from the flight that they came on to the next.
type BagTransfer struct {
	Bags     int    `json:"bags"`
	ToFlight string `json:"to_flight"`
	From     Stop   `json:"from"`
	To       Stop   `json:"to"`
	// SpareMinutes is what's left after the connection time for bags.
	SpareMinutes int `json:"spare_minutes"`
}

// Wait is a party's time at one airport, and the care that it needs there.
type Wait struct {
	Airport string    `json:"airport"`
	From    time.Time `json:"from"`
	Until   time.Time `json:"until"`
	// Meals is the number for the whole party.
	Meals   int     `json:"meals"`
	Shelter Shelter `json:"shelter"`
}

// Shelter is where a party rests. Only the fields for its Kind are set.
type Shelter struct {
	Kind ShelterKind `json:"kind"`

	// For a Hotel. Leaving it at CheckOut is in time for the next flight.
	Rooms    int       `json:"rooms"`
	CheckIn  time.Time `json:"check_in"`
	CheckOut time.Time `json:"check_out"`

	// For the Terminal. CannotEnter names the travelers who aren't marked as able to enter.
	Places      int        `json:"places"`
	WhyNoHotel  WhyNoHotel `json:"why_no_hotel"`
	CannotEnter []string   `json:"cannot_enter"`
}

// ShelterKind says whether a party rests outside the airport, inside it or not at all.
type ShelterKind string

const (
	NotNeeded ShelterKind = "not_needed"
	Hotel     ShelterKind = "hotel"
	Terminal  ShelterKind = "terminal"
)

// WhyNoHotel says why a party has to rest inside the terminal.
type WhyNoHotel string

const (
	CannotEnter   WhyNoHotel = "cannot_enter"
	TooLittleTime WhyNoHotel = "too_little_time"
)

// Reason says why a party got its route and not an earlier one, or why it got none.
type Reason string

const (
	// KeepsBooking means that the party's booking stands, so no other route was looked for.
	KeepsBooking Reason = "keeps_booking"
	// Earliest means that no route that the party could make arrives sooner.
	Earliest Reason = "earliest"
	// EarlierRoutesFull means that one does, but hasn't room for the whole party.
	EarlierRoutesFull Reason = "earlier_routes_full"
	// NoRoom means that the party could make a route, but none has room for all of it.
	NoRoom Reason = "no_room"
	// NoWorkableRoute means that every route has a connection that the party can't make.
	NoWorkableRoute Reason = "no_workable_route"
	// NoFlights means that no flights that are still to leave go there, within Policy.MaxFlights.
	NoFlights Reason = "no_flights"
)

// PassedOver is a route that would have arrived sooner, with a flight that the party can't take.
type PassedOver struct {
	Flights       []string `json:"flights"`
	BlockedFlight string   `json:"blocked_flight"`
	Obstacle      Obstacle `json:"obstacle"`
}

// Obstacle says why a party can't take a flight.
type Obstacle string

const (
	// Cancelled is only said of a booked flight.
	Cancelled Obstacle = "cancelled"

	NoConnectionTime Obstacle = "no_connection_time"
	NeedsEntry       Obstacle = "needs_entry"
	TooSoonForPeople Obstacle = "too_soon_for_people"
	TooSoonForBags   Obstacle = "too_soon_for_bags"
	TooFewSeats      Obstacle = "too_few_seats"
)
