package recovery

import "time"

// Proposal is the plan for one party. Its times are in UTC.
type Proposal struct {
	Party string `json:"party"`
	// Seats is how many to book on each leg, which is one for each traveler.
	Seats int `json:"seats"`
	// Legs is empty if the party is stranded.
	Legs []Leg `json:"legs"`
	// Waits has the wait before each leg. A stranded party has one, as long as the policy says.
	Waits []Wait `json:"waits"`
	// BagTransfers has one before each leg, unless the party has no checked bags.
	BagTransfers []BagTransfer `json:"bag_transfers"`
}

// Leg is one flight of a route.
type Leg struct {
	Flight    string `json:"flight"`
	Departure Stop   `json:"departure"`
	Arrival   Stop   `json:"arrival"`
}

// BagTransfer is a party's checked bags, to be moved from the flight that they came on to the next.
type BagTransfer struct {
	Bags     int    `json:"bags"`
	ToFlight string `json:"to_flight"`
	From     Stop   `json:"from"`
	To       Stop   `json:"to"`
	// SpareMinutes is what's left after the connection time for bags.
	SpareMinutes int `json:"spare_minutes"`
}

// Wait is a party's time at one airport, and the care that it needs there.
type Wait struct {
	Airport string    `json:"airport"`
	From    time.Time `json:"from"`
	Until   time.Time `json:"until"`
	// Meals is the number for the whole party.
	Meals   int     `json:"meals"`
	Shelter Shelter `json:"shelter"`
}

// Shelter is where a party rests. Only the fields for its Kind are set.
type Shelter struct {
	Kind ShelterKind `json:"kind"`

	// For a Hotel. Leaving it at CheckOut is in time for the next flight.
	Rooms    int       `json:"rooms"`
	CheckIn  time.Time `json:"check_in"`
	CheckOut time.Time `json:"check_out"`

	// For the Terminal. CannotEnter names the travelers who aren't marked as able to enter.
	Places      int        `json:"places"`
	WhyNoHotel  WhyNoHotel `json:"why_no_hotel"`
	CannotEnter []string   `json:"cannot_enter"`
}

// ShelterKind says whether a party rests outside the airport, inside it or not at all.
type ShelterKind string

const (
	NotNeeded ShelterKind = "not_needed"
	Hotel     ShelterKind = "hotel"
	Terminal  ShelterKind = "terminal"
)

// WhyNoHotel says why a party has to rest inside the terminal.
type WhyNoHotel string

const (
	CannotEnter   WhyNoHotel = "cannot_enter"
	TooLittleTime WhyNoHotel = "too_little_time"
)
