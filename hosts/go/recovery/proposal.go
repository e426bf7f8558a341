package recovery

// Proposal is the plan for one party. Its times are in UTC.
type Proposal struct {
	Party string `json:"party"`
	// Seats is how many to book on each leg, which is one for each traveler.
	Seats int `json:"seats"`
	// Legs is empty if the party is stranded.
	Legs []Leg `json:"legs"`
}

// Leg is one flight of a route.
type Leg struct {
	Flight    string `json:"flight"`
	Departure Stop   `json:"departure"`
	Arrival   Stop   `json:"arrival"`
}
