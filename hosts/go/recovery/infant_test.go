package recovery

import "testing"

func TestInfantWhoCannotEnterKeepsItsParentsInside(t *testing.T) {
	proposals, err := PlanJSON([]byte(`{
		"now": "2027-01-08T00:00:00Z",
		"parties": [{"id": "Rao", "destination": "LHR", "checked_bags": 0,
			"arrival": {"airport": "DOH", "time": "2027-01-08T00:00:00Z"},
			"travelers": [
				{"name": "Asha", "may_enter_at": ["DOH"]},
				{"name": "Dev", "may_enter_at": ["DOH"]},
				{"name": "Mira", "on_lap": true}]}],
		"flights": [{"id": "QR15", "spare_seats": 2,
			"departure": {"airport": "DOH", "time": "2027-01-08T12:00:00Z"},
			"arrival": {"airport": "LHR", "time": "2027-01-08T19:00:00Z"}}],
		"connection_times": [{"airport": "DOH", "people_minutes": 45, "bag_minutes": 60}],
		"policy": {"max_flights": 2, "first_meal_minutes": 120, "meal_interval_minutes": 300,
			"rest_after_minutes": 480, "hotel_trip_minutes": 60, "shortest_stay_minutes": 240,
			"guests_per_room": 2, "stranded_care_minutes": 1440}}`))
	if err != nil {
		t.Fatal(err)
	}

	proposal := proposals[0]
	expectEqual(t, proposal.Reason, Earliest)
	expectEqual(t, proposal.Seats, 2)
	expectEqual(t, proposal.Infants, 1)
	expectEqual(t, proposal.Waits[0].Meals, 6)
	expectEqual(t, proposal.Waits[0].Shelter,
		Shelter{Kind: Terminal, Places: 2, WhyNoHotel: CannotEnter, CannotEnter: []string{"Mira"}})
}

func TestEachInfantNeedsALap(t *testing.T) {
	adult, infant := Traveler{Name: "adult"}, Traveler{Name: "infant", OnLap: true}
	request := sample()
	request.Parties[0].Travelers = []Traveler{infant, adult, infant, adult}
	proposal := mustPlan(t, request)[0]
	expectEqual(t, []int{proposal.Seats, proposal.Infants}, []int{2, 2})

	for _, travelers := range [][]Traveler{{adult, infant, infant}, {infant}} {
		request.Parties[0].Travelers = travelers
		expectBadRequest(t, request, "a lap of its own")
	}
}
