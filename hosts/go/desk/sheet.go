package main

import (
	"fmt"
	"slices"
	"strings"
	"time"

	"transferdesk/recovery"
)

var reasons = map[recovery.Reason]string{
	recovery.KeepsBooking:      "they keep their booking",
	recovery.Earliest:          "the earliest route that they can make",
	recovery.EarlierRoutesFull: "earlier routes haven't room for the whole party",
	recovery.NoRoom:            "STRANDED, as no route has room for the whole party",
	recovery.NoWorkableRoute:   "STRANDED, as they can't make the connections",
	recovery.NoFlights:         "STRANDED, as no route is still to leave, within the policy's limit on flights",
}

var obstacles = map[recovery.Obstacle]string{
	recovery.Cancelled:        "is cancelled",
	recovery.NoConnectionTime: "has no known connection time",
	recovery.NeedsEntry:       "is beyond passport control",
	recovery.TooSoonForPeople: "leaves too soon to reach",
	recovery.TooSoonForBags:   "leaves too soon for their bags",
	recovery.TooFewSeats:      "has too few seats",
}

// totals counts people, with their care and bags.
type totals struct {
	routed, stranded, meals, rooms, places, bags int
}

func (t totals) work() string {
	return fmt.Sprintf("%s, %s, %s, %s", count(t.meals, "meal"), count(t.rooms, "hotel room"),
		count(t.places, "terminal place"), count(t.bags, "bag move"))
}

// sheet is a work sheet that's being written, with its running totals.
type sheet struct {
	strings.Builder
	zone *time.Location
	// Those who keep a booking are counted apart, as their care and bags may be arranged already.
	keeping, others totals
}

// workSheet shows every time on the desk's own clock, which is that of the request's Now.
func workSheet(request recovery.Request, proposals []recovery.Proposal) string {
	_, offset := request.Now.Zone()
	s := &sheet{zone: time.FixedZone("", offset)}
	fmt.Fprintf(s, "All times are UTC%s.\n", request.Now.Format("-07:00"))
	s.addReleases(proposals)
	s.addDelays(proposals)
	for index, proposal := range proposals {
		s.addParty(request.Parties[index], proposal)
	}
	fmt.Fprintf(s, "\nPeople: %d routed, %d stranded\n", s.others.routed, s.others.stranded)
	fmt.Fprintf(s, "To arrange: %s\n", s.others.work())
	if s.keeping.routed > 0 {
		fmt.Fprintf(s, "\nOther people, who keep a booking: %d\n", s.keeping.routed)
		fmt.Fprintf(s, "May be arranged already: %s\n", s.keeping.work())
	}
	return s.String()
}

func (s *sheet) addReleases(proposals []recovery.Proposal) {
	heading := "\nRelease these first, since new bookings may need the seats:\n"
	for _, proposal := range proposals {
		for _, flight := range proposal.Release {
			s.WriteString(heading)
			heading = ""
			s.line(flight, "%s (%s)", proposal.Party, size(proposal))
		}
	}
}

// addDelays misses no flight, since one only waits if it's on somebody's route.
func (s *sheet) addDelays(proposals []recovery.Proposal) {
	var delayed []recovery.Leg
	seen := map[string]bool{}
	for _, proposal := range proposals {
		for _, leg := range proposal.Legs {
			if leg.DelayMinutes > 0 && !seen[leg.Flight] {
				seen[leg.Flight] = true
				delayed = append(delayed, leg)
			}
		}
	}
	if len(delayed) == 0 {
		return
	}

	slices.SortStableFunc(delayed, func(a, b recovery.Leg) int { return a.Departure.Time.Compare(b.Departure.Time) })
	s.WriteString("\nAsk operations to delay these, since the plan counts on it:\n")
	for _, leg := range delayed {
		s.line(leg.Flight, "delayed by %d min, to leave %s %s", leg.DelayMinutes, leg.Departure.Airport, s.clock(leg.Departure.Time))
	}
}

func size(proposal recovery.Proposal) string {
	if proposal.Infants > 0 {
		return fmt.Sprintf("%d + %s", proposal.Seats, count(proposal.Infants, "infant"))
	}
	return fmt.Sprint(proposal.Seats)
}

func (s *sheet) addParty(party recovery.Party, proposal recovery.Proposal) {
	total := &s.others
	if proposal.Reason == recovery.KeepsBooking {
		total = &s.keeping
	}
	fmt.Fprintf(s, "\n%s (%s) to %s: %s\n", party.ID, size(proposal), party.Destination, reasons[proposal.Reason])
	if len(proposal.Legs) == 0 {
		total.stranded += proposal.Seats + proposal.Infants
	} else {
		total.routed += proposal.Seats + proposal.Infants
	}

	if missed := proposal.Missed; missed != nil {
		s.line("missed", "%s, which %s", missed.Flight, obstacles[missed.Obstacle])
	}
	for step, wait := range proposal.Waits {
		s.addCare(wait, total)
		if step < len(proposal.BagTransfers) {
			move := proposal.BagTransfers[step]
			total.bags += move.Bags
			s.line("bags", "%d onto %s at %s, with %d min to spare", move.Bags, move.ToFlight, move.To.Airport, move.SpareMinutes)
		}
		if step < len(proposal.Legs) {
			s.addLeg(proposal.Legs[step])
		}
	}
	for _, other := range proposal.PassedOver {
		s.line("not", "%s, as %s %s", strings.Join(other.Flights, " + "), other.BlockedFlight, obstacles[other.Obstacle])
	}
}

func (s *sheet) addLeg(leg recovery.Leg) {
	held := ""
	if leg.Held {
		held = ", already held"
	}
	s.line("fly", "%s from %s %s to %s %s%s", leg.Flight,
		leg.Departure.Airport, s.clock(leg.Departure.Time), leg.Arrival.Airport, s.clock(leg.Arrival.Time), held)
}

func (s *sheet) addCare(wait recovery.Wait, total *totals) {
	shelter := wait.Shelter
	total.meals += wait.Meals
	total.rooms += shelter.Rooms
	total.places += shelter.Places

	if wait.Meals > 0 {
		s.line("meals", "%d at %s", wait.Meals, wait.Airport)
	}
	switch shelter.Kind {
	case recovery.Hotel:
		s.line("hotel", "%s at %s, from %s to %s", count(shelter.Rooms, "room"), wait.Airport,
			s.clock(shelter.CheckIn), s.clock(shelter.CheckOut))
	case recovery.Terminal:
		why := "there's too little time for a hotel"
		if shelter.WhyNoHotel == recovery.CannotEnter {
			why = strings.Join(shelter.CannotEnter, " and ") + " can't enter"
		}
		s.line("rest", "%s inside %s until %s, as %s", count(shelter.Places, "place"), wait.Airport, s.clock(wait.Until), why)
	}
}

func (s *sheet) line(label, format string, values ...any) {
	fmt.Fprintf(s, "  %-6s %s\n", label, fmt.Sprintf(format, values...))
}

func (s *sheet) clock(t time.Time) string { return t.In(s.zone).Format("Jan 2 15:04") }

func count(number int, noun string) string {
	if number != 1 {
		noun += "s"
	}
	return fmt.Sprintf("%d %s", number, noun)
}
