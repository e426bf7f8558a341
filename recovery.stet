// Finds onward journeys for the passengers of a late flight.
