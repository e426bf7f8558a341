{
  "now": "2027-01-08T00:00:00+03:00",
  "parties": [
    {"id": "Rao", "destination": "LHR", "checked_bags": 2, "booked": ["QR3"],
     "arrival": {"airport": "DOH", "time": "2027-01-08T00:00:00+03:00"},
     "travelers": [{"name": "Asha", "may_enter_at": ["DOH"]}, {"name": "Dev", "may_enter_at": ["DOH"]}]},
    {"id": "Kim", "destination": "LHR", "checked_bags": 0, "extra_minutes": 20, "booked": ["QR3"],
     "arrival": {"airport": "DOH", "time": "2027-01-08T00:00:00+03:00"},
     "travelers": [{"name": "Soo-jin", "may_enter_at": ["DOH"]}]},
    {"id": "Silva", "destination": "LHR", "checked_bags": 0, "extra_minutes": 30, "booked": ["QR3"],
     "arrival": {"airport": "DOH", "time": "2027-01-08T00:00:00+03:00"},
     "travelers": [{"name": "Ana", "may_enter_at": ["DOH"]}]},
    {"id": "Nasser", "destination": "ARN", "checked_bags": 0, "booked": ["QR1", "LH5"],
     "arrival": {"airport": "DOH", "time": "2027-01-08T00:00:00+03:00"},
     "travelers": [{"name": "Huda", "may_enter_at": ["DOH"]}, {"name": "Karim", "may_enter_at": ["DOH"]}]}
  ],
  "flights": [
    {"id": "QR3", "spare_seats": 0, "max_delay_minutes": 20,
     "departure": {"airport": "DOH", "time": "2027-01-08T00:50:00+03:00"},
     "arrival": {"airport": "LHR", "time": "2027-01-08T07:50:00+03:00"}},
    {"id": "QR15", "spare_seats": 9,
     "departure": {"airport": "DOH", "time": "2027-01-08T12:00:00+03:00"},
     "arrival": {"airport": "LHR", "time": "2027-01-08T19:00:00+03:00"}},
    {"id": "QR1", "spare_seats": 0, "max_delay_minutes": 20,
     "departure": {"airport": "DOH", "time": "2027-01-08T00:30:00+03:00"},
     "arrival": {"airport": "FRA", "time": "2027-01-08T06:30:00+03:00"}},
    {"id": "LH5", "spare_seats": 0, "max_delay_minutes": 20,
     "departure": {"airport": "FRA", "time": "2027-01-08T10:00:00+03:00"},
     "arrival": {"airport": "ARN", "time": "2027-01-08T12:00:00+03:00"}}
  ],
  "connection_times": [
    {"airport": "DOH", "people_minutes": 45, "bag_minutes": 60},
    {"airport": "FRA", "people_minutes": 45, "bag_minutes": 60}
  ],
  "policy": {
    "max_flights": 2,
    "first_meal_minutes": 120,
    "meal_interval_minutes": 300,
    "rest_after_minutes": 480,
    "hotel_trip_minutes": 60,
    "shortest_stay_minutes": 240,
    "guests_per_room": 2,
    "stranded_care_minutes": 1440
  }
}
