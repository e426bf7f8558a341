{
  "now": "2027-01-08T00:55:00+03:00",
  "parties": [
    {"id": "Rao", "destination": "LHR", "checked_bags": 4,
     "arrival": {"airport": "DOH", "terminal": "", "time": "2027-01-08T01:10:00+03:00"},
     "travelers": [{"name": "Asha", "may_enter_at": ["DOH"]}, {"name": "Dev", "may_enter_at": ["DOH"]}, {"name": "Mira", "may_enter_at": ["DOH"]}, {"name": "Nikhil", "may_enter_at": ["DOH"]}]},
    {"id": "Kim", "destination": "LHR", "checked_bags": 0,
     "arrival": {"airport": "DOH", "terminal": "", "time": "2027-01-08T01:10:00+03:00"},
     "travelers": [{"name": "Soo-jin", "may_enter_at": ["DOH"]}]},
    {"id": "Silva", "destination": "LHR", "checked_bags": 2,
     "arrival": {"airport": "DOH", "terminal": "", "time": "2027-01-08T01:10:00+03:00"},
     "travelers": [{"name": "Ana", "may_enter_at": ["DOH"]}, {"name": "Rui", "may_enter_at": ["DOH"]}, {"name": "Bia", "may_enter_at": ["DOH"], "on_lap": true}]},
    {"id": "Okafor", "destination": "LHR", "checked_bags": 1, "extra_minutes": 30, "priority": 1,
     "arrival": {"airport": "DOH", "terminal": "", "time": "2027-01-08T01:10:00+03:00"},
     "travelers": [{"name": "Grace", "may_enter_at": ["DOH"]}]},
    {"id": "Haddad", "destination": "NBO", "checked_bags": 3,
     "arrival": {"airport": "DOH", "terminal": "", "time": "2027-01-08T01:10:00+03:00"},
     "travelers": [{"name": "Layla", "may_enter_at": ["DOH"]}, {"name": "Omar", "may_enter_at": []}, {"name": "Sami", "may_enter_at": ["DOH"]}]},
    {"id": "Berg", "destination": "ARN", "checked_bags": 2,
     "arrival": {"airport": "DOH", "terminal": "", "time": "2027-01-08T01:10:00+03:00"},
     "travelers": [{"name": "Elin", "may_enter_at": ["DOH"]}, {"name": "Nils", "may_enter_at": ["DOH"]}, {"name": "Alva", "may_enter_at": ["DOH"], "on_lap": true}, {"name": "Ebba", "may_enter_at": ["DOH"], "on_lap": true}]}
  ],
  "flights": [
    {"id": "QR9", "spare_seats": 5,
     "departure": {"airport": "DOH", "terminal": "", "time": "2027-01-08T02:05:00+03:00"},
     "arrival": {"airport": "LHR", "terminal": "4", "time": "2027-01-08T09:25:00+03:00"}},
    {"id": "QR69", "spare_seats": 2,
     "departure": {"airport": "DOH", "terminal": "", "time": "2027-01-08T02:25:00+03:00"},
     "arrival": {"airport": "FRA", "terminal": "1", "time": "2027-01-08T08:55:00+03:00"}},
    {"id": "LH902", "spare_seats": 6,
     "departure": {"airport": "FRA", "terminal": "1", "time": "2027-01-08T10:30:00+03:00"},
     "arrival": {"airport": "LHR", "terminal": "2", "time": "2027-01-08T12:10:00+03:00"}},
    {"id": "QR7", "spare_seats": 3,
     "departure": {"airport": "DOH", "terminal": "", "time": "2027-01-08T07:50:00+03:00"},
     "arrival": {"airport": "LHR", "terminal": "4", "time": "2027-01-08T15:10:00+03:00"}},
    {"id": "QR15", "spare_seats": 6,
     "departure": {"airport": "DOH", "terminal": "", "time": "2027-01-08T15:05:00+03:00"},
     "arrival": {"airport": "LHR", "terminal": "4", "time": "2027-01-08T22:25:00+03:00"}},
    {"id": "QR1341", "spare_seats": 8,
     "departure": {"airport": "DOH", "terminal": "", "time": "2027-01-08T18:20:00+03:00"},
     "arrival": {"airport": "NBO", "terminal": "", "time": "2027-01-08T23:40:00+03:00"}},
    {"id": "QR167", "spare_seats": 1,
     "departure": {"airport": "DOH", "terminal": "", "time": "2027-01-08T08:15:00+03:00"},
     "arrival": {"airport": "ARN", "terminal": "5", "time": "2027-01-08T15:00:00+03:00"}}
  ],
  "connection_times": [
    {"airport": "DOH", "from_terminal": "", "to_terminal": "", "people_minutes": 45, "bag_minutes": 60},
    {"airport": "FRA", "from_terminal": "1", "to_terminal": "1", "people_minutes": 60, "bag_minutes": 75}
  ],
  "policy": {
    "max_flights": 2,
    "first_meal_minutes": 120,
    "meal_interval_minutes": 300,
    "rest_after_minutes": 480,
    "hotel_trip_minutes": 60,
    "shortest_stay_minutes": 240,
    "guests_per_room": 2,
    "stranded_care_minutes": 1440
  }
}
