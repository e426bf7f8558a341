import ./samples { at, connection, party, request_with, stop }

fn Timetable.obstacle_between(self, travelers: Party, landing: Stop, departure: Stop) -> Obstacle? {
  onward = Flight { id: "QR1", departure, arrival: stop("LHR", 600), spare_seats: 9 }
  @obstacle_to(travelers, landing, onward)
}

// Returns what stops a party from leaving DOH at this minute. People need 45, and bags 60.
fn obstacle_at(minute: Int, travelers: Party, now: Int = 0) -> Obstacle? {
  timetable = Timetable(Request { ..request_with([], []), now: at(now) })
  timetable.obstacle_between(travelers, stop("DOH", 0), stop("DOH", minute))
}

test "a connection needs time for people and for bags, and just enough will do" {
  family = party("Rao", 3)
  expect obstacle_at(-600, family) == :too_soon_for_people
  expect obstacle_at(44, family) == :too_soon_for_people
  expect obstacle_at(45, family) == :too_soon_for_bags
  expect obstacle_at(59, family) == :too_soon_for_bags
  expect obstacle_at(60, family) is none
}

test "a party with no checked bags doesn't wait for them" {
  expect obstacle_at(45, Party { ..party("Kim", 1), checked_bags: 0 }) is none
}

test "extra time is added for the people, while their bags move meanwhile" {
  slow = Party { ..party("Ali", 1), extra_minutes: 30 }
  expect obstacle_at(74, slow) == :too_soon_for_people
  expect obstacle_at(75, slow) is none
}

test "a connection starts when the party lands, or now if that's later" {
  family = party("Rao", 3)
  expect obstacle_at(59, family, now: -120) == :too_soon_for_bags
  expect obstacle_at(179, family, now: 120) == :too_soon_for_bags
  expect obstacle_at(180, family, now: 120) is none
}

test "a connection to the first booked flight starts at landing, unless the party misses it" {
  family = Party { ..party("Rao", 3), booked: ["QR1"] }
  expect obstacle_at(60, family, now: 60) is none
  expect obstacle_at(60, family, now: 61) == :too_soon_for_people

  // From landing, just their bags would be too late for this one.
  expect obstacle_at(59, family, now: 30) == :too_soon_for_people
}

test "a change of terminal needs its own time, in that direction, and may need entry" {
  across = ConnectionTime {
    ..connection("DOH"),
    from_terminal: "1",
    to_terminal: "2",
    needs_entry: true,
  }

  timetable = Timetable(Request { ..request_with([], []), connection_times: [across] })
  var family = party("Rao", 3)

  expect timetable.obstacle_between(family, stop("DOH", 0, "1"), stop("DOH", 90, "2")) is none
  for departure in [stop("DOH", 90, "1"), stop("DXB", 90, "2")] {
    expect timetable.obstacle_between(family, stop("DOH", 0, "1"), departure) == :no_connection_time
  }

  expect timetable.obstacle_between(family, stop("DOH", 0, "2"), stop("DOH", 90, "1"))
    == :no_connection_time

  family.travelers[1].may_enter_at = []
  expect timetable.obstacle_between(family, stop("DOH", 0, "1"), stop("DOH", 90, "2"))
    == :needs_entry
}
