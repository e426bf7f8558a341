import ./samples { at, party, policy, stop }

// Returns the care for a wait of this many minutes, all of which are free from `free_from` on.
fn wait_of(minutes: Int, travelers: Party, free_from: Int = 0) -> Wait {
  free = FreeTime { from: at(free_from), until: at(minutes) }
  care_for(policy(), travelers, stop("DOH", 0), at(minutes), free)
}

test "everyone gets a meal after two hours, and another every five" {
  for (minutes, each_gets) in [(0, 0), (119, 0), (120, 1), (419, 1), (420, 2), (1440, 5)] {
    expect wait_of(minutes, party("Rao", 3)).meals == 3 * each_gets
  }
}

test "a wait of eight hours earns a hotel, with a bed for everyone" {
  expect wait_of(479, party("Rao", 3)).shelter == :not_needed
  for (size, rooms) in [(1, 1), (2, 1), (3, 2), (4, 2), (5, 3)] {
    expect wait_of(480, party("Rao", size)).shelter
      == :hotel(Hotel { rooms, check_in: at(60), check_out: at(420) })
  }
}

test "one traveler who can't enter keeps the whole party inside" {
  var family = party("Rao", 3)
  family.travelers[1].may_enter_at = ["DXB"]
  expect wait_of(479, family).shelter == :not_needed
  expect wait_of(900, family).shelter
    == :terminal(TerminalPlace { places: 3, why_no_hotel: :cannot_enter, cannot_enter: ["Rao 2"] })
}

test "a party stays inside if too little of its wait is left for a hotel" {
  expect wait_of(600, party("Rao", 3), free_from: 240).shelter is :hotel(_)
  expect wait_of(600, party("Rao", 3), free_from: 241).shelter
    == :terminal(TerminalPlace { places: 3, why_no_hotel: :too_little_time, cannot_enter: [] })
}
