import ./samples { at, connection, flight, party, request_with }

fn sample() -> Request {
  request_with([party("Rao", 1)], [flight("QR1", "DOH", 60, "LHR", 480)])
}

// Returns why the sample's JSON is refused after one edit.
fn refusal(before: Str, after: Str) -> Text {
  _ = json.decode_strict<Request>(json.encode(sample()).replace(before, after)) catch e {
    return "{e}"
  }

  "accepted"
}

test "a request reads back from its JSON" {
  expect json.decode_strict<Request>(json.encode(sample())) == sample()
}

test "a time may have an offset and nanoseconds, as Go writes it" {
  text = json.encode(sample()).replace("08:00:00.000Z", "11:00:00.000000123+03:00")
  expect text.contains("+03:00")
  expect json.decode_strict<Request>(text).now == at(0)
}

test "a bad value is refused, and named" {
  expect refusal(`"spare_seats":9`, `"spare_seats":-1`).contains("flights[0].spare_seats")
  expect refusal(`"bag_minutes":60`, `"bag_minutes":0`).contains("connection_times[0].bag_minutes")
  expect refusal(`"max_flights":3`, `"max_flights":0`).contains("policy.max_flights")
  expect refusal(`"id":"Rao"`, `"id":""`).contains("can't be blank")
  expect refusal("LHR", "lhr").contains("must be a code in capitals")
  expect refusal("T16:00", "T09:00").contains("must arrive after it departs")
  expect refusal(`"destination":"LHR"`, `"destination":"DOH"`)
    .contains("already at its destination")
  expect refusal(`{"name":"Rao 1","may_enter_at":["DOH"],"on_lap":false}`, "")
    .contains("must have a traveler")
  expect refusal("may_enter_at", "may_enter").contains("may_enter")
}

test "a party, a flight or a connection time can't be listed twice" {
  good = sample()
  good.refuse_duplicates()

  parties = good.parties + [party("Rao", 2)]
  expect Request { ..good, parties }.refuse_duplicates() fails :party("Rao")

  flights = good.flights + [flight("QR1", "DOH", 1500, "LHR", 1920)]
  expect Request { ..good, flights }.refuse_duplicates() fails :flight("QR1")

  connection_times = good.connection_times + [connection("FRA", people: 10)]
  expect Request { ..good, connection_times }.refuse_duplicates() fails :connection_time(_)
}

test "a party can enter only where all of it can" {
  var family = party("Rao", 3)
  expect family.can_enter("DOH") and not family.can_enter("FRA")

  family.travelers[2].may_enter_at = ["FRA"]
  expect not family.can_enter("DOH") and not family.can_enter("FRA")
}
