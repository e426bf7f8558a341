All times are UTC+03:00.

Release these first, since new bookings may need the seats:
  QR3    Silva (1)

Ask operations to delay these, since the plan counts on it:
  QR1    delayed by 15 min, to leave DOH Jan 8 00:45
  QR3    delayed by 15 min, to leave DOH Jan 8 01:05

Rao (2) to LHR: they keep their booking
  bags   2 onto QR3 at DOH, with 5 min to spare
  fly    QR3 from DOH Jan 8 01:05 to LHR Jan 8 08:05, already held

Kim (1) to LHR: they keep their booking
  fly    QR3 from DOH Jan 8 01:05 to LHR Jan 8 08:05, already held

Silva (1) to LHR: the earliest route that they can make
  missed QR3, which leaves too soon to reach
  meals  3 at DOH
  hotel  1 room at DOH, from Jan 8 01:00 to Jan 8 09:45
  fly    QR15 from DOH Jan 8 12:00 to LHR Jan 8 19:00
  not    QR3, as QR3 leaves too soon to reach

Nasser (2) to ARN: they keep their booking
  fly    QR1 from DOH Jan 8 00:45 to FRA Jan 8 06:45, already held
  meals  2 at FRA
  fly    LH5 from FRA Jan 8 10:00 to ARN Jan 8 12:00, already held

People: 1 routed, 0 stranded
To arrange: 3 meals, 1 hotel room, 0 terminal places, 0 bag moves

Other people, who keep a booking: 5
May be arranged already: 2 meals, 0 hotel rooms, 0 terminal places, 2 bag moves
