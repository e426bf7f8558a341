All times are UTC+03:00.

Release these first, since new bookings may need the seats:
  QR3    Rao (2 + 1 infant)
  QR1    Nasser (2)
  QR9    Berg (1)
  LH860  Berg (1)

Kim (1) to LHR: the earliest route that they can make
  fly    QR3 from DOH Jan 8 00:50 to LHR Jan 8 07:50

Rao (2 + 1 infant) to LHR: the earliest route that they can make
  missed QR3, which leaves too soon for their bags
  meals  6 at DOH
  hotel  1 room at DOH, from Jan 8 01:00 to Jan 8 10:15
  bags   2 onto QR15 at DOH, with 660 min to spare
  fly    QR15 from DOH Jan 8 12:00 to LHR Jan 8 19:00
  not    QR3, as QR3 leaves too soon for their bags

Silva (2 + 1 infant) to LHR: they keep their booking
  meals  6 at DOH
  hotel  1 room at DOH, from Jan 8 01:00 to Jan 8 10:15
  bags   1 onto QR15 at DOH, with 660 min to spare
  fly    QR15 from DOH Jan 8 12:00 to LHR Jan 8 19:00, already held

Haddad (1) to LHR: they keep their booking
  meals  3 at DOH
  rest   1 place inside DOH until Jan 8 12:00, as Omar can't enter
  bags   2 onto QR15 at DOH, with 660 min to spare
  fly    QR15 from DOH Jan 8 12:00 to LHR Jan 8 19:00, already held

Nasser (2) to ARN: the earliest route that they can make
  missed QR1, which leaves too soon to reach
  meals  2 at DOH
  fly    QR9 from DOH Jan 8 02:00 to FRA Jan 8 08:00
  meals  2 at FRA
  fly    LH5 from FRA Jan 8 10:00 to ARN Jan 8 12:00, already held

Berg (1) to OSL: STRANDED, as no route is still to leave, within the policy's limit on flights
  missed LH860, which is cancelled
  meals  5 at DOH
  hotel  1 room at DOH, from Jan 8 01:00 to Jan 8 23:00

People: 6 routed, 1 stranded
To arrange: 15 meals, 2 hotel rooms, 0 terminal places, 2 bag moves

Other people, who keep a booking: 4
May be arranged already: 9 meals, 1 hotel room, 1 terminal place, 3 bag moves
