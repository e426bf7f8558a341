All times are UTC+03:00.

Rao (4) to LHR: earlier routes haven't room for the whole party
  meals  12 at DOH
  hotel  2 rooms at DOH, from Jan 8 02:10 to Jan 8 13:20
  bags   4 onto QR15 at DOH, with 775 min to spare
  fly    QR15 from DOH Jan 8 15:05 to LHR Jan 8 22:25
  not    QR9, as QR9 leaves too soon for their bags
  not    QR69 + LH902, as QR69 has too few seats
  not    QR7, as QR7 has too few seats

Kim (1) to LHR: the earliest route that they can make
  fly    QR9 from DOH Jan 8 02:05 to LHR Jan 8 09:25

Silva (2 + 1 infant) to LHR: earlier routes haven't room for the whole party
  meals  2 at DOH
  bags   2 onto QR7 at DOH, with 340 min to spare
  fly    QR7 from DOH Jan 8 07:50 to LHR Jan 8 15:10
  not    QR9, as QR9 leaves too soon for their bags
  not    QR69 + LH902, as QR69 has too few seats

Okafor (1) to LHR: the earliest route that they can make
  bags   1 onto QR69 at DOH, with 15 min to spare
  fly    QR69 from DOH Jan 8 02:25 to FRA Jan 8 08:55
  bags   1 onto LH902 at FRA, with 20 min to spare
  fly    LH902 from FRA Jan 8 10:30 to LHR Jan 8 12:10
  not    QR9, as QR9 leaves too soon to reach

Haddad (3) to NBO: the earliest route that they can make
  meals  12 at DOH
  rest   3 places inside DOH until Jan 8 18:20, as Omar can't enter
  bags   3 onto QR1341 at DOH, with 970 min to spare
  fly    QR1341 from DOH Jan 8 18:20 to NBO Jan 8 23:40

Berg (2 + 2 infants) to ARN: STRANDED, as no route has room for the whole party
  meals  10 at DOH
  hotel  1 room at DOH, from Jan 8 02:10 to Jan 9 00:10
  not    QR167, as QR167 has too few seats

People: 12 routed, 4 stranded
To arrange: 36 meals, 3 hotel rooms, 3 terminal places, 11 bag moves
