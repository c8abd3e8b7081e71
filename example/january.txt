Summary
2027-01-04 08:00 to 2027-01-08 18:01  Count
Meetings with a booking                   6
Walk-ins                                  1
Bookings: held                            5
Bookings: held in another room            1
Bookings: room was taken                  0
Bookings: no-show                         3
Bookings: unclear                         0
Bookings: sensors offline                 1
Bookings: outside the logs                2
Bookings: canceled                        1

Minutes in each room
Room  Booked, used  Unbooked, used  Booked, empty  Booked, offline  Free
Elm             52              39             98                0  2811
Oak            200              27             25               60  2688

Rate of use
Room       Open  Watched  Booked %  Used %  Wasted %
Elm        3000     3000         5       3        65
Oak        3000     2744         8       8        11
All rooms  6000     5744         7       6        33

Overruns that displaced the next group
Room  Due out           Over  Meeting        Organizer  Displaced        Lost  What they did
Oak   2027-01-04 11:00    13  Budget review  Ann        Design critique    13  started late
Oak   2027-01-05 14:00    20  Board prep     Ann        Hiring panel       20  moved to Elm

Moves to other rooms
Start             Booking  Title         From  To   Evidence
2027-01-05 14:06  hiring   Hiring panel  Oak   Elm  their laptop
2027-01-06 10:02  vendor   Vendor call   Oak   Elm  calendar change

Series that appear to be abandoned
Series  Title        Organizer  Room  Last met          No-shows  Not judged  Upcoming  Minutes to free
sync    Launch sync  Dev        Elm   2027-01-04 09:00         3           0         2               60
