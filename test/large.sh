#!/bin/sh
# Runs the built program, $PROGRAM, on a year of a busy office: 20 rooms, or $ROOMS.
set -e
rooms=${ROOMS:-20}

# Every room is booked from 9:00 to 17:00 on 28 days of each month. The 11:00 meeting runs until
# 12:15, and nobody comes at 15:00. One more room has a stuck sensor, which never stops reporting.
awk -v rooms="$rooms" '
  function stamp(minute) { return sprintf("%s %02d:%02d", day, minute / 60, minute % 60) }
  BEGIN {
    print "booking,room,start,end,series,status" > "bookings.csv"
    print "room,time,event" > "motion.csv"
    print "room,time,event,device" > "displays.csv"
    for (month = 1; month <= 12; month++) for (date = 1; date <= 28; date++) {
      day = sprintf("2026-%02d-%02d", month, date)
      for (minute = 0; minute < 1440; minute += 2) print "stuck," stamp(minute) ",motion" > "motion.csv"
      for (room = 0; room < rooms; room++) for (hour = 0; hour < 24; hour++) {
        start = hour * 60
        print room "," stamp(start) ",heartbeat" > "motion.csv"
        if (hour < 9 || hour > 16) continue
        slot = stamp(start) "," stamp(start + 60)
        series = room "-" hour
        print series "-" day "," room "," slot "," series "," > "bookings.csv"
        if (room == 0) print "stuck-" hour "-" day ",stuck," slot ",," > "bookings.csv"
        if (hour == 15) continue
        from = start + (hour == 12 ? 15 : 0)
        to = start + (hour == 11 ? 75 : 60)
        for (minute = from; minute < to; minute++) print room "," stamp(minute) ",motion" > "motion.csv"
        print room "," stamp(from + 2) ",connect,pc" series > "displays.csv"
        print room "," stamp(to) ",disconnect,pc" series > "displays.csv"
      }
    }
  }'

"$PROGRAM" --bookings bookings.csv --motion motion.csv --displays displays.csv --zone UTC > out

expect_lines() {
  found=$(grep -c -- "$2" out || true)
  [ "$found" = "$1" ] || { echo "expected $1 lines with '$2', but got $found"; exit 1; }
}

days=336
expect_lines 1 "^Bookings: held  *$((days * (rooms * 7 + 8)))$"
expect_lines 1 "^Bookings: no-show  *$((days * rooms))$"
expect_lines $((days * rooms)) " 15  started late$"
expect_lines "$rooms" "not in the logs  *$days "

# If the panels release the bookings at 12:00 and 15:00, the first were shut out by the overrun,
# and the others are still no-shows.
awk -F, -v OFS=, '
  { print $0, (NR == 1 ? "changed_at" : "") }
  $5 ~ /-1[25]$/ { print $0 "released", substr($3, 1, 14) "10" }' bookings.csv > released.csv
"$PROGRAM" --bookings released.csv --motion motion.csv --displays displays.csv --zone UTC > out

expect_lines 1 "^Bookings: canceled  *$((days * rooms))$"
expect_lines 1 "^Bookings: no-show  *$((days * rooms))$"
expect_lines "$rooms" "not in the logs  *$days "

# Every other organizer's laptop is connected 20 minutes early, and stays for the whole slot. Nobody
# is blamed for those meetings, in the stuck room either.
awk -F, -v OFS=, '{ print $0, (NR == 1 ? "organizer" : "at" substr($3, 12, 2)) }' bookings.csv > named.csv
awk -F, -v OFS=, '
  NR == 1 { print "room,time,event,device" }
  NR > 1 && (hour = substr($3, 12, 2)) % 2 == 0 {
    print $2, sprintf("%s %02d:40", substr($3, 1, 10), hour - 1), "connect", $7
    print $2, $4, "disconnect", $7
  }' named.csv > early.csv
"$PROGRAM" --bookings named.csv --motion motion.csv --displays early.csv --zone UTC > out

expect_lines 1 "^Bookings: held  *$((days * (rooms * 7 + 8)))$"
expect_lines 1 "^Overruns that displaced the next group: none$"

# A stray event in the year 1 and a booking that never ends mustn't make office hours slow. Of the
# 336 days, 240 are weekdays, and the stuck room is always in use.
echo "0,0001-01-01 00:00,heartbeat" >> motion.csv
echo "endless,0,2027-01-02 00:00,9999-12-31 00:00,," >> bookings.csv
"$PROGRAM" --bookings bookings.csv --motion motion.csv --displays displays.csv --zone UTC \
  --hours "Mon-Fri 09:00-17:00" --show summary --show rooms --show use --show week > out

weekdays=240
expect_lines 1 "^Bookings: no-show  *$((weekdays * rooms))$"
expect_lines 1 "^Bookings: outside the logs  *1$"
expect_lines "$rooms" "^[0-9][0-9]*  *[0-9]*  *$((weekdays * 480))  *100  *88  *13$"
expect_lines 40 "^[A-Z][a-z][a-z]  [0-9][0-9]:00 "
expect_lines 5 " 15:00  *100  *[0-9]*  *$((rooms + 1))  *1  *$((rooms + 1))$"
