#!/bin/sh
# Checks that the built program, $PROGRAM, uses this machine's time zone, and its exit code.
set -e

printf 'booking,room,start,end,status\nb1,Oak,2027-01-04 09:00,2027-01-04 10:00,\n' > bookings.csv
{
  echo room,time,event
  for minute in 00 03 06 09; do echo "Oak,2027-01-04T14:${minute}Z,motion"; done
} > motion.csv

TZ=EST5 "$PROGRAM" --bookings bookings.csv --motion motion.csv --show meetings > out
grep -q '^Oak   2027-01-04 09:00  2027-01-04 09:10  *10  b1 ' out

code=0
"$PROGRAM" --bookings missing.csv --motion motion.csv --zone UTC 2> err || code=$?
[ "$code" = 2 ]
grep -q 'missing.csv: no such file' err

# Output that can't be written is reported, where there's a device that's always full.
if [ -w /dev/full ]; then
  code=0
  "$PROGRAM" --bookings bookings.csv --motion motion.csv --zone UTC > /dev/full 2> err || code=$?
  [ "$code" = 3 ]
  grep -q 'the output is incomplete' err
fi
