# Notes
There are no open questions about the spec.

## Rules that must always hold
1. A booking is never called a no-show if, in any minute of its slot, one of its room's motion
   sensors was offline or its display was logged as offline.
2. A brief look through the door doesn't make a meeting.
3. Each open minute of a room is counted once, even if it was double-booked. So two adjoining
   periods' minutes add up to the whole's.
4. An occurrence that someone canceled never counts against its series, even if it was also released.
5. A series isn't called abandoned for anything before its group last met, even if that occurrence
   was canceled afterward.
6. Nobody is blamed for displacing a group unless they were still in the room in that group's time,
   nor for a minute after the last motion in their meeting, nor for one in which the displaced
   organizer's laptop, by name, was on that room's display.
7. The order of the rows in the files doesn't change the report.
8. A minute in which a room's sensors were offline never enters a rate, and never counts as a spare
   room in "Most possible".
9. `--hours`, `--closed`, `--from` and `--to` only choose what's shown. No meeting, outcome, overrun
   or abandoned series comes out differently because of them.
10. A release gives the same meetings, overruns and minutes as a cancellation at that time.

## Other rules
These are the ones that neither SPEC.md nor README.md gives. The numbers are the defaults, and those
with an option beside them can be changed.

**Input**
- Times are rounded to whole minutes, outward for a slot, a display session or an outage.
- Rooms, organizers, sensors and devices are matched whatever their case. Ids are matched exactly.
- A local time that the clocks repeat is the first of the two, but the second for `online`.
- Events and starts have to be in the years 1 to 9998. Logs with no events at all are refused.
- A cancellation wins a tie in `changed_at`, and is final if it has none. Other tied rows that
  disagree are refused.
- A canceled or released booking has the room and slot of its latest row, and was given up at the
  first of those rows since it last stood.

**Outages**
- A motion sensor's logged outage runs from its last sign of life, and a display's from its
  `offline`, through the minute of a strictly later `online`. A heartbeat or motion doesn't end it.
  For a power cut, the last sign of life is the last in an earlier minute than the `online`.
- An `offline` and an `online` with the very same time are a restart. A display's outage ends with
  that minute. Unless a later `online` ends it first, a motion sensor's lasts until its next sign of
  life in a later minute, and it's working in the minute of that sign.
- A motion sensor is also offline before its first event and after its last, so give a replacement
  its predecessor's name. A room with no motion sensor is always in an outage.
- Motion and display connections count as use even during an outage.

**Laptops**
- A laptop that another takes the display over from is on it until then. Rule 6 goes by that, and by
  README.md's limit on a connection with no believable end.
- A `connect` and a `disconnect` with the very same time are a connection for that one minute, unless
  the log has that laptop connected already, for however long. Then it's unplugged and plugged in
  again. With more such rows, their numbers say whether it ends up connected. With no `device`, that
  goes by whether anything was connected, which includes a laptop that another took over from, until
  it's unplugged or for 4 hours.
- A connected laptop carries a meeting through 30 still minutes (`--max-still`), not counting those
  in an outage. After a longer stillness it was left behind, and counts again once motion alone
  shows a meeting.

**Meetings**
- A meeting lasts 5 minutes (`--min-meeting`), and has signs of people in that many minutes or in
  three separate bursts. A pause of over 10 minutes (`--max-pause`) ends it.
- A burst of up to 2 minutes is a look. Looks alone make a meeting only if there are five, or if
  three keep the room's pace: the third comes within 6 minutes of the first, or within twice the
  shortest time in which that room ever reported motion in three different minutes.
- A lull is a pause of 3 minutes or more that's also over twice the room's usual wait for motion. A
  rush is a minute with 4 or more events, and over twice the room's usual number.
- One or two looks beyond a lull, at either end of a meeting, aren't part of it. Three are.
- Past its booked end, a meeting lasts only through its last minute of motion that's part of it. With
  none it ends at its booked end, even in an outage, and isn't listed if that leaves too little for a
  meeting. A traced meeting has its own booking's end.
- The minutes that its laptop stays on for make no walk-in, and are no look in the next slot. They
  do hold its organizer's own next booking, with or without motion, and are a walk-in if that was
  released or canceled after its first minute.

**Changeovers**
- The signs are a lull, a rush and a new laptop, from 15 minutes before the next booking to 30
  minutes into it. The minute with the most signs wins, and then the one nearest to the booked time.
- With no sign, use that covers 30 minutes of the next slot, or half of it, is split by the calendar.
  Less than both is an overrun. A group hasn't left while its laptop is on the display, so both are
  measured from when that was unplugged, if that's in the slot.
- A laptop that's taken for the next group's never prevents that split, whatever its name. If it came
  too soon to leave the earlier group a meeting in its slot, the calendar decides.
- An outage may hide a changeover, or look like one. So if one begins before the sign that would
  win, the split is at the booked time, or when the earlier group's laptop was unplugged. Use that
  runs into an outage, or into the end of the logs, isn't taken to have stopped there.
- Use that begins up to 15 minutes before a booking is that group coming early.
- An organizer's own consecutive bookings are split by the calendar, and don't displace each other.
- A walk-in is split off a booking's end at any one sign, if the use goes on for over 15 minutes.
  Elsewhere it takes both a lull and a different laptop.
- If a laptop with the next organizer's name is on the display in that slot, another organizer's
  meeting before it is *handed over* at its booked end or that connection's start, whichever is
  later. The laptop then counts as newly connected. That goes for each later slot that the meeting
  runs into, and for a meeting that moved there, but not for a walk-in.
- Of the slots that were given up, only those that were released or canceled at a known time after
  their first minute cause a split or a handover. They do even if a later row brings the booking back
  at another time. What follows is a walk-in, unless it fits a booking that stands.

**Bookings**
- A meeting fits a slot if it began in the first half, and they share half of the shorter one. For a
  group that had to wait, the slot is what was left. Of several slots, the nearest start wins,
  but a slot comes last if the meeting began over 15 minutes before it, or ended with a changeover
  to its group.
- A later meeting in the slot is the same group if it shares a laptop. Where either had no laptop,
  three quarters of it have to be in the slot.
- An overrun displaces a group if it takes over 5 minutes (`--grace`) of its slot, even one that was
  canceled or rebooked during the overrun. A group loses nothing from when its organizer's laptop is
  first on the display in the slot.
- A booking with no meeting is traced to a walk-in by a laptop, or else by a room that it was booked
  in before. A laptop is a group's if it has the organizer's name, or if most of its other booked
  meetings were that organizer's or that series'.
- A group whose room was taken is also traced by its laptop to a room that others had booked, or by
  timing to the only walk-in that starts and ends within 15 minutes of its slot.
- A walk-in counts as a canceled booking's meeting, in a series or not, only if it began in an
  earlier minute than the cancellation's `changed_at`, so never if there's none. The group then met
  at its slot's start. For timing, that walk-in keeps any other from being the only one.
- Moves include the held bookings whose room was changed in the calendar.
- A released booking is never "unclear" or "room was taken", and a laptop that makes no meeting
  leaves it a no-show. One that's "sensors offline" is in its series' "Not judged". One that's after
  the logs isn't in "Upcoming" or "Minutes to free", since its slot is free already.

**Open minutes**
- The logs cover the minutes from their first event to their last. "Free" is any open one that's
  neither booked nor seen to be used.
- A minute is open by what the clock shows as it begins. So an hour that the clocks repeat counts
  both times, in the same row of `week`, and one that they skip doesn't.
- In `--hours`, a day is its first three letters, and an hour may have one digit. `Mon-Mon` is just
  Monday. Hours that pass midnight take two `--hours`.
- `--closed` may name a day outside the period or the logs.
- A booking is listed by its latest slot, even if it's canceled or outside the logs, and an outage by
  its minutes inside the logs. A move is listed by its booking's first meeting, and an overrun by the
  whole of its meeting, even if the lost minutes aren't open.
