# Notes

## Open questions about the spec
- **What do the files look like?** The spec doesn't say. They are CSV, with one row for each
  version of each occurrence of a booking. Recurrence rules aren't expanded.
- **How do we know that a sensor was offline?** A dead battery logs nothing. So a sensor counts as
  offline when the log says so, and also when it has been silent for too long. A log without
  heartbeats therefore gives few no-shows, unless the user allows a longer silence.
- **Does an outage of one sensor, or for part of a booking, count?** Yes. One minute without one of
  the room's sensors is enough to keep a booking from being called a no-show.
- **Is a laptop on the display if its connection has no believable end?** One that lasts over 4
  hours, or never ends, counts only for its first minute, and one that another laptop takes over
  from counts until then. Rule 12 goes by those minutes. So a laptop that stays for all of a long
  workshop doesn't show that its group had the room.
- **Who was in the room?** Motion can't say. People who use a booked room in the first half of its
  slot are taken for its group, so squatters can hide an abandoned series. And an overrun into a
  slot whose group never meant to come is still reported, with "weren't seen".

## Rules that must always hold
1. A booking is never called a no-show if a motion sensor in its room was offline during it, or its
   display was logged as offline.
2. A brief look through the door doesn't make a meeting.
3. Each room's minutes are counted once, even if it was double-booked.
4. An occurrence that someone canceled never counts against its series, even if it was also released.
5. A series isn't called abandoned for anything before its group last met, even if that occurrence
   was canceled afterward.
6. Nobody is blamed for displacing a group unless they were still in the room in that group's time,
   nor for a minute after the last motion in their meeting.
7. The order of the rows in the files doesn't change the report.
8. A minute in which a room's sensors were offline never enters a rate, and never counts as a spare
   room in "Most possible".
9. `--hours`, `--closed`, `--from` and `--to` only choose what's shown. No meeting, outcome, overrun
   or abandoned series comes out differently because of them.
10. Each open minute of a room is counted once, so two adjoining periods' minutes add up to the
    whole's.
11. A release gives the same meetings, overruns and minutes as a cancellation at that time.
12. No group is said to have lost a minute in which its organizer's laptop, by name, was on that
    room's display.

## Other rules
The numbers are the defaults. Those with an option beside them can be changed.

**Input**
- Times are rounded to whole minutes, outward for a slot, a display session or an outage.
- Rooms, organizers, sensors and devices are matched whatever their case. Ids are matched exactly.
- A local time that the clocks repeat is the first of the two, but the second for `online`.
- Events and starts have to be in the years 1 to 9998. Logs with no events at all are refused.
- A cancellation wins a tie in `changed_at`, and is final if it has none. Other tied rows that
  disagree are refused.

**Outages**
- A logged outage runs from the sensor's last sign of life until a strictly later `online`. A
  heartbeat or motion doesn't end it. A display's outage begins at its `offline`, and counts too.
- An `offline` and an `online` with the very same time are a restart. Unless a later `online` ends
  it first, a motion sensor's outage then ends at its next sign of life in a later minute. A
  display's ends with the restart's minute. The sensor is working in the minute of that sign, so
  with a heartbeat at 10:00, a booking that begins then can be a no-show.
- A motion sensor's `online` also ends an outage that began at its last sign of life in an earlier
  minute. The minute of an `online` is part of the outage.
- A motion sensor is also offline before its first event and after its last. So give a replacement
  sensor its predecessor's name.
- Motion and display connections count as use even during an outage.

**Meetings**
- A pause of over 10 minutes (`--max-pause`) ends a meeting. A connected laptop carries it through
  30 still minutes (`--max-still`), not counting those in an outage.
- After a longer stillness the laptop was left behind. It counts again once motion alone shows a
  meeting.
- A connection that lasts over 4 hours, or never ends, counts only for its first minute.
- A laptop's `connect` and `disconnect` with the very same time are a connection for that one minute,
  unless the log has it connected already, for however long. Then it's unplugged and plugged in
  again. With more such rows, their numbers say whether it ends up connected.
- With no `device`, that goes by whether anything was connected. A laptop that another took over
  from counts until it's unplugged, or for 4 hours.
- A meeting lasts 5 minutes (`--min-meeting`), and has signs of people in that many minutes or in
  three separate bursts.
- A burst of up to 2 minutes is a look. Looks alone make a meeting only if there are five, or if
  three keep the room's pace: the third comes within 6 minutes of the first, or within twice the
  shortest time in which that room ever reported motion in three different minutes.
- A lull is a pause of 3 minutes or more that's also over twice the room's usual wait for motion. A
  rush is a minute with 4 or more events, and over twice the room's usual number.
- One or two looks of up to 2 minutes, beyond a lull at either end of a meeting, aren't part of it.
  Three are.
- Past its booked end, a meeting lasts only through its last minute of motion, leaving out one or two
  looks beyond a lull. With no such motion it ends at its booked end, even in an outage. If that
  leaves too little for a meeting, it isn't listed. A traced meeting has its own booking's end.
- The laptop's remaining minutes make no walk-in, and are no look in the next slot. They do hold
  its organizer's own next booking, with or without motion, and are a walk-in if that was given up
  after its first minute.

**Changeovers**
- The signs are a lull, a rush and a new laptop, from 15 minutes before the next booking to 30
  minutes into it. The minute with the most signs wins, and then the one nearest to the booked time.
- A group hasn't left while its laptop is on the display.
- With no sign, use that covers 30 minutes of the next slot, or half of it, is split by the calendar.
  Less than both is an overrun. Both are measured from when the earlier group's laptop was unplugged,
  if that's in the slot.
- A laptop that's taken for the next group's never prevents that split, whatever its name. If it came
  too soon to leave the earlier group a meeting in its slot, the calendar decides.
- If a laptop with the next organizer's name is on the display in that slot, another organizer's
  meeting before it ends no later than its booked end or that connection's start, whichever is later.
  That goes for each later slot that the meeting runs into, including one that was released or
  canceled after its first minute, and for a meeting that moved there. It doesn't end a walk-in.
- The laptop then counts as newly connected, for whatever follows.
- An outage may hide a changeover, or look like one. So if one begins before the sign that would
  win, the split is at the booked time, or when the earlier group's laptop was unplugged. Use that
  runs into an outage, or into the end of the logs, isn't taken to have stopped there.
- Use that begins up to 15 minutes before a booking is that group coming early.
- An organizer's own consecutive bookings are split by the calendar, and don't displace each other.
- A slot that was released or canceled after its first minute is split from the use before it as if
  the booking stood, even if a later row brings the booking back at another time. What follows is a
  walk-in, unless it fits a booking that stands. Use that wouldn't be split is still an overrun.
- A slot that was given up earlier, at no known time or by moving the booking splits nothing.
- A walk-in is split off a booking's end at any one sign, if the use goes on for over 15 minutes.
  Elsewhere it takes both a lull and a different laptop.

**Bookings**
- A meeting fits a slot if it began in the first half, and they share half of the shorter one. For a
  group that had to wait, the slot is what was left. Of several slots, the nearest start wins,
  but a slot comes last if the meeting began over 15 minutes before it, or ended with a changeover
  to its group.
- A later meeting in the slot is the same group if it shares a laptop. Where either had no laptop,
  three quarters of it have to be in the slot.
- An overrun displaces a group if it takes over 5 minutes (`--grace`) of its slot. That includes a
  slot that was canceled or rebooked during the overrun. A group loses nothing from when its
  organizer's laptop is first on the display in the slot.
- A booking with no meeting is traced to a walk-in by a laptop, or else by a room that it was booked
  in before. A laptop is a group's if it has the organizer's name, or if most of its other booked
  meetings were that organizer's or that series'.
- A group whose room was taken is also traced by its laptop to a room that others had booked, or by
  timing to the only walk-in that starts and ends within 15 minutes of its slot.
- A canceled occurrence counts as its group having met, at its slot's start, if a walk-in in its room
  fits the slot and began in an earlier minute than the cancellation's `changed_at`. With no
  `changed_at` it never does. Of several canceled rows running, the first is the cancellation.
- Such a walk-in is traced to another group only by that group's laptop, whether or not the canceled
  booking is in a series. It still keeps any other walk-in from being the only one, for timing.
- Moves include the held bookings whose room was changed in the calendar.

**Releases**
- A released booking is judged by the room and slot in its latest row, and the time of its release.
- Rule 1 holds for it too. So it's "sensors offline", or "outside the logs", even if the only minutes
  of its slot that weren't watched came after the release.
- It's never "unclear" or "room was taken". A laptop that makes no meeting leaves it a no-show.
- One that's after the logs isn't in its series' "Upcoming" or "Minutes to free", since its slot is
  free already. One that's "sensors offline" is in "Not judged".

**Open minutes and rates**
- The minutes in each room are the open ones from the first event in the logs to the last. "Free" is
  any of them that's neither booked nor seen to be used.
- A minute is open by the clock and date that the report's zone shows as it begins. So an hour that
  the clocks repeat counts both times, in the same row of `week`, and one that they skip doesn't.
- In `--hours`, a day is its first three letters, and an hour may have one digit. `Mon-Mon` is just
  Monday. Hours that pass midnight take two `--hours`.
- A closed day is closed whatever `--hours` says. One outside the period or the logs is allowed.
- A booking is listed by its latest slot, even if it's canceled or outside the logs. An outage is
  listed by its minutes inside the logs.
- A move is listed by the meeting in its row, which is its booking's first. An overrun is listed by
  the whole meeting that overran, even if the lost minutes aren't open.
- The heading of `summary` is cut by `--from` and `--to`, but not by `--hours` or `--closed`.
- A room with no motion sensor is always in an outage. So it's in no rate, and always counts in
  "Most possible". An hour in which no room was watched still has its row in `week`.
