# Reviews

## 2027-01-08, of c0ab336
I found seven bugs in about 60 hand-made days of changeovers, moves, releases and outages.

These found nothing else:
- 8,000 random offices with odd thresholds. None panicked. Shuffling the rows, or doubling the
  bookings or the motion, changed nothing, and a release always gave a cancellation's meetings,
  overruns, moves and minutes. Doubling the display log changed 138 reports (see bug 5).
- The edges of a release, both clock changes, bad options, and files that were cut short, linked,
  piped or had odd text.
- Large inputs. 100 rooms for 300 days took 4 seconds, and 2,000 rooms for 15 days took 16.

Unless a case says otherwise, it has `--zone UTC` and the default thresholds, and each room has a
heartbeat on every hour. Oak is booked 9:00-10:00 by ann and 10:00-11:00 by bob. "Motion 9:00-9:45"
is one event in each minute from 9:00 through 9:44. "Laptop bob 9:53-9:58" is a `connect` and a
`disconnect` whose `device` is bob.

### Bugs, worst first
1. **A group that left early is blamed when the next one tries its laptop before the hour.**
   - Input: motion 9:00-9:45 and 9:52-10:25. Laptop bob 9:53-9:58 and 10:02-10:25. Ann has none.
   - Right: ann met 9:00-9:45 and bob 9:52-10:25, with no overrun. There's a lull and a new laptop
     within 15 minutes of bob's booking, and NOTES.md makes each a sign of a changeover. The program
     gives this answer without the first connection.
   - Got: one meeting of ann's, 9:00-10:25. She's blamed for 25 minutes, bob's group "weren't seen",
     and his booking is "room was taken".
   - One connection can do it too. With motion 9:00-9:45 and 9:52-11:00 and laptop bob 9:52-10:08, ann
     is blamed for 8 minutes. If she has laptop ann 9:00-9:44 she isn't, but bob's meeting is listed
     as two, split at 10:08. Both come out right if he unplugs at 10:09.

2. **A group is blamed for the whole next meeting if that one sets up a quarter of an hour early.**
   - Input: ann's booking is 9:30-10:00. Motion 9:44-11:00, and laptop bob 9:47-11:00.
   - Right: bob's booking is held, with no overrun. His laptop is a new one, 13 minutes before his
     slot, and even with no sign NOTES.md has the calendar split use that covers the slot. The
     program says so with no laptop, or if it's connected at 9:49.
   - Got: one meeting of ann's, 9:44-11:00. She's blamed for 60 minutes, and bob's group "weren't
     seen", though the laptop with his name was on the display for all his slot.
   - The same comes of the usual bookings with motion 9:00-9:35 and 9:44-11:00, and laptop bob
     9:44-11:00. That's a minute too early to be a sign, but with no laptop both are held.

3. **A group is blamed for displacing a booking that only came to the room after it had left.**
   - Input: bob's booking is in Elm, and a second row with `changed_at` 10:25 moves it to Oak, still
     for 10:00-11:00. Oak has motion 9:00-10:12 and 10:27-11:00.
   - Right: nobody was displaced. While ann ran over, nobody had booked Oak (rule 6 in NOTES.md).
   - Got: ann displaced bob, who lost 12 minutes and "started late".

4. **In a chain of two moves the second is lost, and a series that met is called abandoned.**
   - Input: cat's series has Elm 10:00-11:00 on four days, and misses the first three. On the fourth,
     ann and bob have their bookings in Oak. There's motion with laptop ann in Oak 9:00-10:20, with
     laptop bob in Elm 10:02-11:00, and with laptop cat in Fir 10:05-11:00.
   - Right: bob moved to Elm and cat to Fir, and no series is abandoned. NOTES.md traces a booking
     with no meeting to a walk-in that has its organizer's laptop, and rule 5 then applies. The
     program does so when ann and bob are left out.
   - Got: only bob's move. Fir has a walk-in, cat's booking is "room was taken", and the series is
     abandoned, with "Last met" "not in the logs".

5. **Repeated rows in a display log with no device names invent an overrun.**
   - Input: motion 9:00-10:25. A `connect` at 9:58 and a `disconnect` at 10:25, with no `device`, and
     each row twice, as when two exports overlap.
   - Right: ann met until 9:58 and bob from then, with no overrun. The repeats add no event, and
     that's the answer with each row once, or twice with a name.
   - Got: ann is blamed for 25 minutes, and bob's booking is "room was taken".

6. **A group that moved loses the part of its meeting after a break, and its overrun with it.**
   - Input: ann has Oak 9:00-11:00, and bob has Elm 11:00-12:00. Elm has motion with laptop ann
     9:00-9:50 and 10:05-11:20, and with laptop bob 11:24-12:00.
   - Right: ann used 125 minutes and took 20 of bob's. In NOTES.md, "a later meeting in the slot is
     the same group if it shares a laptop". The program says so if she had booked Elm.
   - Got: she used 50 minutes, 10:05-11:20 is a walk-in, and there's no overrun.

7. **A second `connect` from a laptop that's still connected erases its meeting.**
   - Input: motion at 9:00, 9:01, 9:20 and 9:45. Laptop ann 9:00-9:46, with another `connect` at 9:44.
   - Right: ann met 9:00-9:46, as without the extra row. The connection has an end, within 4 hours.
   - Got: no meeting, and her booking is "unclear". The owner may prefer to read the first `connect`
     as one that never ends, so this is the least sure of the seven.

### For the owner to decide
These follow from a ticket or a written rule. I tried each, and each could wrong someone.
- **Forgetting to check in gets the group before blamed.** Bob's 10:00-13:00 workshop is released at
  10:10, and motion runs 9:00-13:00 with no sign of a changeover. Ann is blamed for 180 minutes, of
  which 170 came after the release. The calendar's split at 30 minutes doesn't apply to a released
  or canceled slot, and door panels will make this common.
- **A series that meets can be called abandoned.** It is if its group comes at 10:10 three times, and
  the panel releases it at 10:10. It also stays so after a meeting that's canceled afterward, if that
  was in another room, or followed the one before with no sign.
- **A late group is a no-show** if it misses the first half of its slot and has no known laptop. For
  a 10:00-10:15 booking, that's motion 10:08-10:30.
- **A group that's kept out can be a no-show.** With motion 9:00-9:58 and 10:19-10:21, and laptop ann
  9:00-10:20, bob is one. Nor does a display's lone `online` excuse anyone.
- **Looks can get a group blamed.** After motion 9:00-9:58, looks at 10:07, 10:17 and 10:27 are a
  28-minute overrun. Five looks, ten minutes apart, hold a booking.
- **A laptop alone is a meeting.** Six minutes on the display with no motion hold a booking. One that
  ann forgets holds her next booking. If bob meets around it until 10:50, she's blamed for 50 minutes.
- **An absent organizer is blamed for squatters.** With motion and laptop zed 8:00-11:30, ann's
  10:00-10:30 booking is held, and she's blamed for all of the next hour's.
- **A `device` that names a port or the room's own computer** joins meetings. With motion 9:00-11:00,
  and HDMI1 connected 9:00-9:59 and 10:01-11:00, ann is blamed for 60 minutes.
- **Real overruns go unreported, and bob's booking is called held.** That happens with motion
  9:00-10:31, and with motion 9:00-9:25 and 9:40-10:20. It also does with motion and laptop ann
  9:00-10:40, if a guest's laptop was connected 9:20-9:25.
- **A group that waits, and then shifts its booking, wasn't displaced.** Ann leaves at 10:20, and at
  10:22 bob moves his slot to 10:20-11:20. No overrun is listed.
- **Two groups that swap rooms** are each held in their own, with no move, despite their laptops.
- **An outage after a release hides the no-show.** This is an open question in NOTES.md.
