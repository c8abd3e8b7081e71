# Reviews
Each review describes the program as it was then. Bugs 2, 8, 11 and 16 have since been fixed, and so
has "Forgetting to check in gets the group before blamed". In bugs 1 and 9 nobody is blamed now,
though the meetings aren't split where the review says. An outage after a release still hides the
no-show, which the owner has settled.

## 2027-01-08, of c0ab336
I found seven bugs in about 60 hand-made days of changeovers, moves, releases and outages.

These found nothing else:
- 8,000 random offices with odd thresholds. None panicked. Shuffling the rows, or doubling the
  bookings or the motion, changed nothing, and a release always gave a cancellation's meetings,
  overruns, moves and minutes. Doubling the display log changed 138 reports (see bug 5).
- The edges of a release, both clock changes, bad options, and files that were cut short, linked,
  piped or had odd text.
- Large inputs. 100 rooms for 300 days took 4 seconds, and 2,000 rooms for 15 days took 16.

Unless a case says otherwise, it has `--zone UTC` and the default thresholds, and each room has a
heartbeat on every hour. Oak is booked 9:00-10:00 by ann and 10:00-11:00 by bob. "Motion 9:00-9:45"
is one event in each minute from 9:00 through 9:44. "Laptop bob 9:53-9:58" is a `connect` and a
`disconnect` whose `device` is bob.

### Bugs, worst first
1. **A group that left early is blamed when the next one tries its laptop before the hour.**
   - Input: motion 9:00-9:45 and 9:52-10:25. Laptop bob 9:53-9:58 and 10:02-10:25. Ann has none.
   - Right: ann met 9:00-9:45 and bob 9:52-10:25, with no overrun. There's a lull and a new laptop
     within 15 minutes of bob's booking, and NOTES.md makes each a sign of a changeover. The program
     gives this answer without the first connection.
   - Got: one meeting of ann's, 9:00-10:25. She's blamed for 25 minutes, bob's group "weren't seen",
     and his booking is "room was taken".
   - One connection can do it too. With motion 9:00-9:45 and 9:52-11:00 and laptop bob 9:52-10:08, ann
     is blamed for 8 minutes. If she has laptop ann 9:00-9:44 she isn't, but bob's meeting is listed
     as two, split at 10:08. Both come out right if he unplugs at 10:09.

2. **A group is blamed for the whole next meeting if that one sets up a quarter of an hour early.**
   - Input: ann's booking is 9:30-10:00. Motion 9:44-11:00, and laptop bob 9:47-11:00.
   - Right: bob's booking is held, with no overrun. His laptop is a new one, 13 minutes before his
     slot, and even with no sign NOTES.md has the calendar split use that covers the slot. The
     program says so with no laptop, or if it's connected at 9:49.
   - Got: one meeting of ann's, 9:44-11:00. She's blamed for 60 minutes, and bob's group "weren't
     seen", though the laptop with his name was on the display for all his slot.
   - The same comes of the usual bookings with motion 9:00-9:35 and 9:44-11:00, and laptop bob
     9:44-11:00. That's a minute too early to be a sign, but with no laptop both are held.

3. **A group is blamed for displacing a booking that only came to the room after it had left.**
   - Input: bob's booking is in Elm, and a second row with `changed_at` 10:25 moves it to Oak, still
     for 10:00-11:00. Oak has motion 9:00-10:12 and 10:27-11:00.
   - Right: nobody was displaced. While ann ran over, nobody had booked Oak (rule 6 in NOTES.md).
   - Got: ann displaced bob, who lost 12 minutes and "started late".

4. **In a chain of two moves the second is lost, and a series that met is called abandoned.**
   - Input: cat's series has Elm 10:00-11:00 on four days, and misses the first three. On the fourth,
     ann and bob have their bookings in Oak. There's motion with laptop ann in Oak 9:00-10:20, with
     laptop bob in Elm 10:02-11:00, and with laptop cat in Fir 10:05-11:00.
   - Right: bob moved to Elm and cat to Fir, and no series is abandoned. NOTES.md traces a booking
     with no meeting to a walk-in that has its organizer's laptop, and rule 5 then applies. The
     program does so when ann and bob are left out.
   - Got: only bob's move. Fir has a walk-in, cat's booking is "room was taken", and the series is
     abandoned, with "Last met" "not in the logs".

5. **Repeated rows in a display log with no device names invent an overrun.**
   - Input: motion 9:00-10:25. A `connect` at 9:58 and a `disconnect` at 10:25, with no `device`, and
     each row twice, as when two exports overlap.
   - Right: ann met until 9:58 and bob from then, with no overrun. The repeats add no event, and
     that's the answer with each row once, or twice with a name.
   - Got: ann is blamed for 25 minutes, and bob's booking is "room was taken".

6. **A group that moved loses the part of its meeting after a break, and its overrun with it.**
   - Input: ann has Oak 9:00-11:00, and bob has Elm 11:00-12:00. Elm has motion with laptop ann
     9:00-9:50 and 10:05-11:20, and with laptop bob 11:24-12:00.
   - Right: ann used 125 minutes and took 20 of bob's. In NOTES.md, "a later meeting in the slot is
     the same group if it shares a laptop". The program says so if she had booked Elm.
   - Got: she used 50 minutes, 10:05-11:20 is a walk-in, and there's no overrun.

7. **A second `connect` from a laptop that's still connected erases its meeting.**
   - Input: motion at 9:00, 9:01, 9:20 and 9:45. Laptop ann 9:00-9:46, with another `connect` at 9:44.
   - Right: ann met 9:00-9:46, as without the extra row. The connection has an end, within 4 hours.
   - Got: no meeting, and her booking is "unclear". The owner may prefer to read the first `connect`
     as one that never ends, so this is the least sure of the seven.

### For the owner to decide
These follow from a ticket or a written rule. I tried each, and each could wrong someone.
- **Forgetting to check in gets the group before blamed.** Bob's 10:00-13:00 workshop is released at
  10:10, and motion runs 9:00-13:00 with no sign of a changeover. Ann is blamed for 180 minutes, of
  which 170 came after the release. The calendar's split at 30 minutes doesn't apply to a released
  or canceled slot, and door panels will make this common.
- **A series that meets can be called abandoned.** It is if its group comes at 10:10 three times, and
  the panel releases it at 10:10. It also stays so after a meeting that's canceled afterward, if that
  was in another room, or followed the one before with no sign.
- **A late group is a no-show** if it misses the first half of its slot and has no known laptop. For
  a 10:00-10:15 booking, that's motion 10:08-10:30.
- **A group that's kept out can be a no-show.** With motion 9:00-9:58 and 10:19-10:21, and laptop ann
  9:00-10:20, bob is one. Nor does a display's lone `online` excuse anyone.
- **Looks can get a group blamed.** After motion 9:00-9:58, looks at 10:07, 10:17 and 10:27 are a
  28-minute overrun. Five looks, ten minutes apart, hold a booking.
- **A laptop alone is a meeting.** Six minutes on the display with no motion hold a booking. One that
  ann forgets holds her next booking. If bob meets around it until 10:50, she's blamed for 50 minutes.
- **An absent organizer is blamed for squatters.** With motion and laptop zed 8:00-11:30, ann's
  10:00-10:30 booking is held, and she's blamed for all of the next hour's.
- **A `device` that names a port or the room's own computer** joins meetings. With motion 9:00-11:00,
  and HDMI1 connected 9:00-9:59 and 10:01-11:00, ann is blamed for 60 minutes.
- **Real overruns go unreported, and bob's booking is called held.** That happens with motion
  9:00-10:31, and with motion 9:00-9:25 and 9:40-10:20. It also does with motion and laptop ann
  9:00-10:40, if a guest's laptop was connected 9:20-9:25.
- **A group that waits, and then shifts its booking, wasn't displaced.** Ann leaves at 10:20, and at
  10:22 bob moves his slot to 10:20-11:20. No overrun is listed.
- **Two groups that swap rooms** are each held in their own, with no move, despite their laptops.
- **An outage after a release hides the no-show.** This is an open question in NOTES.md.

## 2027-01-09, of 67f20af
The code is as it was above, so bugs 1 to 7 stand. I found ten more in about 70 hand-made cases,
looking where that review didn't: coarse timestamps, 15-minute slots, several presenters, display
outages, moves during a meeting, tracing that meets a release, and other thresholds.

These found nothing else:
- 3,000 simulated mornings of three back-to-back bookings, each group with its own laptop. No group
  that met was a no-show. Of 2,059 overruns, 23 were over 5 minutes too long, and 22 of those were of
  15-minute bookings (see bug 9).
- Speed on odd shapes: endless bookings, 100,000 versions of one booking, and a sensor that went
  offline 250,000 times each took under 2 seconds. A stuck sensor in a fully booked room took under
  a second for one year, but 12 seconds for four.

The cases use the same defaults and wording as above.

### Bugs, worst first
8. **Two connections that each end in their own minute become one long one, and invent an overrun.**
   - Input: motion 9:00-9:52 and 10:00-11:00. Laptop ann 9:05-9:05 and 10:55-10:55, as a log without
     seconds gives a quick plug-in.
   - Right: ann met until 9:52 and bob from 10:00, with no overrun. Nothing was connected in between.
     The program says so if each `disconnect` is a minute later.
   - Got: ann is blamed for 60 minutes, and bob's booking is "room was taken". With no `device`,
     she's blamed for 55, and for none if the same rows have seconds.
   - It also breaks the spec's rule on looks. Motion at 9:00 and at 9:25 alone, with such a connection
     in each, is a 26-minute meeting that holds ann's booking. With seconds there's no meeting.

9. **A 15-minute meeting that overruns is blamed for the whole next one.**
   - Input: ann's booking is 9:45-10:00. Motion 9:45-11:00, laptop ann 9:46-10:16, and laptop bob
     10:18-11:00. Unlike in bug 2, nobody came early.
   - Right: bob lost 16 minutes and started late, since his laptop is a new one. That's the answer,
     with 14 minutes, if she unplugs at 10:14.
   - Got: one meeting of ann's, 9:45-11:00. She's blamed for 60 minutes, and bob's group "weren't seen".

10. **A series that met every time is called abandoned, if it follows its organizer's other one into
    another room.**
    - Input: on three days, ann has Oak 9:00-10:00 for the series plan, and 10:00-11:00 for the series
      review. Oak is empty. Elm has motion with laptop ann 9:00-11:00.
    - Right: both are held in another room. NOTES.md traces a booking by its organizer's laptop, and
      splits her consecutive bookings by the calendar. Both are held if she does the same in Oak.
    - Got: plan used 120 minutes each day. Review has three no-shows, and is abandoned.

11. **A released or canceled group's meeting is given to strangers, and its series is called abandoned.**
    - Input: cat's series has Elm 10:00-11:00 on four days, and misses the first three. On the fourth,
      Elm has motion with laptop cat 10:00-11:00, and the panel releases it at 10:10. That day ann and
      bob have their bookings in Oak, which has motion 9:00-10:08.
    - Right: the series isn't abandoned (rule 5 in NOTES.md). The meeting is in its room and slot, with
      its organizer's laptop. The program agrees if ann leaves Oak at 10:00.
    - Got: bob "moved to Elm" by "timing only", and cat's series is abandoned, with "Last met" "not in
      the logs". It's the same if her booking is canceled at 15:00 instead.

12. **A group's own laptop is taken for the next group's, which hides an overrun and a move.**
    - Input: Oak has motion 9:00-10:25, with laptop ann 9:00-9:20, cy 9:20-9:50, and ann again
      9:50-10:25. Elm has motion with laptop bob 10:05-11:00.
    - Right: ann took 25 minutes, and bob moved to Elm. Her laptop isn't new, and in NOTES.md "a group
      hasn't left while its laptop is on the display". That's the answer without cy.
    - Got: no overrun and no move. Bob's booking is held in Oak from 9:50, by a "new laptop", and his
      real meeting is a walk-in.
    - A break does it too. Take motion with laptop ann 9:00-9:35 and 9:48-10:25, and with laptop bob
      10:29-11:00, all in Oak. Her second part is listed as bob's, and his meeting as a walk-in, though
      a later meeting in the slot that shares a laptop is the same group. It's right if her break is
      9:30-9:44.

13. **A move in the second half of a meeting is reported backward.**
    - Input: ann has Oak 9:00-10:00, and a row with `changed_at` 9:32 changes the room to Elm. Motion in
      Oak 9:00-9:31, and in Elm 9:34-10:00.
    - Right: a move from Oak to Elm, as both the calendar and the sensors show. The program says so if
      she moves five minutes sooner.
    - Got: a move from Elm to Oak at 9:00, and a walk-in in Elm. It's still backward with her laptop in
      both rooms. If she then stays until 10:20, in bob's slot in Elm, no overrun is listed.

14. **A group that's there for nearly all its slot is a no-show, if that's under `--min-meeting`.**
    - Input: `--min-meeting 15m`. A series has Oak 9:00-9:15 on three days, with motion 9:00-9:14 on each.
    - Right: "unclear", which README.md gives for "too little for a meeting, but more than a look or
      two". A look is up to 2 minutes. With only three events, at 9:00, 9:05 and 9:10, it is "unclear".
    - Got: three no-shows, and the series is abandoned.
    - With the defaults, motion 9:00-9:04 and 9:26-9:30 makes a 9:00-9:30 booking a no-show too.

15. **A connection is carried across the display's logged outage, and gets a group blamed.**
    - Input: motion 9:00-9:52 and 10:00-11:00. With no `device`, the display logs `connect` at 9:00,
      `offline` at 9:40, `online` at 10:15 and `disconnect` at 10:58. It missed ann's unplugging and
      bob's plugging in.
    - Right: no overrun. In NOTES.md an outage may hide a changeover, and here there's a lull at the
      booked time. That's the answer without the last row.
    - Got: ann is blamed for 60 minutes, and bob's booking is "room was taken". It's the same with
      laptop ann, if the display is back at 10:58 and only then logs her `disconnect`.

16. **A `changed_at` with no time of day is taken for midnight, so canceled occurrences count.**
    - Input: a series has Oak 10:00-11:00 on three days, and nobody comes. Each has a confirmed row
      changed at 08:00 that day, and a canceled row whose `changed_at` is just that date.
    - Right: exit with 2, since README.md gives a time as `2027-01-04 09:30`. Or else "canceled".
    - Got: three no-shows and an abandoned series, with no warning.
    - Released rows with just a date go the other way. All are "canceled", and the dead series is hidden.

17. **A group that waited and then met in its own slot is said to have rebooked.**
    - Input: motion 9:00-10:20 and 10:24-11:00. Bob's booking is released at 10:10, and confirmed again
      at 10:24 with the same room and times.
    - Right: "started late". His slot never changed, and the program calls it held from 10:24.
    - Got: "rebooked". The minutes are right.

### For the owner to decide
As above, these follow from a written rule, and I tried each.
- **Three still minutes get the group before blamed.** With motion 9:00-10:25 and 10:28-11:00, ann is
  blamed for 25 minutes, even if she unplugged her laptop at 9:58.
- **A slot that was freed hours ahead still counts as displaced.** Bob cancels 12:00-13:00 at 10:05,
  and ann stays on in the free room until 12:40. She's blamed for 40 minutes.
- **A dead motion sensor lets a forgotten laptop be blamed.** Motion 9:00-9:55, an outage until 11:50,
  and laptop ann 9:00-12:08. The next group comes at 12:00, and ann is blamed for all of bob's
  10:00-11:00, in which nothing saw anyone.
- **A series that met stays abandoned** if its group, once released, books the room again at the panel
  under a new id. It also does if the occurrence is moved to next week after it met.
- **A late group is a no-show despite its organizer's laptop,** if a booking follows. Ann has
  9:30-10:00, with motion 9:45-11:00, laptop ann 9:45-10:00 and laptop bob 10:02-11:00.
- **A group that waited "weren't seen" despite its laptop.** Bob has 10:00-10:30, ann stays until
  10:25, and he meets there 10:28-10:58, which is listed as a walk-in.
- **A new presenter after a short break ends a booking's meeting.** In ann's 9:00-12:00, take motion
  with laptop ann until 10:00, and with laptop cy 10:04-12:20. That's a walk-in, so no overrun is listed.
- **More motion can erase a meeting.** In a room with a quick sensor, looks at 9:00, 9:08, 9:16, 9:27
  and 9:35 hold a booking. If the middle one lasts three minutes, it's "unclear".
- **A series that books three rooms at once** is abandoned after missing one day.
- **One event with a wrong year** spoils the totals with no warning. A heartbeat in 2037 gave every
  room over five million "Free" minutes, and cut a dead series' "Minutes to free" from 300 to 0.
