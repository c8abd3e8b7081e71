# Notes

## Open questions about the spec
- **What do the files look like?** The spec doesn't say. They are CSV, with one row for each
  version of each occurrence of a booking. Recurrence rules aren't expanded.
- **How do we know that a sensor was offline?** A dead battery logs nothing. So a sensor counts as
  offline when the log says so, and also when it has been silent for too long. A log without
  heartbeats therefore gives few no-shows, unless the user allows a longer silence.
- **Does an outage of one sensor, or for part of a booking, count?** Yes. One minute without one of
  the room's sensors is enough to keep a booking from being called a no-show.

## Rules that must always hold
1. A booking is never called a no-show if any of its room's sensors was offline during it.
2. A brief look through the door doesn't make a meeting.
3. Each room's minutes are counted once, even if it was double-booked.
4. A canceled occurrence never counts against its series.
5. A series isn't called abandoned for anything that came before its group last met.
6. Nobody is blamed for displacing a group unless they were still in the room in that group's time.
7. The order of the rows in the files doesn't change the report.
