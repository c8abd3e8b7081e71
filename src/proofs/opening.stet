// Two adjoining periods' minutes add up to the whole's.
part of opening

// Splitting a period after any of its days neither loses a minute nor counts one twice.
pub proof fn adjoining_periods_add_up(
  room: Timelines,
  logged: Span,
  local_zone: Zone,
  whole: Opening,
  last: Date,
  next: Date,
  both: Timeline,
  first: Timeline,
  second: Timeline,
  kind: Kind,
  column: Column,
) {
  require next.day_number() == last.day_number() + 1
  require whole.from is not some(from) or from.day_number() <= last.day_number()
  require whole.to is not some(to) or next.day_number() <= to.day_number()
  require whole.opens(both, logged, local_zone)
  require Opening { ..whole, to: last }.opens(first, logged, local_zone)
  require Opening { ..whole, from: next }.opens(second, logged, local_zone)
  claim room.minutes(kind, both, logged)
    == room.minutes(kind, first, logged) + room.minutes(kind, second, logged)
  claim Tally.of(room, both, logged).get(column)
    == Tally.of(room, first, logged).get(column) + Tally.of(room, second, logged).get(column)

  // Each open minute is in just one of the periods. That gives the columns of `rooms`,
  halves_add_up(
    both,
    first,
    second,
    logged.start,
    logged.end,
    minute => room.kind_at(minute) == kind,
  )

  // and those of `use`.
  halves_add_up(
    both,
    first,
    second,
    logged.start,
    logged.end,
    minute => rates.is_counted(column, room, minute),
  )
}

// If a set is split in two, so is any count of its minutes.
proof fn halves_add_up(
  both: Timeline,
  first: Timeline,
  second: Timeline,
  start: Int,
  end: Int,
  counts: fn(Int) -> Bool,
) {
  require every minute in start..end {
    Int(both.has(minute)) == Int(first.has(minute)) + Int(second.has(minute))
  }

  spec minutes = range_list(start, end)
  claim minutes.count(minute => both.has(minute) and counts(minute))
    == minutes.count(minute => first.has(minute) and counts(minute))
      + minutes.count(minute => second.has(minute) and counts(minute))

  decreases end - start

  if start < end { halves_add_up(both, first, second, start, end - 1, counts) }
}
