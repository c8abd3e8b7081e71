// How an hour's load grows as `loads` goes through the minutes.
part of week

proof fn other_minutes_change_nothing(
  office: Office,
  load: Load,
  hour: Int,
  start: Int,
  at: Int,
  until: Int,
) {
  require start <= at <= until and office.has_load(load, hour, start, at)
  require every minute in at..until { not office.is_in(hour, minute) }
  claim office.has_load(load, hour, start, until)
}

proof fn own_minutes_are_added(
  office: Office,
  before: Load,
  each: Load,
  after: Load,
  hour: Int,
  start: Int,
  at: Int,
  until: Int,
) {
  require start <= at < until and office.has_load(before, hour, start, at)
  require every minute in at..until {
    office.is_in(hour, minute) and each.is_of_minute(office.rooms, minute)
  }

  require after.is_sum_of(before, each, until - at)
  claim office.has_load(after, hour, start, until)

  prove office.is_in(hour, at) and each.is_of_minute(office.rooms, at)
  prove every column: Column {
    after.tally.get(column) == office.sum(hour, column, start, until)
  } by {
    equal_minutes_multiply(office, each.tally.get(column), hour, column, start, at, until)
  }
}

proof fn equal_minutes_multiply(
  office: Office,
  rooms: Int,
  hour: Int,
  column: Column,
  start: Int,
  at: Int,
  until: Int,
) {
  require start <= at <= until
  require every minute in at..until {
    office.is_in(hour, minute) and rooms_counted(column, office.rooms, minute) == rooms
  }

  claim office.sum(hour, column, start, until)
    == office.sum(hour, column, start, at) + rooms * (until - at)
  decreases until - at

  if at < until {
    equal_minutes_multiply(office, rooms, hour, column, start, at, until - 1)
  }
}
