// Office hours, such as Mon-Fri 08:00-18:00.
import ./clock { Weekday, day_names, minutes_per_day }
import ./timeline { forever }

type TimeOfDay = Int where 0 <= it <= minutes_per_day  // This is in minutes since midnight.

// From `start` up to `end`, on each day from `first` through `last`. The days may wrap.
pub data Hours { first: Weekday, last: Weekday, start: TimeOfDay, end: TimeOfDay } where start < end

// Says whether these hours have a reading of the clock.
pub spec fn Hours.has(self, reading: Int) -> Bool {
  weekday = (reading.floor_div(24 * 60) + 3).floor_mod(7)  // 1 January 1970 was a Thursday.
  @start <= reading.floor_mod(24 * 60) < @end
    and if @first <= @last {
      @first <= weekday <= @last
    } else {
      @first <= weekday or weekday <= @last
    }
}

// Says whether any of the hours have the reading, and gives a later one up to which that stays so.
pub fn state_at(all_hours: [Hours], reading: Int) -> (Bool, Int) {
  require reading < forever
  claim reading < result.1
  claim every later in reading..result.1 {
    (any hours in all_hours { hours.has(later) }) == result.0
  }

  time = reading.floor_mod(minutes_per_day)
  midnight = reading - time
  var next_start = minutes_per_day
  prove every later in reading..midnight + minutes_per_day {
    later.floor_mod(24 * 60) == later - midnight
      and clock.weekday_of(later) == clock.weekday_of(reading)
  }

  for hours in all_hours {
    invariant time < next_start <= minutes_per_day

    if not hours.are_on(clock.weekday_of(reading)) or hours.end <= time { continue }
    if hours.start <= time { return (true, midnight + hours.end) }
    next_start = min(next_start, hours.start)
  }

  (false, midnight + next_start)
}

fn Hours.are_on(self, weekday: Weekday) -> Bool {
  (weekday - @first).floor_mod(7) <= (@last - @first).floor_mod(7)
}

pub Hours is Shown {
  fn text(self) -> Text {
    "{day_names[@first]}-{day_names[@last]} {clock.time_text(@start)}-{clock.time_text(@end)}"
  }
}

pub Hours is FromText {
  misfit = "must be like \"Mon-Fri 08:00-18:00\", and end after it starts"

  fn read(text: Str) -> Hours? {
    [days, times] = text.words().list() else return none
    (first, last) = days.cut('-')
    (from, until) = times.cut('-')
    (start, end) = (try read_time(from), try read_time(try until))
    if end <= start { return none }
    Hours { first: try read_day(first), last: try read_day(last else first), start, end }
  }
}

fn read_day(text: Str) -> Weekday? {
  day_names.find_where(name => name.equals_no_case_ascii(text))
}

fn read_time(text: Str) -> TimeOfDay? {
  (hour_digits, some(minute_digits)) = text.cut(':') else return none
  if hour_digits.size > 2 or minute_digits.size != 2 { return none }
  (hour, minute) = (try hour_digits.parse_digits(10), try minute_digits.parse_digits(10))
  if minute < 60 { TimeOfDay.of(hour * 60 + minute) } else { none }
}
