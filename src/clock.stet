// Says what the office's clock shows in each minute.
import zone { Zone }
import ./timeline { Minute, minute_from }

pub const minutes_per_day = 24 * 60
pub const day_names: [Str; 7] = ["Mon", "Tue", "Wed", "Thu", "Fri", "Sat", "Sun"]

pub type Weekday = Int where 0 <= it < 7  // Monday is 0.

// This stands for the next change of a zone that has no more. It's long after the year 9999.
const far_future = Moment.from_seconds(1 << 39)

// What the clock shows as the minute begins, in minutes since it showed the start of 1970. When the
// clocks go back, two minutes have the same reading.
pub spec fn reading_at(minute: Int, local_zone: Zone) -> Int {
  moment = Moment.checked_from_seconds(minute * 60) else return minute
  minute + local_zone.offset_at(moment).seconds.floor_div(60)
}

// Returns the minutes by which the clock is ahead of UTC, and a later minute up to which it is.
pub fn lead_at(minute: Minute, local_zone: Zone) -> (Int, Minute) {
  require minute < minute_from(far_future)
  claim minute < result.1
  claim every later in minute..result.1 { reading_at(later, local_zone) == later + result.0 }

  moment = Moment.from_seconds(minute * 60)
  change = local_zone.next_change(moment) else far_future
  (local_zone.offset_at(moment).seconds.floor_div(60), minute_from(change))
}

// The clock's readings begin on a Thursday.
pub fn weekday_of(reading: Int) -> Weekday { (reading.floor_div(minutes_per_day) + 3).floor_mod(7) }

// Writes the minutes since midnight as in 08:30.
pub fn time_text(minutes: Int) -> Text {
  "{(minutes / 60).zero_pad(2)}:{(minutes % 60).zero_pad(2)}"
}
