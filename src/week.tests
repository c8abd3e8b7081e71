import time
import tzdata
import ./helpers { span }
import ./ledger { Timelines }
import ./rows { Name }
import ./timeline { minute_of }

fn minutes(spans: Str) -> Timeline { Timeline.of(spans.words().map(word => span(word))) }

fn room(used: Str, booked: Str, unwatched: Str) -> Room {
  Room {
    name: Name("Oak"),
    timelines: Timelines {
      used: minutes(used),
      booked: minutes(booked),
      unwatched: minutes(unwatched),
    },
  }
}

const thursday = 3 * 24  // The tests' day, 1 January 1970, was one.

test "a room that's used during an outage counts once at the peak, and isn't in the rates" {
  rooms = [room("9:00-9:20", "9:00-10:00", "9:10-9:30"), room("9:25-9:40", "9:50-10:00", "")]
  hours = loads(rooms, minutes("9:00-9:50"), span("0:00-24:00"), Zone.new_utc())
  expect hours.count(hour => hour != Load {}) == 1
  expect hours[thursday + 9] == Load {
    tally: Tally { open: 100, watched: 80, booked: 30, used: 25, wasted: 20 },
    most_booked: 1,
    most_used: 1,
    most_possible: 2,
  }
}

test "weeks are summed for the rates, but not for the peaks" {
  rooms = [room("9:00-9:30", "", ""), room("177:00-177:15", "", "")]
  hour = loads(rooms, minutes("0:00-200:00"), span("0:00-200:00"), Zone.new_utc())[thursday + 9]
  expect (hour.tally.watched, hour.tally.used, hour.most_used) == (240, 45, 1)
}

test "a repeated hour is in its row twice, and a skipped one has no minutes" {
  (saturday, expected) = each(("2026-10-24T00:00:00Z", 120), ("2027-03-27T00:00:00Z", 0))
  start = minute_of(time.parse(saturday) else panic("a bad time"))
  weekend = Span { start, end: start + 2 * 1440 }
  berlin = tzdata.load("Europe/Berlin") else panic("no such zone")
  hours = loads([room("", "", "")], Timeline.of([weekend]), weekend, berlin)
  expect hours[6 * 24 + 1..6 * 24 + 4].map(hour => hour.tally.open) == [60, expected, 60]
}
