import tzdata
import ./helpers
import ./timeline { minute_of }

fn date(text: Str) -> Date { Date.parse(text) else panic("a bad date") }

fn zone_called(name: Str) -> Zone { tzdata.load(name) else panic("no such zone") }

// Returns the five days, in UTC, that have this one in their middle.
fn days_around(middle: Date) -> Span {
  midnight = minute_of(middle.start_of_day())
  Span { start: midnight - 2 * 1440, end: midnight + 3 * 1440 }
}

fn Opening.minutes_around(self, middle: Date, local_zone: Zone) -> Int {
  @within(days_around(middle), local_zone).spans.sum(span => span.length())
}

// Each has a zone, a day on which its clocks did something odd, and that day's minutes.
const odd_days: List<(Text, Text, Int)> = [
  ("UTC", "1970-01-01", 1440),
  ("Asia/Kathmandu", "2027-01-04", 1440),
  ("Europe/Berlin", "2026-10-25", 1500),
  ("Europe/Berlin", "2027-03-28", 1380),
  ("Australia/Lord_Howe", "2026-04-05", 1470),
  ("America/Sao_Paulo", "2017-10-15", 1380),  // Its midnight was skipped.
  ("America/St_Johns", "2010-11-06", 1499),   // It came back a minute after it had ended.
  ("Pacific/Apia", "2011-12-30", 0),
  ("Africa/Monrovia", "1972-01-07", 1395),  // Until then, the offset wasn't whole minutes.
]

test "a day has the minutes in which the clock shows its date" {
  (name, text, minutes) = odd_days[each(0..odd_days.size)]
  (day, local_zone) = (date(text), zone_called(name))
  expect Opening { from: day, to: day }.minutes_around(day, local_zone) == minutes
  expect Opening { closed: [day, day] }.minutes_around(day, local_zone) == 5 * 1440 - minutes
}

test "an hour that the clocks repeat counts twice, and one that they skip doesn't count" {
  (text, day, minutes) = each(
    ("Sun 01:00-04:00", "2026-10-25", 240),
    ("Sun 02:15-02:45", "2026-10-25", 60),
    ("Sun 01:00-04:00", "2027-03-28", 120),
    ("Sun 02:00-03:00", "2027-03-28", 0),
    ("Sun 02:30-03:10", "2027-03-28", 10),
  )
  opening = Opening { hours: [Hours.read(text) else panic("bad hours")] }
  expect opening.minutes_around(date(day), zone_called("Europe/Berlin")) == minutes
}

test "a span is cut at the period's midnights, and not at a closed day" {
  day = date("2027-01-05")
  logged = days_around(day)
  midnight = minute_of(day.start_of_day()) - 60
  berlin = zone_called("Europe/Berlin")
  expect Opening { from: day, closed: [day] }.cut_to_period(logged, berlin)
    == Span { start: midnight, end: logged.end }
  expect Opening { to: day }.cut_to_period(logged, berlin)
    == Span { start: logged.start, end: midnight + 1440 }
  expect Opening { from: date("0000-01-01"), to: date("9999-12-31") }.cut_to_period(logged, berlin)
    == logged
  expect Opening { from: date("2028-01-01") }.cut_to_period(logged, berlin) is none
}

type Shift = Int where -3 <= it <= 3

fn shifted(day: Date, shift: Shift) -> Date { day.plus_days(shift) else panic("out of range") }

test "the open minutes are those that the zone's calendar gives" (
  which: u8,
  all_hours: List<Hours>,
  from: Shift?,
  to: Shift?,
  closed: List<Shift>,
  asked: (u16, u8),
) {
  (name, text, _) = odd_days[Int(which) % odd_days.size]
  (day, local_zone) = (date(text), zone_called(name))
  opening = Opening {
    hours: all_hours.first_items(4),
    closed: closed.first_items(3).map(shift => shifted(day, shift)),
    from: from.map(shift => shifted(day, shift)),
    to: to.map(shift => shifted(day, shift)),
  }

  logged = days_around(day)
  var minutes = List<Span>()
  for minute in logged.start..logged.end {
    if helpers.is_open(opening, minute, local_zone) {
      minutes.push(Span { start: minute, end: minute + 1 })
    }
  }

  expected = Timeline.of(minutes)
  expect opening.within(logged, local_zone).spans == expected.spans
  start = logged.start + Int(asked.0) % (4 * 1440)
  slot = Span { start, end: start + 1 + 5 * Int(asked.1) }
  expect opening.touches(slot, local_zone) == expected.touches(slot)
}
