// Short ways to write times in tests. They're all on 1 January 1970, in UTC.
import ./timeline { Minute, Span }

// Reads a time such as 9:30.
pub fn at(clock: Str) -> Minute {
  (hours, some(minutes)) = clock.cut(':') else panic("a time has a colon")
  (hours.to_int() else panic("bad hours")) * 60 + (minutes.to_int() else panic("bad minutes"))
}

// Reads a span such as 9:30-10:00.
pub fn span(clocks: Str) -> Span {
  (start, some(end)) = clocks.cut('-') else panic("a span has a dash")
  Span { start: at(start), end: at(end) }
}

pub fn clock(minute: Int) -> Text { "{minute / 60}:{(minute % 60).zero_pad(2)}" }

pub fn clocks(shown: Span) -> Text { "{clock(shown.start)}-{clock(shown.end)}" }
