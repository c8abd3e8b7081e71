import ./arrivals { Arrivals }
import ./helpers { bookings }
import ./outcomes { Outcome }
import ./timeline { Span }
import ./tuning { Tuning }
import ./verdicts { Verdict }

// The logs end at 10:00.
fn abandoned_among(verdicts: [Verdict], abandoned_after: Int) -> List<Abandoned> {
  abandoned(History {
    span: Span { start: 0, end: 600 },
    meetings: [],
    verdicts,
    rooms: [],
    arrivals: Arrivals(Map()),
    tuning: Tuning { abandoned_after },
  })
}

fn occurrence(booking: Booking, series: Str, outcome: Outcome) -> Verdict {
  Verdict { booking: Booking { ..booking, series }, outcome, meetings: [] }
}

// The series has a half-hour occurrence each hour, with these outcomes.
fn abandoned_with(outcomes: [Outcome]) -> List<Abandoned> {
  var verdicts = List<Verdict>()
  for hour, outcome in outcomes {
    verdicts.push(occurrence(bookings("a{hour}@{hour}:00-{hour}:30")[0], "s", outcome))
  }

  abandoned_among(verdicts, 3)
}

test "three no-shows since the group last met abandon a series" {
  met = each(Outcome.held, Outcome.moved)
  expect abandoned_with([:no_show, met, :no_show, :no_show, :no_show])
      .map(s => (s.missed, s.last_met))
    == [(3, 60)]
  expect abandoned_with([:no_show, met, :no_show, :no_show]) == []
  expect abandoned_with([:no_show, :no_show, :no_show, met]) == []
}

test "an occurrence that's canceled or can't be judged counts neither way" {
  other = each(
    Outcome.canceled, Outcome.unwatched, Outcome.unclear, Outcome.room_taken, Outcome.outside_logs,
  )
  expect abandoned_with([:no_show, other, other, :no_show]) == []
  expect abandoned_with([:no_show, other, :no_show, :no_show, other]).map(s => s.missed) == [3]
}

test "the time that could be freed leaves out what's canceled already" {
  outcomes = List.filled(9, Outcome.no_show) + [:unwatched, :outside_logs, :canceled, :outside_logs]
  [series] = abandoned_with(outcomes) else panic("it's abandoned")
  expect (series.last_met, series.missed, series.not_judged) == (none, 9, 1)
  expect (series.upcoming, series.upcoming_minutes) == (2, 60)
}

test "a no-show in a second room doesn't count while the group meets in the first" {
  held = occurrence(bookings("a1@0:00-1:00")[0], "s", :held)
  missed = occurrence(bookings("a2@0:00-1:00", "Elm")[0], "s", :no_show)
  expect abandoned_among([held, missed], 1) == []
}

test "only what follows the last meeting is unjudged, and only what follows the logs is upcoming" {
  [series] = abandoned_with([
    :outside_logs,
    :unclear,
    :held,
    :no_show,
    :unclear,
    :no_show,
    :no_show,
  ]) else panic("it's abandoned")
  expect (series.not_judged, series.upcoming, series.latest.id) == (1, 0, "a6")
}

test "the series that would free the most time comes first, and then the most missed" {
  verdicts = bookings("a@1:00-2:00 b1@2:00-3:00 b2@3:00-4:00 c1@4:00-5:00 c2@11:00-12:00")
    .map(booking => {
      occurrence(
        booking,
        booking.id[..1],
        if booking.id == "c2" { :outside_logs } else { :no_show },
      )
    })

  expect abandoned_among(verdicts, 1).map(series => series.id) == ["c", "b", "a"]
}
