// Finds the recurring bookings that nobody attends anymore.
import ./calendar { Booking }
import ./history { History }
import ./outcomes { Outcome }
import ./timeline { Minute }

pub data Occurrence { start: Minute, outcome: Outcome }

fn Occurrence.is_attended(self) -> Bool { @outcome is :held | :moved }

pub data Abandoned {
  id: Text,
  latest: Booking,  // This is its last no-show, which gives the series its title and room.
  last_met: Minute?,
  missed: Int,
  not_judged: Int,  // These came after it last met, and the sensors couldn't tell about them.
  upcoming: Int,
  upcoming_minutes: Int,
}

fn last_met(occurrences: [Occurrence]) -> Minute? {
  claim every met in occurrences {
    if met.outcome is :held | :moved { result is some(last) and met.start <= last }
  }

  claim if result is some(last) {
    any met in occurrences { met.outcome is :held | :moved and met.start == last }
  }

  var last: Minute? = none
  for occurrence in occurrences {
    if occurrence.is_attended() { last = max(occurrence.start, last else occurrence.start) }
  }

  last
}

spec fn counts_against(missed: Occurrence, occurrences: [Occurrence]) -> Bool {
  missed.outcome is :no_show and every met in occurrences {
    met.outcome is not :held | :moved or met.start < missed.start
  }
}

// Counts the no-shows since the group last met. The occurrences may be in any order.
pub fn missed_since_last_met(occurrences: [Occurrence]) -> Int {
  claim result == occurrences.count(missed => counts_against(missed, occurrences))

  last = last_met(occurrences)
  occurrences.count(missed => missed.outcome is :no_show and is_after(missed.start, last))
}

fn is_after(start: Minute, last: Minute?) -> Bool { last is not some(met) or met < start }

// Putting a canceled occurrence anywhere in a series changes nothing.
pub proof fn canceled_never_counts(
  before: [Occurrence],
  after: [Occurrence],
  with_it: [Occurrence],
  without: [Occurrence],
  canceled: Occurrence,
) {
  require canceled.outcome is :canceled
  require with_it == before + [canceled] + after, without == before + after
  claim missed_since_last_met(with_it) == missed_since_last_met(without)
}

// Returns those that would free the most time first.
pub fn abandoned(history: History) -> List<Abandoned> {
  var found = List<Abandoned>()
  recurring = history.verdicts.filter(verdict => verdict.booking.series is not none)
  for series, verdicts in recurring.group_by(verdict => verdict.booking.series) {
    occurrences = verdicts.map(verdict => Occurrence {
      start: verdict.booking.slot.span.start,
      outcome: verdict.outcome,
    })

    missed = missed_since_last_met(occurrences)
    if missed < history.tuning.abandoned_after { continue }

    last = last_met(occurrences)
    upcoming = verdicts.filter(
      verdict => verdict.outcome is :outside_logs
        and verdict.booking.slot.span.start >= history.span.end
    )
    found.push(Abandoned {
      id: series else panic("only recurring bookings were kept"),
      latest: (verdicts.last_where(verdict => verdict.outcome is :no_show)
        else panic("at least one was missed")).booking,
      last_met: last,
      missed,
      not_judged: occurrences.count(
        other => other.outcome is :room_taken | :unclear | :unwatched
          and is_after(other.start, last)
      ),
      upcoming: upcoming.size,
      upcoming_minutes: upcoming.sum(verdict => verdict.booking.slot.span.length()),
    })
  }

  found.sorted_by(series => (-series.upcoming_minutes, -series.missed, series.id[..]))
}
