// Finds the recurring bookings that nobody attends anymore.
import ./calendar { Booking }
import ./history { History, Verdict }
import ./outcomes { Outcome }
import ./timeline { Minute }

pub data Occurrence { start: Minute, outcome: Outcome, met_before_canceling: Bool = false }

fn Occurrence.is_attended(self) -> Bool { @outcome is :held | :moved or @met_before_canceling }

// The claims have their own wording of that, so that a slip in the code breaks a proof.
spec fn Occurrence.has_met(self) -> Bool { @outcome is :held | :moved or @met_before_canceling }

pub data Abandoned {
  id: Text,
  latest: Booking,  // This is its last no-show, which gives the series its title and room.
  last_met: Minute?,
  missed: Int,
  not_judged: Int,  // These came after it last met, and the sensors couldn't tell about them.
  upcoming: Int,
  upcoming_minutes: Int,
}

fn last_met(occurrences: [Occurrence]) -> Minute? {
  claim every met in occurrences {
    if met.has_met() { result is some(last) and met.start <= last }
  }

  claim if result is some(last) {
    any met in occurrences { met.has_met() and met.start == last }
  }

  var last: Minute? = none
  for occurrence in occurrences {
    if occurrence.is_attended() { last = max(occurrence.start, last else occurrence.start) }
  }

  last
}

spec fn counts_against(missed: Occurrence, occurrences: [Occurrence]) -> Bool {
  missed.outcome is :no_show
    and every met in occurrences { not met.has_met() or met.start < missed.start }
}

// Counts the no-shows since the group last met. The occurrences may be in any order.
pub fn missed_since_last_met(occurrences: [Occurrence]) -> Int {
  claim result == occurrences.count(missed => counts_against(missed, occurrences))

  last = last_met(occurrences)
  occurrences.count(missed => missed.outcome is :no_show and is_after(missed.start, last))
}

fn is_after(start: Minute, last: Minute?) -> Bool { last is not some(met) or met < start }

// Putting a canceled occurrence anywhere in a series never adds to its count, and changes nothing
// unless its group met.
pub proof fn canceled_never_counts(
  before: [Occurrence],
  after: [Occurrence],
  with_it: [Occurrence],
  without: [Occurrence],
  canceled: Occurrence,
) {
  require canceled.outcome is :canceled
  require with_it == before + [canceled] + after, without == before + after
  claim missed_since_last_met(with_it) <= missed_since_last_met(without)
  claim canceled.met_before_canceling
    or missed_since_last_met(with_it) == missed_since_last_met(without)
}

// This is a no-show of the series, and its group hasn't met since.
spec fn is_strike(missed: Verdict, id: Text, verdicts: [Verdict]) -> Bool {
  missed.booking.series == id and missed.outcome is :no_show and every met in verdicts {
    met.booking.series != id
      or (met.outcome is not :held | :moved and not met.met_before_canceling)
      or met.booking.slot.span.start < missed.booking.slot.span.start
  }
}

pub spec fn strikes(id: Text, verdicts: [Verdict]) -> Int {
  verdicts.count(missed => is_strike(missed, id, verdicts))
}

// The same goes for a canceled booking anywhere in the calendar, and any series' count.
pub proof fn canceled_is_no_strike(
  id: Text,
  before: [Verdict],
  after: [Verdict],
  canceled: Verdict,
) {
  require canceled.outcome is :canceled
  claim strikes(id, before + [canceled] + after) <= strikes(id, before + after)
  claim canceled.met_before_canceling
    or strikes(id, before + [canceled] + after) == strikes(id, before + after)
}

// Returns those that would free the most time first.
pub fn abandoned(history: History) -> List<Abandoned> {
  claim every series in result {
    series.missed == strikes(series.id, history.verdicts)
      and series.missed >= history.tuning.abandoned_after
  }

  claim every verdict in history.verdicts {
    if verdict.booking.series is some(id)
        and strikes(id, history.verdicts) >= history.tuning.abandoned_after {
      any series in result { series.id == id }
    }
  }

  claim every i in 0..result.size {
    every j in 0..i { result[i].id != result[j].id }
  }

  var found = List<Abandoned>()
  by_series = group_by_series(history.verdicts)
  for id, verdicts in by_series {
    invariant every series in found { not _rest.has(series.id) }
    invariant every i in 0..found.size {
      every j in 0..i { found[i].id != found[j].id }
    }

    invariant every done, _ in by_series {
      _rest.has(done)
        or strikes(done, history.verdicts) < history.tuning.abandoned_after
        or any series in found { series.id == done }
    }

    proof other_series_are_ignored(id, verdicts, history.verdicts)
    if if_abandoned(id, verdicts, history) is some(series) { found.push(series) }
  }

  found.sorted_by(series => (-series.upcoming_minutes, -series.missed, series.id[..]))
}

fn group_by_series(verdicts: [Verdict]) -> Map<Text, List<Verdict>> {
  claim every id, own in result {
    own == verdicts.filter(verdict => verdict.booking.series == id)
  }

  claim every verdict in verdicts {
    if verdict.booking.series is some(id) { result.has(id) }
  }

  var by_series = Map<Text, List<Verdict>>()
  for at, verdict in verdicts {
    invariant every id, own in by_series {
      own == verdicts[..at].filter(done => done.booking.series == id)
    }

    invariant every done in verdicts[..at] {
      if done.booking.series is some(id) { by_series.has(id) }
    }

    if verdict.booking.series is some(id) { by_series.get_or_insert(id, []).push(verdict) }
  }

  by_series
}

proof fn other_series_are_ignored(id: Text, own: [Verdict], verdicts: [Verdict]) {
  require own == verdicts.filter(verdict => verdict.booking.series == id)
  claim strikes(id, own) == strikes(id, verdicts)

  prove every missed in own {
    is_strike(missed, id, own) == is_strike(missed, id, verdicts)
  }
}

// The verdicts are the series' own, in order of their starts.
fn if_abandoned(id: Text, verdicts: [Verdict], history: History) -> Abandoned? {
  proved require every verdict in verdicts { verdict.booking.series == id }
  claim (result is not none) == (strikes(id, verdicts) >= history.tuning.abandoned_after)
  claim if result is some(series) { series.id == id and series.missed == strikes(id, verdicts) }

  occurrences = verdicts.map(verdict => Occurrence {
    start: verdict.booking.slot.span.start,
    outcome: verdict.outcome,
    met_before_canceling: verdict.met_before_canceling,
  })

  prove every at, verdict in verdicts {
    counts_against(occurrences[at], occurrences) == is_strike(verdict, id, verdicts)
  }

  missed = missed_since_last_met(occurrences)
  if missed < history.tuning.abandoned_after { return none }

  last = last_met(occurrences)
  upcoming = verdicts.filter(
    verdict => verdict.outcome is :outside_logs
      and not verdict.booking.is_released
      and verdict.booking.slot.span.start >= history.span.end
  )
  Abandoned {
    id,
    latest: (verdicts.last_where(verdict => verdict.outcome is :no_show)
      else panic("at least one was missed")).booking,
    last_met: last,
    missed,
    not_judged: occurrences.count(
      other => other.outcome is :room_taken | :unclear | :unwatched and is_after(other.start, last)
    ),
    upcoming: upcoming.size,
    upcoming_minutes: upcoming.sum(verdict => verdict.booking.slot.span.length()),
  }
}
