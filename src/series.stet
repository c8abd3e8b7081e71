// Finds the recurring bookings that nobody attends anymore.
import ./calendar { Booking }
import ./history { History }
import ./timeline { Minute }
import ./verdicts { Verdict }

pub data Abandoned {
  id: Text,
  latest: Booking,  // This is its last no-show, which gives the series its title and room.
  last_met: Minute?,
  missed: Int,
  not_judged: Int,  // These came after it last met, and the sensors couldn't tell about them.
  upcoming: Int,
  upcoming_minutes: Int,
}

// The code has its own wording of this, so that a slip in it breaks a proof.
spec fn has_met(verdict: Verdict) -> Bool {
  verdict.outcome is :held | :moved or verdict.met_before_canceling
}

// This is a no-show of the series, and its group hasn't met since.
spec fn is_strike(missed: Verdict, id: Text, verdicts: [Verdict]) -> Bool {
  missed.booking.series == id and missed.outcome is :no_show and every met in verdicts {
    met.booking.series != id
      or not has_met(met)
      or met.booking.slot.span.start < missed.booking.slot.span.start
  }
}

pub spec fn strikes(id: Text, verdicts: [Verdict]) -> Int {
  verdicts.count(missed => is_strike(missed, id, verdicts))
}

// Putting a canceled booking anywhere in the calendar never adds to a series' count, and changes
// nothing unless its group met.
pub proof fn canceled_is_no_strike(
  id: Text,
  before: [Verdict],
  after: [Verdict],
  canceled: Verdict,
) {
  require canceled.outcome is :canceled
  claim strikes(id, before + [canceled] + after) <= strikes(id, before + after)
  claim canceled.met_before_canceling
    or strikes(id, before + [canceled] + after) == strikes(id, before + after)
}

// Returns those that would free the most time first.
pub fn abandoned(history: History) -> List<Abandoned> {
  claim every series in result {
    series.missed == strikes(series.id, history.verdicts)
      and series.missed >= history.tuning.abandoned_after
  }

  claim every verdict in history.verdicts {
    if verdict.booking.series is some(id)
        and strikes(id, history.verdicts) >= history.tuning.abandoned_after {
      any series in result { series.id == id }
    }
  }

  claim every i in 0..result.size {
    every j in 0..i { result[i].id != result[j].id }
  }

  var found = List<Abandoned>()
  by_series = group_by_series(history.verdicts)
  for id, verdicts in by_series {
    invariant every series in found { not _rest.has(series.id) }
    invariant every i in 0..found.size {
      every j in 0..i { found[i].id != found[j].id }
    }

    invariant every done, _ in by_series {
      _rest.has(done)
        or strikes(done, history.verdicts) < history.tuning.abandoned_after
        or any series in found { series.id == done }
    }

    proof other_series_are_ignored(id, verdicts, history.verdicts)
    if if_abandoned(id, verdicts, history) is some(series) { found.push(series) }
  }

  found.sorted_by(series => (-series.upcoming_minutes, -series.missed, series.id[..]))
}

fn group_by_series(verdicts: [Verdict]) -> Map<Text, List<Verdict>> {
  claim every id, own in result {
    own == verdicts.filter(verdict => verdict.booking.series == id)
  }

  claim every verdict in verdicts {
    if verdict.booking.series is some(id) { result.has(id) }
  }

  var by_series = Map<Text, List<Verdict>>()
  for at, verdict in verdicts {
    invariant every id, own in by_series {
      own == verdicts[..at].filter(done => done.booking.series == id)
    }

    invariant every done in verdicts[..at] {
      if done.booking.series is some(id) { by_series.has(id) }
    }

    if verdict.booking.series is some(id) { by_series.get_or_insert(id, []).push(verdict) }
  }

  by_series
}

proof fn other_series_are_ignored(id: Text, own: [Verdict], verdicts: [Verdict]) {
  require own == verdicts.filter(verdict => verdict.booking.series == id)
  claim strikes(id, own) == strikes(id, verdicts)

  prove every missed in own {
    is_strike(missed, id, own) == is_strike(missed, id, verdicts)
  }
}

// The verdicts are the series' own, in order of their starts.
fn if_abandoned(id: Text, verdicts: [Verdict], history: History) -> Abandoned? {
  proved require every verdict in verdicts { verdict.booking.series == id }
  claim (result is not none) == (strikes(id, verdicts) >= history.tuning.abandoned_after)
  claim if result is some(series) { series.id == id and series.missed == strikes(id, verdicts) }

  last = last_met(verdicts)
  missed = verdicts.count(verdict => verdict.outcome is :no_show and is_after(verdict, last))
  if missed < history.tuning.abandoned_after { return none }

  upcoming = verdicts.filter(
    verdict => verdict.outcome is :outside_logs
      and verdict.booking.status is :standing
      and verdict.booking.slot.span.start >= history.span.end
  )
  Abandoned {
    id,
    latest: (verdicts.last_where(verdict => verdict.outcome is :no_show)
      else panic("at least one was missed")).booking,
    last_met: last,
    missed,
    not_judged: verdicts.count(
      other => other.outcome is :room_taken | :unclear | :unwatched and is_after(other, last)
    ),
    upcoming: upcoming.size,
    upcoming_minutes: upcoming.sum(verdict => verdict.booking.slot.span.length()),
  }
}

// Returns the start of the latest slot for which the group met.
fn last_met(verdicts: [Verdict]) -> Minute? {
  claim every met in verdicts {
    if has_met(met) { result is some(last) and met.booking.slot.span.start <= last }
  }

  claim if result is some(last) {
    any met in verdicts { has_met(met) and met.booking.slot.span.start == last }
  }

  var last: Minute? = none
  for verdict in verdicts {
    if verdict.outcome is :held | :moved or verdict.met_before_canceling {
      start = verdict.booking.slot.span.start
      last = max(start, last else start)
    }
  }

  last
}

fn is_after(verdict: Verdict, last: Minute?) -> Bool {
  last is not some(met) or met < verdict.booking.slot.span.start
}
