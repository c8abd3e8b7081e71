// Splits a period of use where one group gave the room up to the next.
import ./activity { Activity }
import ./displays { Session }
import ./fit { max_early, shares_half }
import ./timeline { Minute, Span }
import ./turns { Turn, holder_during }

// Signs of a changeover are looked for until this many minutes after it was due.
const max_late = 30

// If the earlier group's laptop stays on past that, they count for this long after it's unplugged.
const max_after_unplugging = 15

// Use that stops within this many minutes of a booking's end is its own group's, and no walk-in.
const longest_lingering = 15

// With no sign of a changeover, use that covers this much of the next slot is that slot's meeting.
const too_long_for_overrun = 30

pub table Sign | words: Str {
  new_laptop   | "new laptop"
  lull         | "lull"
  rush         | "rush of motion"
  outage       | "sensors offline"
  unplugged    | "laptop unplugged"
  calendar     | "calendar only"
}

pub data Cut {
  at: Minute,
  signs: List<Sign>,
  next: Turn? = none,  // This is the turn whose group took the room over, unless a walk-in did.
}

// A part has no cut at an end that's its period's.
pub data Part { span: Span, opened_by: Cut?, closed_by: Cut? }

// The parts are inside the period, and don't overlap.
pub spec fn divide(parts: [Part], period: Span) -> Bool {
  every i in 0..parts.size {
    period.start <= parts[i].span.start
      and parts[i].span.end <= period.end
      and every j in 0..i { parts[j].span.end <= parts[i].span.start }
  }
}

// The turns are those that overlap the period, in order of their starts. `first` has the room as
// the period begins, even if it's too late in its slot for the times to show that.
pub fn split(period: Span, turns: [Turn], first: Turn?, activity: Activity) -> List<Part> {
  claim divide(result, period)

  var cuts = List<Cut>(), rest = period, holder = first
  for next in turns {
    if next.slot.span.start <= rest.start { continue }
    holder = holder_during(Span { start: rest.start, end: next.slot.span.start }, holder, turns)
    leaving = if holder is some(own) and own.goes_before(next) { holder } else { none }
    cut = handover(period, rest, leaving, next, activity) else continue
    cuts.append(
      walk_in_cuts(period, Span { start: rest.start, end: cut.at }, holder, turns, activity)
    )
    cuts.push(Cut { ..cut, next })
    rest = Span { start: cut.at, end: period.end }
    holder = next
  }

  cuts.append(walk_in_cuts(period, rest, holder_during(rest, holder, turns), turns, activity))
  parts_between(period, cuts)
}

fn parts_between(period: Span, take cuts: List<Cut>) -> List<Part> {
  claim divide(result, period)

  var parts = List<Part>(), rest = Part { span: period, opened_by: none, closed_by: none }
  for cut in take cuts {
    parts.push(Part { ..rest, span: Span { start: rest.span.start, end: cut.at }, closed_by: cut })
    rest = Part { span: Span { start: cut.at, end: period.end }, opened_by: cut, closed_by: none }
  }

  parts.push(rest)
  parts
}

// Finds where the next booking's group took the room over from the people who began `rest`.
fn handover(period: Span, rest: Span, owner: Turn?, next: Turn, activity: Activity) -> Cut? {
  slot = next.slot.span
  due = max(slot.start, owner?.slot.span.end else slot.start)
  if due >= min(slot.end, rest.end) { return none }
  if owner is none and due - rest.start <= max_early { return none }  // They only came early.

  // Someone with two bookings in a row keeps the room and the laptop, and isn't overrunning.
  stays_on = owner is some(current) and current.shares_organizer(next)
  contested = Span { start: rest.start, end: min(rest.end, slot.end) }
  cuts = if stays_on {
    [Cut { at: due, signs: [:calendar] }]
  } else {
    cuts_to_try(period, contested, owner, due, activity)
  }

  cuts.first_where(cut => {
    if cut.at <= rest.start { return false }
    if activity.meeting_in(Span { start: rest.start, end: cut.at }) is none { return false }

    weighed = Span { start: rest.start, end: min(rest.end, slot.end + max_late) }
    until = if owner is none or stays_on {
      weighed.end
    } else {
      activity.used_until(weighed, cut.at)
    }

    if until <= max(due, cut.at) { return false }

    // If the sensors lost sight of what followed, nothing says that it was slight or soon stopped.
    followed = Span { start: cut.at, end: rest.end + activity.tuning.max_pause + 1 }
    if rest.end < slot.end and activity.blind.touches(followed) { return true }

    arrival = activity.meeting_in(Span { start: cut.at, end: until }) else return false

    // With no sign of new people, use that soon stops is the same group overrunning.
    left = Span { start: max(cut.at, slot.start), end: slot.end }
    covered = arrival.overlap(left)
    goes_on = covered >= too_long_for_overrun or 2 * covered >= left.length()
    stays_on or cut.has_evidence() or goes_on
  })
}

// Returns the likelier first. A new laptop may have come too soon to leave the earlier group a
// meeting in its own slot, and the calendar then decides.
fn cuts_to_try(
  period: Span,
  span: Span,
  owner: Turn?,
  due: Minute,
  activity: Activity,
) -> List<Cut> {
  window = window_of(period, span, due, activity)
  likeliest = likeliest_cut(window, span, due, activity)
  if window.plugged_at is none or window.latest < window.earliest {
    return if likeliest is some(cut) { [cut] } else { [] }
  }

  by_calendar = calendar_cut(due.clamp(window.earliest, window.latest), window.unplugged_at, due)
  by_signs = likeliest else return [by_calendar]
  is_too_soon = owner is some(own)
    and span.start < by_signs.at < due
    and not shares_half(Span { start: span.start, end: by_signs.at }, own.slot.span)
  if is_too_soon { [by_calendar, by_signs] } else { [by_signs, by_calendar] }
}

// Finds where people with no booking took over, in a span that no booked group took over.
fn walk_in_cuts(
  period: Span,
  span: Span,
  owner: Turn?,
  turns: [Turn],
  activity: Activity,
) -> List<Cut> {
  var proposed = List<Cut>()

  // If another booking follows at once, the signs here have been weighed for its handover.
  if owner?.booking()?.slot.span.end is some(due)
      and span.end - due > longest_lingering
      and not turns.any(next => due <= next.slot.span.start <= due + max_early)
      and likeliest_cut(window_of(period, span, due, activity), span, due, activity) is some(cut)
      and cut.has_evidence()
      and activity.used_until(span, cut.at) - due > longest_lingering {
    proposed.push(cut)
  }

  // Away from a booking's edge, a new laptop may be a new presenter, and a lull may be a break. So
  // it takes both.
  sessions = activity.sessions_in(span)
  for at in 1..sessions.size {
    unplugged_at = sessions[at - 1].span.end
    plugged_at = sessions[at].span.start
    if not sessions[at - 1].is_other_laptop(sessions[at]) or plugged_at <= unplugged_at { continue }
    lulls = activity.lulls_in(Span { start: unplugged_at - 1, end: plugged_at + 1 })
    lull = lulls.max_by(lull => lull.length()) else continue
    proposed.push(Cut { at: lull.start, signs: [:new_laptop, :lull] })
  }

  var cuts = List<Cut>(), rest = span
  for cut in proposed.sorted_by(cut => cut.at) {
    if cut.at <= rest.start { continue }
    after = Span { start: cut.at, end: span.end }
    if activity.meeting_in(Span { start: rest.start, end: cut.at }) is none { continue }
    if activity.meeting_in(after) is none { continue }
    cuts.push(cut)
    rest = after
  }

  cuts
}

// There's a sign of new people here, or an outage that may have hidden one.
fn Cut.has_evidence(self) -> Bool {
  @signs.any(sign => sign is :new_laptop | :lull | :rush | :outage)
}

// Returns the minute near `due` with the most signs of a changeover. Of several it takes the
// nearest, so that nobody is said to overrun for longer than the sensors show.
fn likeliest_cut(window: Window, span: Span, due: Minute, activity: Activity) -> Cut? {
  earliest = window.earliest

  // A group has left once another's laptop is on the display.
  latest = min(window.latest, window.plugged_at else window.latest)
  lulls = activity.lulls_in(span)
  var cuts = List<Cut>()
  for at in earliest..=latest {
    var signs = List<Sign>()
    if window.plugged_at is some(plugged) and plugged <= window.horizon { signs.push(:new_laptop) }
    if lulls.any(lull => lull.start <= at <= lull.end) { signs.push(:lull) }
    if activity.rushes.touches(Span { start: at - 1, end: at + 1 }) { signs.push(:rush) }
    cuts.push(Cut { at, signs })
  }

  best = try cuts.min_by(cut => (-cut.signs.size, (cut.at - due).abs()))

  // An outage may have hidden an earlier changeover, or be all that there is to this lull.
  lull = lulls.first_where(lull => lull.start <= best.at <= lull.end)
  weighed_until = if best.has_evidence() { lull?.end else best.at } else { latest }
  if activity.blind.touches(Span { start: earliest - 1, end: weighed_until + 1 }) {
    at = min(best.at, max(due, earliest))
    return Cut { at, signs: cuts[at - earliest].signs + [:outage] }
  }

  if best.has_evidence() { best } else { calendar_cut(best.at, window.unplugged_at, due) }
}

fn calendar_cut(at: Minute, unplugged_at: Minute, due: Minute) -> Cut {
  Cut { at, signs: if unplugged_at > due { [:unplugged] } else { [:calendar] } }
}

// When a changeover could have been. A group hasn't left while its laptop is on the display.
type Window {
  earliest: Int,
  latest: Int,   // This leaves room for a meeting after it.
  horizon: Int,  // No later sign counts.
  unplugged_at: Minute,
  // This is when a new laptop was connected, which is taken for the next group's.
  plugged_at: Minute?,
}

fn window_of(period: Span, span: Span, due: Minute, activity: Activity) -> Window {
  sessions = activity.sessions_in(Span { start: period.start, end: span.end })
  last_at = sessions.find_last_where(session => is_earlier_groups(session, due))
  last = last_at.map(at => sessions[at])
  newcomer = sessions.get((last_at else -1) + 1)
  is_new = newcomer is some(next) and not (last is some(own) and own.is_same_laptop(next))

  unplugged_at = last?.span.end else span.start
  horizon = max(due + max_late, unplugged_at + max_after_unplugging)
  Window {
    earliest: max(max(due - max_early, unplugged_at), span.start + activity.tuning.min_meeting),
    latest: min(horizon, span.end - max(activity.tuning.min_meeting, 1)),
    horizon,
    unplugged_at,
    plugged_at: if is_new { newcomer?.span.start } else { none },
  }
}

fn is_earlier_groups(session: Session, due: Minute) -> Bool {
  session.span.start < due - max_early or session.span.middle() <= due
}
