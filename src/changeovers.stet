// Splits a period of use where one group gave the room up to the next.
import ./activity { Activity }
import ./displays { Session }
import ./fit { max_early, shares_half }
import ./timeline { Minute, Span }
import ./turns { Turn, holder_during }

// Signs of a changeover are looked for until this many minutes after it was due.
const max_late = 30

// They also count until this many minutes after the earlier group's laptop was unplugged.
const max_after_unplugging = 15

// Use that stops within this many minutes of a booking's end is its own group's, and no walk-in.
const longest_lingering = 15

// With no sign of a changeover, use that covers this much of the next slot is that slot's meeting.
const too_long_for_overrun = 30

pub table Sign | words: Str {
  new_laptop   | "new laptop"
  lull         | "lull"
  rush         | "rush of motion"
  outage       | "sensors offline"
  unplugged    | "laptop unplugged"
  calendar     | "calendar only"
}

pub data Cut {
  at: Minute,
  signs: List<Sign>,
  next: Turn? = none,  // This is the turn whose group took the room over, unless a walk-in did.
}

// A period's first part is opened by no cut, and its last is closed by none.
pub data Part { span: Span, opened_by: Cut?, closed_by: Cut? }

// The parts are inside the period, and don't overlap.
pub spec fn divide(parts: [Part], period: Span) -> Bool {
  every i in 0..parts.size {
    period.start <= parts[i].span.start
      and parts[i].span.end <= period.end
      and every j in 0..i { parts[j].span.end <= parts[i].span.start }
  }
}

// The turns are those that overlap the period, in order of their starts. `first` has the room as
// the period begins, even if it's too late in its slot for the times to show that.
pub fn split(period: Span, turns: [Turn], first: Turn?, activity: Activity) -> List<Part> {
  claim divide(result, period)

  var cuts = List<Cut>(), rest = period, holder = first
  for next in turns {
    if next.slot.span.start <= rest.start { continue }
    holder = holder_during(Span { start: rest.start, end: next.slot.span.start }, holder, turns)
    leaving = if holder is some(own) and own.goes_before(next) { holder } else { none }
    cut = cut_for(next, leaving, rest, period, activity) else continue
    cuts.append(
      walk_in_cuts(period, Span { start: rest.start, end: cut.at }, holder, turns, activity)
    )
    cuts.push(Cut { ..cut, next })
    rest = Span { start: cut.at, end: period.end }
    holder = next
  }

  cuts.append(walk_in_cuts(period, rest, holder_during(rest, holder, turns), turns, activity))
  parts_between(period, cuts)
}

fn parts_between(period: Span, take cuts: List<Cut>) -> List<Part> {
  claim divide(result, period)

  var parts = List<Part>(), rest = Part { span: period, opened_by: none, closed_by: none }
  for cut in take cuts {
    parts.push(Part { ..rest, span: Span { start: rest.span.start, end: cut.at }, closed_by: cut })
    rest = Part { span: Span { start: cut.at, end: period.end }, opened_by: cut, closed_by: none }
  }

  parts.push(rest)
  parts
}

// Use that goes on into the next turn, whose group may have taken the room over.
type Contest {
  rest: Span,      // This is what's left of the period, which the earlier people began.
  slot: Span,      // This is the next turn's.
  due: Minute,     // The calendar has the room change hands then.
  leaving: Span?,  // This is the earlier people's slot, if they have one.
  // Someone with two bookings in a row keeps the room and the laptop, and isn't overrunning.
  stays_on: Bool,
}

// Finds where the next turn's group took the room over from the people who began `rest`.
fn cut_for(next: Turn, leaving: Turn?, rest: Span, period: Span, activity: Activity) -> Cut? {
  slot = next.slot.span
  due = max(slot.start, leaving?.slot.span.end else slot.start)
  if due >= min(slot.end, rest.end) { return none }
  if leaving is none and due - rest.start <= max_early { return none }  // They only came early.

  stays_on = leaving is some(own) and own.shares_organizer(next)
  contest = Contest { rest, slot, due, leaving: leaving?.slot.span, stays_on }
  contest.cuts_to_try(period, activity).first_where(
    cut => has_meeting_before(cut, rest, activity) and contest.has_next_group_after(cut, activity)
  )
}

// Returns the likelier first.
fn Contest.cuts_to_try(self, period: Span, activity: Activity) -> List<Cut> {
  if @stays_on { return [Cut { at: @due, signs: [:calendar] }] }

  contested = Span { start: @rest.start, end: min(@rest.end, @slot.end) }
  window = window_of(period, contested, @due, activity) else return []
  by_calendar = window.cut_by_calendar()
  by_signs = window.cut_by_signs(activity) else return [by_calendar]

  // The next group's laptop never prevents the split that the calendar would make without it.
  if window.plugged_at is none { return [by_signs] }
  if @is_too_soon(by_signs) { [by_calendar, by_signs] } else { [by_signs, by_calendar] }
}

// The cut would leave the earlier group no meeting in its own slot.
fn Contest.is_too_soon(self, cut: Cut) -> Bool {
  @leaving is some(own)
    and @rest.start < cut.at < @due
    and not shares_half(Span { start: @rest.start, end: cut.at }, own)
}

fn has_meeting_before(cut: Cut, span: Span, activity: Activity) -> Bool {
  span.start < cut.at and activity.meeting_in(Span { start: span.start, end: cut.at }) is not none
}

// Says whether what follows the cut is taken for the next turn's meeting.
fn Contest.has_next_group_after(self, cut: Cut, activity: Activity) -> Bool {
  use_after = @use_after(cut, activity) else return false
  if @is_lost_from_sight(cut, activity) { return true }

  meeting = activity.meeting_in(use_after) else return false
  @stays_on or cut.has_evidence() or @outlasts_overrun(meeting, cut)
}

// Returns none if the use stops before the next turn is due. A laptop that another organizer's
// group left behind doesn't count as use.
fn Contest.use_after(self, cut: Cut, activity: Activity) -> Span? {
  weighed = Span { start: @rest.start, end: min(@rest.end, @slot.end + max_late) }
  until = if @leaving is none or @stays_on {
    weighed.end
  } else {
    activity.used_until(weighed, cut.at)
  }

  if until > max(@due, cut.at) { Span { start: cut.at, end: until } } else { none }
}

// If the sensors lost sight of what followed, nothing says that it was slight or soon stopped.
fn Contest.is_lost_from_sight(self, cut: Cut, activity: Activity) -> Bool {
  followed = Span { start: cut.at, end: @rest.end + activity.tuning.max_pause + 1 }
  @rest.end < @slot.end and activity.blind.touches(followed)
}

// With no sign of new people, use that soon stops is the same group overrunning.
fn Contest.outlasts_overrun(self, meeting: Span, cut: Cut) -> Bool {
  left = Span { start: max(cut.at, @slot.start), end: @slot.end }
  covered = meeting.overlap(left)
  covered >= too_long_for_overrun or 2 * covered >= left.length()
}

// Finds where people with no booking took over, in a span that no booked group took over.
fn walk_in_cuts(
  period: Span,
  span: Span,
  holder: Turn?,
  turns: [Turn],
  activity: Activity,
) -> List<Cut> {
  var proposed = List<Cut>()

  // If another booking follows at once, the signs here have been weighed for its changeover.
  if holder?.booking()?.slot.span.end is some(due)
      and span.end - due > longest_lingering
      and not turns.any(next => due <= next.slot.span.start <= due + max_early)
      and window_of(period, span, due, activity)?.cut_by_signs(activity) is some(cut)
      and activity.used_until(span, cut.at) - due > longest_lingering {
    proposed.push(cut)
  }

  // Away from a booking's edge, a new laptop may be a new presenter, and a lull may be a break. So
  // it takes both.
  sessions = activity.sessions_in(span)
  for at in 1..sessions.size {
    unplugged_at = sessions[at - 1].span.end
    plugged_at = sessions[at].span.start
    if not sessions[at - 1].is_other_laptop(sessions[at]) or plugged_at <= unplugged_at { continue }
    lulls = activity.lulls_in(Span { start: unplugged_at - 1, end: plugged_at + 1 })
    lull = lulls.max_by(lull => lull.length()) else continue
    proposed.push(Cut { at: lull.start, signs: [:new_laptop, :lull] })
  }

  var cuts = List<Cut>(), rest = span
  for cut in proposed.sorted_by(cut => cut.at) {
    if not has_meeting_before(cut, rest, activity) { continue }
    after = Span { start: cut.at, end: span.end }
    if activity.meeting_in(after) is none { continue }
    cuts.push(cut)
    rest = after
  }

  cuts
}

// There's a sign of new people here, or an outage that may have hidden one.
fn Cut.has_evidence(self) -> Bool {
  @signs.any(sign => sign is :new_laptop | :lull | :rush | :outage)
}

// The minutes in which a changeover could have been.
type Window {
  span: Span,  // This is the use that it would split.
  due: Minute,
  earliest: Int,  // A group hasn't left while its laptop is on the display.
  latest: Int,    // This leaves room for a meeting after it.
  horizon: Int,   // No later sign counts.
  unplugged_at: Minute,
  // This is when a new laptop was connected, which is taken for the next group's.
  plugged_at: Minute?,
}

// Returns none if there's no minute in which it could have been.
fn window_of(period: Span, span: Span, due: Minute, activity: Activity) -> Window? {
  sessions = activity.sessions_in(Span { start: period.start, end: span.end })
  last_at = sessions.find_last_where(session => is_earlier_groups(session, due))
  last = last_at.map(at => sessions[at])
  newcomer = sessions.get((last_at else -1) + 1)
  is_new = newcomer is some(next) and not (last is some(own) and own.is_same_laptop(next))

  unplugged_at = last?.span.end else span.start
  horizon = max(due + max_late, unplugged_at + max_after_unplugging)
  earliest = max(max(due - max_early, unplugged_at), span.start + activity.tuning.min_meeting)
  latest = min(horizon, span.end - max(activity.tuning.min_meeting, 1))
  if latest < earliest { return none }

  plugged_at = if is_new { newcomer?.span.start } else { none }
  Window { span, due, earliest, latest, horizon, unplugged_at, plugged_at }
}

fn is_earlier_groups(session: Session, due: Minute) -> Bool {
  session.span.start < due - max_early or session.span.middle() <= due
}

// Returns the cut that's nearest to the booked time, whatever the signs.
fn Window.cut_by_calendar(self) -> Cut {
  Cut {
    at: @due.clamp(@earliest, @latest),
    signs: if @unplugged_at > @due { [:unplugged] } else { [:calendar] },
  }
}

// Returns the minute with the most signs of a changeover, or none if there's no sign and no outage.
// Of several it takes the nearest to the booked time, so that nobody is said to overrun for longer
// than the sensors show.
fn Window.cut_by_signs(self, activity: Activity) -> Cut? {
  // A group has left once another's laptop is on the display.
  latest = min(@latest, @plugged_at else @latest)
  lulls = activity.lulls_in(@span)
  var cuts = List<Cut>()
  for at in @earliest..=latest {
    var signs = List<Sign>()
    if @plugged_at is some(plugged) and plugged <= @horizon { signs.push(:new_laptop) }
    if lulls.any(lull => lull.start <= at <= lull.end) { signs.push(:lull) }
    if activity.rushes.touches(Span { start: at - 1, end: at + 1 }) { signs.push(:rush) }
    cuts.push(Cut { at, signs })
  }

  best = try cuts.min_by(cut => (-cut.signs.size, (cut.at - @due).abs()))

  // An outage may have hidden an earlier changeover, or be all that there is to this lull.
  lull = lulls.first_where(lull => lull.start <= best.at <= lull.end)
  weighed_until = if best.has_evidence() { lull?.end else best.at } else { latest }
  if activity.blind.touches(Span { start: @earliest - 1, end: weighed_until + 1 }) {
    at = min(best.at, max(@due, @earliest))
    return Cut { at, signs: cuts[at - @earliest].signs + [:outage] }
  }

  if best.has_evidence() { best } else { none }
}
