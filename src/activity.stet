// Turns a room's motion and display sessions into periods of use.
import ./displays { Session }
import ./looks { Events }
import ./timeline { Minute, Span, Timeline, any_has, are_in_order }
import ./tuning { Tuning }

// A look through the door may straddle the end of a minute.
const longest_look = 2

// This many looks in a row may be people who sit still, or a slow sensor.
pub const looks_that_add_up = 3

// This many are taken for people who sit still, however quick the sensor is.
const looks_that_always_add_up = 5

const shortest_lull = 3

// It takes this many motion events in one minute to suggest that a group is coming or going.
const smallest_rush = 4

pub type Activity {
  pub readonly signs: Timeline,   // These are the minutes with signs of people.
  pub readonly rushes: Timeline,  // These are the minutes with far more motion than usual.
  pub readonly blind: Timeline,   // These are the minutes in which a sign may have been missed.
  motion: Timeline,
  sessions: List<Session>,
  // These are in order. By each, the next organizer's laptop shows that the room had passed on.
  handovers: List<Minute> = [],
  lull: Int,  // A pause of this many minutes is unusual while this room is in use.
  pace: Int,  // Three looks keep up with the sensors if the third comes this soon after the first.
  pub readonly tuning: Tuning,
  pub readonly events: ProofOnly<Events>,  // This is what the rest was worked out from.
}
  // No sign is made up, and no motion is overlooked.
  claim every minute: Int {
    if @signs.has(minute) { @events.has_sign(minute) }
  }
  claim every minute in @events.motion { @signs.has(minute) }
  claim every minute: Int {
    if @motion.has(minute) { @events.has_motion(minute) }
  }
  claim if @events.are_quick() { @pace <= 6 }

pub fn Activity.new(
  unordered_motion: [Minute],
  take sessions: List<Session>,
  unwatched: Timeline,
  tuning: Tuning,
) -> Activity {
  claim result.tuning == tuning
  claim result.events.motion == unordered_motion and result.events.sessions == sessions

  spec events = Events { motion: unordered_motion, sessions }
  var motion = unordered_motion.sorted()
  rushes = rushes_in(motion)
  motion.dedup()

  var spans = motion.map(minute => Span { start: minute, end: minute + 1 })
  prove every minute in motion { events.has_motion(minute) }
  prove every minute in unordered_motion { motion.has(minute) }
  moving = Timeline.of(spans)
  by_motion = Activity {
    signs: moving,
    rushes,
    blind: blind_spells(unwatched, motion),
    motion: moving,
    sessions,
    lull: unusual_pause(motion, tuning),
    pace: pace_of(motion),
    tuning,
    events: proof_only(events),
  }

  occupied = Timeline.of(by_motion.periods().filter_map(period => by_motion.meeting_in(period)))
  for session in by_motion.sessions {
    invariant every minute: Int {
      if any_has(spans, minute) { events.has_sign(minute) }
    }

    spans.append(attended_parts(session.span, motion, occupied, unwatched, tuning.max_still))
  }

  Activity { ..by_motion, signs: Timeline.of(spans) }
}

// A connected laptop stands for its owner, until the sensors have seen nobody for too long. It
// has then been left behind, until the room is `occupied` by a meeting that motion alone shows.
fn attended_parts(
  session: Span,
  motion: [Minute],
  occupied: Timeline,
  unwatched: Timeline,
  max_still: Int,
) -> List<Span> {
  proved require motion.is_sorted()
  claim every part in result { session.start <= part.start and part.end <= session.end }

  first = motion.partition_point(minute => minute < session.start)
  last = motion.partition_point(minute => minute < session.end)
  var parts: List<Span> = [Span { start: session.start, end: session.start + 1 }]
  var previous = session.start, is_attended = true
  for minute in motion[first..last] + [session.end - 1] {
    through = Span { start: previous, end: minute + 1 }
    is_attended = watched_between(previous, minute, unwatched) <= max_still
      and (is_attended or occupied.touches(Span { start: previous, end: previous + 1 }))
    if is_attended { parts.push(through) }
    previous = minute
  }

  parts
}

// Counts the minutes strictly between two others in which the sensors would have noticed people.
fn watched_between(earlier: Minute, later: Minute, unwatched: Timeline) -> Int {
  if later - earlier <= 1 { return 0 }
  between = Span { start: earlier + 1, end: later }
  between.length() - unwatched.minutes_in(between)
}

// An outage can last for months, as when one of two sensors dies. Once there's motion again, the
// room can be seen well enough to split its meetings.
fn blind_spells(unwatched: Timeline, motion: [Minute]) -> Timeline {
  Timeline.of(unwatched.spans.map(outage => {
    next_motion = motion.get(motion.partition_point(minute => minute <= outage.start))
    Span { start: outage.start, end: min(outage.end, next_motion else outage.end) }
  }))
}

// Sensors differ in how often they report, so a lull is measured against the room's own pace. It's
// over twice as long as the usual wait for the next event.
fn unusual_pause(motion: [Minute], tuning: Tuning) -> Int {
  var waits = List<Int>()
  for at in 1..motion.size {
    wait = motion[at] - motion[at - 1]
    if wait - 1 <= tuning.max_pause { waits.push(wait) }
  }

  max(shortest_lull, 2 * (usual_high(waits) else 0))
}

// Returns twice the shortest time in which motion was reported in three different minutes. The
// usual wait wouldn't do, since in a room that's seldom used the looks themselves would set it.
fn pace_of(motion: [Minute]) -> Int {
  proved require every j in 0..motion.size {
    every i in 0..j { motion[i] < motion[j] }
  }

  claim every minute in motion {
    if motion.any(next => next == minute + 1) and motion.any(last => last == minute + 2) {
      result <= 6
    }
  }

  var quickest: Int? = none
  for at in 2..motion.size {
    taken = motion[at] - motion[at - 2]
    quickest = min(taken, quickest else taken)
  }

  2 * max(quickest else 0, shortest_lull)
}

fn rushes_in(motion: [Minute]) -> Timeline {
  by_minute = motion.chunks_by(minute => minute)
  usual = usual_high(by_minute.map(events => events.size)) else return Timeline.of([])
  rushed = by_minute.filter(events => events.size >= smallest_rush and events.size > 2 * usual)
  Timeline.of(rushed.map(events => Span { start: events[0], end: events[0] + 1 }))
}

// Returns the number that nine in ten of them don't exceed.
fn usual_high(numbers: [Int]) -> Int? {
  if numbers.is_empty() { none } else { numbers.sorted()[(numbers.size - 1) * 9 / 10] }
}

// Returns the sessions that began in the span.
pub fn Activity.sessions_in(self, span: Span) -> [Session] {
  first = @sessions.partition_point(session => session.span.start < span.start)
  last = @sessions.partition_point(session => session.span.start < span.end)
  @sessions[first..last]
}

// Returns the runs of minutes in the span in which someone moved, or plugged a laptop in.
pub fn Activity.stirs_in(self, span: Span) -> List<Span> {
  plugged = @sessions_in(span)
    .map(session => Span { start: session.span.start, end: session.span.start + 1 })
  Timeline.of(@motion.within(span) + plugged).spans
}

// Returns the unusually long pauses that begin and end inside the span.
pub fn Activity.lulls_in(self, span: Span) -> List<Span> {
  stretches = bridged(@signs.within(span), @lull - 1)
  var lulls = List<Span>()
  for at in 1..stretches.size {
    lulls.push(Span { start: stretches[at - 1].end, end: stretches[at].start })
  }

  lulls
}

// Returns the activity, which has no handovers yet, with a period ending at each of these. A laptop
// that's on the display then goes to the next period, as if plugged in anew.
pub fn Activity.with_handovers(self, unordered: [Minute]) -> Activity {
  claim identical(result.events, @events) and result.tuning == @tuning

  handovers = unordered.sorted()
  var sessions = List<Session>()
  for at, session in @sessions {
    // Rounding can leave two laptops on the display in one minute, and only the later one goes on.
    replaced_at = @sessions.get(at + 1)?.span.start else session.span.end
    while_latest = handovers[..handovers.partition_point(minute => minute < replaced_at)]
    for span in divided(session.span, while_latest) { sessions.push(Session { ..session, span }) }
  }

  Activity { ..self, sessions, handovers }
}

pub fn Activity.is_handover(self, minute: Minute) -> Bool {
  @handovers.get(@handovers.partition_point(earlier => earlier < minute)) == minute
}

// Returns the stretches of signs that have no long pause or handover in them. Some may be only
// looks.
pub fn Activity.periods(self) -> List<Span> {
  claim are_in_order(result)

  var periods = List<Span>()
  for stretch in bridged(@signs.spans, @tuning.max_pause) {
    periods.append(divided(stretch, @handovers))
  }

  periods
}

// Divides the span at those of the ordered minutes that are inside it.
fn divided(whole: Span, minutes: [Minute]) -> List<Span> {
  claim are_in_order(result)
  claim every part in result { whole.start <= part.start and part.end <= whole.end }

  first = minutes.partition_point(minute => minute <= whole.start)
  last = minutes.partition_point(minute => minute < whole.end)
  var parts = List<Span>(), rest = whole
  for minute in minutes[first..last] {
    parts.push(Span { start: rest.start, end: minute })
    rest = Span { start: minute, end: whole.end }
  }

  parts.push(rest)
  parts
}

spec fn has_edges_from(span: Span, spans: [Span]) -> Bool {
  (any first in spans { first.start == span.start })
    and (any last in spans { last.end == span.end })
}

// Joins the ordered spans that have at most this many minutes between them.
fn bridged(spans: [Span], max_gap: Int) -> List<Span> {
  claim if are_in_order(spans) { are_in_order(result) }
  claim every span in result { has_edges_from(span, spans) }

  var joined = List<Span>()
  for span in spans {
    if joined.last() is some(last) and span.start - last.end <= max_gap {
      joined[joined.size - 1] = Span { start: last.start, end: span.end }
    } else {
      joined.push(span)
    }
  }

  joined
}

// Returns the meeting that a part of a period amounts to, if any.
pub fn Activity.meeting_in(self, part: Span) -> Span? {
  claim if result is some(meeting) { part.start <= meeting.start and meeting.end <= part.end }
  claim if result is some(meeting) {
    @events.are_more_than_looks(meeting, @tuning.min_meeting) and @events.has_sign(meeting.end - 1)
  }

  meeting = try without_stray_looks(@signs, bridged(@signs.within(part), @lull - 1))
  if meeting.length() < @tuning.min_meeting { return none }
  if @is_sustained(meeting) { meeting } else { none }
}

// Returns a meeting without the minutes past `due` that only a laptop speaks for, or none if that
// leaves too little for a meeting.
pub fn Activity.without_left_laptop(self, meeting: Span, due: Minute) -> Span? {
  claim if result is some(kept) {
    kept.start == meeting.start
      and kept.end <= meeting.end
      and (kept.end <= due or @events.has_motion(kept.end - 1))
  }

  claim if result is some(kept) { kept.end >= min(meeting.end, due) }
  claim if result is some(kept) and @events.are_more_than_looks(meeting, @tuning.min_meeting) {
    @events.are_more_than_looks(kept, @tuning.min_meeting)
  }

  if meeting.end <= due { return meeting }
  end = max(due, @motion_ends(meeting))
  if end == meeting.end { return meeting }
  if end <= meeting.start { return none }
  kept = Span { start: meeting.start, end }
  if kept.length() >= @tuning.min_meeting and @is_sustained(kept) { kept } else { none }
}

// Returns when the use of the span ends, for weighing a changeover at the cut. A laptop that was
// connected before the cut doesn't show that anyone else stayed.
pub fn Activity.used_until(self, span: Span, cut: Minute) -> Minute {
  claim result <= span.end

  after = Span { start: cut, end: span.end }
  has_left_laptop = @sessions_in(after).is_empty() and @signs.within(after) != @motion.within(after)
  if has_left_laptop { @motion_ends(span) } else { span.end }
}

// Returns the end of a meeting's last motion but for stray looks, or its start if there's none.
fn Activity.motion_ends(self, meeting: Span) -> Minute {
  claim result == meeting.start or (result <= meeting.end and @events.has_motion(result - 1))

  stretches = bridged(@motion.within(meeting), @lull - 1)
  if are_stray_looks(@motion, stretches) { return meeting.start }
  without_stray_looks(@motion, stretches)?.end else meeting.start
}

// Says whether the signs in the span are more than a few looks through the door.
fn Activity.is_sustained(self, span: Span) -> Bool {
  claim if result and @tuning.min_meeting >= 5 { @events.has_apart(3, span.start, span.end) }
  claim if result and @events.are_quick() {
    @events.has_three_close(span) or @events.has_apart(5, span.start, span.end)
  }

  runs = @signs.within(span)
  proof looks.runs_show(@events, span, runs)
  if runs.any(run => run.length() > longest_look) {
    return runs.size >= looks_that_add_up or runs.sum(run => run.length()) >= @tuning.min_meeting
  }

  runs.size >= looks_that_always_add_up
    or any at in 2..runs.size { runs[at].start - (runs[at - 2].end - 1) <= @pace }
}

// Someone who looks in a while before or after a meeting doesn't make it longer.
fn without_stray_looks(signs: Timeline, stretches: [Span]) -> Span? {
  claim if result is some(span) { has_edges_from(span, stretches) }

  if stretches.is_empty() { return none }
  first = stretches.find_where(stretch => not are_stray_looks(signs, [stretch])) else 0
  last = stretches.find_last_where(stretch => not are_stray_looks(signs, [stretch]))
    else (stretches.size - 1)
  opening = if are_stray_looks(signs, stretches[..first]) { first } else { 0 }
  closing = if are_stray_looks(signs, stretches[last + 1..]) { last } else { stretches.size - 1 }
  Span { start: stretches[opening].start, end: stretches[closing].end }
}

// Says whether the signs in these stretches come to no more than a look or two.
fn are_stray_looks(signs: Timeline, stretches: [Span]) -> Bool {
  runs = stretches.flat_map(stretch => signs.within(stretch))
  runs.size < looks_that_add_up and runs.all(run => run.length() <= longest_look)
}
