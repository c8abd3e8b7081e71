// Traces the groups that didn't meet in their booked room to meetings elsewhere, and says which
// bookings moved.
import ./calendar { Booking }
import ./fit { closeness, fits, max_early, shares_half }
import ./laptops { Sightings }
import ./meetings { Clue, Meeting }
import ./rows { Name }
import ./timeline { Minute }
import ./verdicts { Verdict }

// Timing alone traces a group only to a meeting whose ends are this near to its slot's.
const timing_tolerance = 15

// A booking whose first meeting was in another room than one that it had booked.
pub data Move {
  booking: read Booking,
  meeting: read Meeting,
  from: read Name,
  traced_by: Clue?,  // This is none if its room was changed in the calendar.
}

pub fn among(verdicts: [Verdict]) -> List<Move> { verdicts.filter_map(verdict => move_of(verdict)) }

fn move_of(verdict: Verdict) -> Move? {
  booking = verdict.booking
  meeting = try verdict.meetings.first()
  if verdict.outcome is :moved {
    clue = meeting.traced_by else panic("only tracing moves a booking")
    return Move { booking, meeting, from: booking.slot.room, traced_by: clue }
  }

  former = try booking.former_slots.last_where(former => former.slot.room.key != meeting.room.key)
  Move { booking, meeting, from: former.slot.room, traced_by: none }
}

// A booking that has no meeting in its own room.
pub data Missing { booking: Booking, was_room_taken: Bool }

// This holds positions in the lists that `traced` is given.
type Lead { missing: Int, meeting: Int, clue: Clue }

// Returns the meetings, which are in order of their starts, with at most one given to each missing
// group. `spoken_for` has the rooms' keys and the starts of the walk-ins that count as a canceled
// booking's meeting.
pub fn traced(
  found: [Meeting],
  missing: [Missing],
  spoken_for: Set<(Text, Minute)>,
) -> List<Meeting> {
  // Tracing changes whose a meeting is, and never when or where it was.
  claim result.size == found.size
  claim every at, meeting in result {
    meeting.span == found[at].span and meeting.room == found[at].room
  }

  var meetings = copy found
  var leads = find_leads(meetings, missing)
  leads.sort_by(
    lead => (
      Int(lead.clue),
      closeness(meetings[lead.meeting].span, missing[lead.missing].booking.slot.span),
    )
  )

  by_booking = leads.group_by(lead => lead.missing)
  by_meeting = leads.group_by(lead => lead.meeting)
  var placed = Set<Int>()
  for lead in leads {
    if placed.has(lead.missing) or meetings[lead.meeting].traced_by is not none { continue }

    // In a busy office some walk-in often begins at the right time, so a rival rules timing out.
    has_rival = by_booking.get(lead.missing)?.size != 1 or by_meeting.get(lead.meeting)?.size != 1
    if lead.clue is :timing and has_rival { continue }

    meeting = meetings[lead.meeting]
    if lead.clue is not :laptop and spoken_for.has((meeting.room.key, meeting.span.start)) {
      continue
    }

    placed.add(lead.missing)
    meetings[lead.meeting].booking = missing[lead.missing].booking
    meetings[lead.meeting].traced_by = lead.clue
  }

  meetings
}

fn find_leads(meetings: [Meeting], missing: [Missing]) -> List<Lead> {
  sightings = Sightings(meetings)
  var leads = List<Lead>()
  for missing_at, group in missing {
    slot = group.booking.slot.span
    first = meetings.partition_point(meeting => meeting.span.start < slot.start - max_early)
    last = meetings.partition_point(meeting => meeting.span.start < slot.end)
    for at in first..last {
      clue = clue_for(group, meetings[at], sightings) else continue
      leads.push(Lead { missing: missing_at, meeting: at, clue })
    }
  }

  leads
}

fn clue_for(group: Missing, meeting: Meeting, sightings: Sightings) -> Clue? {
  slot = group.booking.slot.span
  if not shares_half(meeting.span, slot) { return none }
  has_their_laptop = sightings.point_to(meeting, group.booking)

  // A group that's shut out often finds a room that's booked but empty.
  if meeting.booking is some(supposed) {
    is_theirs =
      group.was_room_taken and has_their_laptop and not sightings.point_to(meeting, supposed)
    return if is_theirs { :laptop } else { none }
  }

  if has_their_laptop { return :laptop }
  if not fits(meeting.span, slot) or meeting.room.key == group.booking.slot.room.key { return none }
  if group.booking.former_slots.any(former => former.slot.room.key == meeting.room.key) {
    return :former_room
  }

  (start_offset, end_offset) = closeness(meeting.span, slot)
  if group.was_room_taken and max(start_offset, end_offset) <= timing_tolerance {
    :timing
  } else {
    none
  }
}
