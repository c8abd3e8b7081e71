// Judges by their times alone whether a meeting could be a booking's.
import ./timeline { Span }

// A group may come this many minutes before its slot.
pub const max_early = 15

pub fn shares_half(meeting: Span, slot: Span) -> Bool {
  2 * meeting.overlap(slot) >= min(meeting.length(), slot.length())
}

// The meeting began before half of the slot had gone, and they share half of the shorter one.
pub fn fits(meeting: Span, slot: Span) -> Bool {
  meeting.start < slot.middle() and shares_half(meeting, slot)
}

// Of several slots that fit, the one with the lowest of these is the best. The start comes first,
// so that a long overrun isn't handed to the booking that it ran over.
pub fn closeness(meeting: Span, slot: Span) -> (Int, Int) {
  ((meeting.start - slot.start).abs(), (meeting.end - slot.end).abs())
}
