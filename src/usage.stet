// Gathers the minutes in which each room had a meeting.
import ./calendar { Slot }
import ./meetings { Meeting }
import ./rows { Name }
import ./timeline { Span, Timeline, any_has }

const never_used = Timeline.of([])

// A room is found by its name's key.
pub type Usage { by_room: Map<Text, Timeline> }

pub spec fn is_used(key: Str, minute: Int, meetings: [Meeting]) -> Bool {
  any meeting in meetings { meeting.room.key == key and meeting.span.has(minute) }
}

pub spec fn Usage.has(self, key: Str, minute: Int) -> Bool {
  @by_room.get(key) is some(used) and used.has(minute)
}

// It has the minutes of these meetings, and no others.
pub spec fn Usage.is_of(self, meetings: [Meeting]) -> Bool {
  every key: Text {
    every minute: Int { @has(key, minute) == is_used(key, minute, meetings) }
  }
}

pub fn Usage.new(listed: [Meeting]) -> Usage {
  claim result.is_of(listed)

  var by_room = Map<Text, Timeline>()
  for key, spans in spans_by_room(listed) { by_room[key] = Timeline.of(spans) }
  Usage { by_room }
}

fn spans_by_room(listed: [Meeting]) -> Map<Text, List<Span>> {
  claim every key: Text {
    every minute: Int {
      (result.get(key) is some(spans) and any_has(spans, minute)) == is_used(key, minute, listed)
    }
  }

  var by_room = Map<Text, List<Span>>()
  for at, meeting in listed {
    invariant every key: Text {
      every minute: Int {
        (by_room.get(key) is some(spans) and any_has(spans, minute))
          == is_used(key, minute, listed[..at])
      }
    }

    by_room.get_or_insert(meeting.room.key, []).push(meeting.span)
  }

  by_room
}

pub fn Usage.in_room(self, room: Name) -> read Timeline {
  from self
  claim every minute: Int { result.has(minute) == @has(room.key, minute) }

  @by_room.get(room.key) else never_used
}

// Other people were in the room when the slot's group would have come, so it may have turned back.
pub fn Usage.was_taken(self, slot: Slot, grace: Size) -> Bool {
  start = min(slot.span.start + grace, slot.span.end - 1)
  @in_room(slot.room).touches(Span { start, end: max(slot.span.middle(), start + 1) })
}
