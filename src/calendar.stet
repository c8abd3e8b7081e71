// Replays the calendar's changes, to find how each booking ended up.
import zone
import ./rows { BadRow, Name, Row }
import ./timeline { Minute, Span, minute_from, minute_of }

pub data Slot { room: Name, span: Span }

// A slot that a booking held until it was changed or canceled.
pub data FormerSlot { slot: Slot, until: Minute, was_canceled: Bool = false }

// A single meeting, or one occurrence of a series.
pub data Booking {
  id: Text,
  slot: Slot,
  title: Text,
  organizer: Name? = none,
  series: Text? = none,
  is_canceled: Bool = false,    // A release by the room's panel cancels it too.
  is_released: Bool = false,    // Only the panel canceled it.
  canceled_at: Minute? = none,  // This is none if it stands, or if its cancellation has no time.
  former_slots: List<FormerSlot> = [],
}

pub fn Booking.shares_organizer(self, other: Booking) -> Bool {
  @organizer is some(own) and other.organizer is some(others) and own.key == others.key
}

pub spec fn have_distinct_ids(bookings: [Booking]) -> Bool {
  every i in 0..bookings.size {
    every j in 0..i { bookings[i].id != bookings[j].id }
  }
}

type Status = standing | canceled | released

type Version { booking: Booking, status: Status, changed_at: Moment?, line: Int }

// Returns the latest version of each booking, in order of their starts.
pub fn read(text: Str, local_zone: zone.Zone) -> List<Booking> {
  claim if succeeds { have_distinct_ids(result) }

  var histories = Map<Text, List<Version>>()
  rows.for_each_row(text, ["booking", "room", "start", "end", "status"], local_zone, row => {
    invariant every id, versions in histories {
      every version in versions { version.booking.id == id }
    }

    histories.get_or_insert(row.required("booking"), []).push(read_version(row))
  })

  histories
    .map((_, versions) => replay(versions))
    .sorted_by(booking => (booking.slot.span.start, booking.id[..]))
}

fn read_version(row: Row) -> Version {
  start = row.printable(row.time_or_date("start"))
  end = row.time_or_date("end")  // This may be in 9999, for a booking that never ends.
  if end <= start { fail row.bad("end isn't after start") }

  id = row.required("booking")
  room = Name(row.required("room"))
  status = read_status(row)
  booking = Booking {
    id,
    slot: Slot { room, span: Span { start: minute_of(start), end: minute_from(end) } },
    title: row.optional("title") else id,
    organizer: row.optional("organizer").map(name => Name(name)),
    series: row.optional("series"),
    is_canceled: status is not :standing,
  }

  changed_at = if row.optional("changed_at") is none { none } else { row.time("changed_at") }
  if status is :released and changed_at is none {
    fail row.bad("status is released, but changed_at doesn't say when")
  }

  Version { booking, status, changed_at, line: row.line() }
}

fn read_status(row: Row) -> Status {
  status = row.optional("status") else return :standing
  match status.lower_ascii() {
    "confirmed" | "tentative" => :standing
    "canceled" | "cancelled" => :canceled
    "released" => :released
    else =>
      fail row.bad("status is \"{status}\", and not confirmed, tentative, canceled or released")
  }
}

// Orders a booking's versions. Where the file leaves it open, a cancellation comes last.
fn Version.rank(self) -> (Int, Bool) {
  undated = if @booking.is_canceled { Int.max_value() } else { Int.min_value() }
  (@changed_at.map(moment => moment.micros()) else undated, @booking.is_canceled)
}

// Returns the booking with its names reduced to their keys, so that it can be compared.
fn Version.content(self) -> Booking {
  Booking {
    ..@booking,
    slot: Slot { ..@booking.slot, room: Name(@booking.slot.room.key) },
    organizer: @booking.organizer.map(organizer => Name(organizer.key)),
  }
}

// This orders repeated rows, so that the spelling that's shown doesn't depend on the file's order.
fn Version.spelling(self) -> (Str, Str) {
  (@booking.slot.room.shown, @booking.organizer?.shown else "")
}

// The booking stood again after this version.
spec fn Version.is_undone(self, versions: [Version]) -> Bool {
  any later in versions { not later.booking.is_canceled and later.rank() > @rank() }
}

fn replay(unordered: [Version]) -> Booking {
  claim if succeeds {
    any version in unordered { version.booking.id == result.id }
  }

  // No release, before or after it, hides a cancellation that someone made.
  claim if succeeds {
    every version in unordered {
      if version.booking.is_canceled
          and version.status is not :released
          and not version.is_undone(unordered) {
        result.is_canceled and not result.is_released
      }
    }
  }

  versions = unordered.sorted_by(version => (version.rank(), version.spelling()))
  var former_slots = List<FormerSlot>()
  for at in 1..versions.size {
    earlier = versions[at - 1]
    later = versions[at]
    (was, now) = (earlier.content(), later.content())
    if was == now { continue }
    if earlier.rank() == later.rank() {
      fail BadRow {
        line: max(earlier.line, later.line),
        problem: "booking {later.booking.id} differs from line {min(earlier.line, later.line)}, "
          + "and changed_at doesn't say which is newer",
      }
    }

    gave_up_slot = now.is_canceled or now.slot != was.slot
    if gave_up_slot and not was.is_canceled and later.changed_at is some(changed_at) {
      former_slots.push(FormerSlot {
        slot: earlier.booking.slot,
        until: minute_of(changed_at),
        was_canceled: now.is_canceled,
      })
    }
  }

  // Further rows for a booking that's canceled already don't cancel it again.
  last_standing = versions.find_last_where(version => not version.booking.is_canceled) else -1
  cancellations = versions[last_standing + 1..]
  canceled_at = cancellations.first()?.changed_at.map(moment => minute_of(moment))
  is_released =
    not cancellations.is_empty() and cancellations.all(version => version.status is :released)
  Booking { ..versions[versions.size - 1].booking, is_released, canceled_at, former_slots }
}
