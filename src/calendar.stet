// Replays the calendar's changes, to find how each booking ended up.
import zone
import ./rows { BadRow, Name, Row }
import ./timeline { Minute, Span, minute_from, minute_of }

pub data Slot { room: Name, span: Span }

pub type Status =
  | standing
  | canceled(at: Minute?)  // Someone canceled it, whether or not it was released too.
  | released(at: Minute)   // Only the room's panel gave it up.

// Returns none if it stands, or if its cancellation has no time.
pub fn Status.given_up_at(self) -> Minute? {
  match self {
    :standing => none
    :canceled(at) => at
    :released(at) => at
  }
}

// A slot that a booking held until it was moved, or else canceled or released.
pub data FormerSlot { slot: Slot, until: Minute, was_moved: Bool = true }

// A single meeting, or one occurrence of a series.
pub data Booking {
  id: Text,
  slot: Slot,
  title: Text,
  organizer: Name? = none,
  series: Text? = none,
  status: Status = :standing,
  former_slots: List<FormerSlot> = [],
}

pub fn Booking.shares_organizer(self, other: Booking) -> Bool {
  @organizer is some(own) and other.organizer is some(others) and own.key == others.key
}

pub spec fn have_distinct_ids(bookings: [Booking]) -> Bool {
  every i in 0..bookings.size {
    every j in 0..i { bookings[i].id != bookings[j].id }
  }
}

// One row of the calendar. Its booking has just what that row says.
type Version { booking: Booking, changed_at: Moment?, line: Int }

// Returns the latest version of each booking, in order of their starts.
pub fn read(text: Str, local_zone: zone.Zone) -> List<Booking> {
  claim if succeeds { have_distinct_ids(result) }

  var histories = Map<Text, List<Version>>()
  rows.for_each_row(text, ["booking", "room", "start", "end", "status"], local_zone, row => {
    invariant every id, versions in histories {
      every version in versions { version.booking.id == id }
    }

    histories.get_or_insert(row.required("booking"), []).push(read_version(row))
  })

  histories
    .map((_, versions) => replay(versions))
    .sorted_by(booking => (booking.slot.span.start, booking.id[..]))
}

fn read_version(row: Row) -> Version {
  start = row.printable(row.time_or_date("start"))
  end = row.time_or_date("end")  // This may be in 9999, for a booking that never ends.
  if end <= start { fail row.bad("end isn't after start") }

  id = row.required("booking")
  room = Name(row.required("room"))
  (status, changed_at) = read_change(row)
  booking = Booking {
    id,
    slot: Slot { room, span: Span { start: minute_of(start), end: minute_from(end) } },
    title: row.optional("title") else id,
    organizer: row.optional("organizer").map(name => Name(name)),
    series: row.optional("series"),
    status,
  }

  Version { booking, changed_at, line: row.line() }
}

// Returns the row's status, and when it was changed.
fn read_change(row: Row) -> (Status, Moment?) {
  word = row.optional("status") else "confirmed"
  match word.lower_ascii() {
    "confirmed" | "tentative" => (:standing, read_changed_at(row))
    "canceled" | "cancelled" => {
      changed_at = read_changed_at(row)
      (:canceled(changed_at.map(moment => minute_of(moment))), changed_at)
    }
    "released" => {
      changed_at = read_changed_at(row)
        else fail row.bad("status is released, but changed_at doesn't say when")
      (:released(minute_of(changed_at)), changed_at)
    }
    else => fail row.bad("status is \"{word}\", and not confirmed, tentative, canceled or released")
  }
}

fn read_changed_at(row: Row) -> Moment? {
  if row.optional("changed_at") is none { none } else { row.time("changed_at") }
}

fn Version.stands(self) -> Bool { @booking.status is :standing }

// Orders a booking's versions. Where the file leaves it open, a cancellation comes last.
fn Version.rank(self) -> (Int, Bool) {
  undated = if @stands() { Int.min_value() } else { Int.max_value() }
  (@changed_at.map(moment => moment.micros()) else undated, not @stands())
}

// Returns the booking as versions are compared: by its names' keys, and by whether it stands.
fn Version.content(self) -> Booking {
  Booking {
    ..@booking,
    slot: Slot { ..@booking.slot, room: Name(@booking.slot.room.key) },
    organizer: @booking.organizer.map(organizer => Name(organizer.key)),
    status: if @stands() { :standing } else { :canceled(none) },
  }
}

// This orders repeated rows, so that the spelling that's shown doesn't depend on the file's order.
fn Version.spelling(self) -> (Str, Str) {
  (@booking.slot.room.shown, @booking.organizer?.shown else "")
}

// The booking stood again after this version.
spec fn Version.is_undone(self, versions: [Version]) -> Bool {
  any later in versions { later.booking.status is :standing and later.rank() > @rank() }
}

fn replay(unordered: [Version]) -> Booking {
  claim if succeeds {
    any version in unordered { version.booking.id == result.id }
  }

  // No release, before or after it, hides a cancellation that someone made.
  claim if succeeds {
    every version in unordered {
      if version.booking.status is :canceled(_) and not version.is_undone(unordered) {
        result.status is :canceled(_)
      }
    }
  }

  versions = unordered.sorted_by(version => (version.rank(), version.spelling()))
  var former_slots = List<FormerSlot>()
  for at in 1..versions.size {
    earlier = versions[at - 1]
    later = versions[at]
    (was, now) = (earlier.content(), later.content())
    if was == now { continue }
    if earlier.rank() == later.rank() {
      fail BadRow {
        line: max(earlier.line, later.line),
        problem: "booking {later.booking.id} differs from line {min(earlier.line, later.line)}, "
          + "and changed_at doesn't say which is newer",
      }
    }

    gave_up_slot = not later.stands() or now.slot != was.slot
    if gave_up_slot and earlier.stands() and later.changed_at is some(changed_at) {
      former_slots.push(FormerSlot {
        slot: earlier.booking.slot,
        until: minute_of(changed_at),
        was_moved: later.stands(),
      })
    }
  }

  Booking { ..versions[versions.size - 1].booking, status: status_after(versions), former_slots }
}

// The versions are in order. Further rows for a booking that's been given up don't change when.
fn status_after(versions: [Version]) -> Status {
  last_standing = versions.find_last_where(version => version.stands()) else -1
  since = versions[last_standing + 1..]
  first = since.first()?.booking.status else return :standing
  is_canceled = since.any(version => version.booking.status is :canceled(_))
  if is_canceled { :canceled(first.given_up_at()) } else { first }
}
