// Compares released bookings with a slow model, and with canceled ones.
import random
import zone
import ../history { History }
import ../report { Section }
import ../timeline { Span }
import ../tuning { Tuning }
import ./files { Files, Row, chaos, each_of, either_room, lasting, stamp }
import ./tables { minutes_listed, printed }

data Change { status: Text, second: Int }

// A booking whose status keeps changing. Its changes are in no order, and often tie.
data Fickle { id: Text, room: Text, slot: Span, changes: List<Change> }

fn Files.add_fickle_bookings(edit self, seed: u64) -> List<Fickle> {
  var rng = random.new(seed), added = List<Fickle>()
  for id in 100..110 {
    room = either_room(edit rng)
    start = 15 * rng.below(17)
    slot = lasting(start, each_of(edit rng, [1, 15, 30, 60]))
    row = Row { id: "{id}", slot, room, organizer: "{id % 3}", series: "s{id % 2}" }
    @bookings.push(Row { ..row, status: "confirmed" })
    var changes = List<Change>()
    for _ in 0..1 + rng.below(3) {
      status = ["released", "released", "released", "canceled", "tentative"][rng.below(5)]
      second = 60 * (start + each_of(edit rng, [-5, 0, 1, 10, 10, 70])) + 59 * rng.below(2)
      @bookings.push(row.changed(status, stamp(0, second)))
      changes.push(Change { status, second })
    }

    added.push(Fickle { id: "{id}", room, slot, changes })
  }

  added
}

// Goes by the booking's rows and the printed meetings and outages. Returns none if it stands.
fn Fickle.outcome(self, history: History) -> Str? {
  stood = @changes.filter(change => change.status == "tentative").map(change => change.second).max()
  since = @changes.filter(
    change => change.status != "tentative"
      and (stood is not some(second) or change.second >= second)
  )
  release = (try since.map(change => change.second).min()).floor_div(60)
  if since.any(change => change.status == "canceled") or release <= @slot.start {
    return "canceled"
  }

  used = minutes_listed(printed(history, :meetings), @room)
  offline = minutes_listed(printed(history, :outages), @room)
  minutes = List.filled_by(@slot.length(), at => @slot.start + at)
  if minutes.any(minute => minute < release and used.has(minute)) { return "canceled" }
  if @slot.end > history.span.end { return "outside the logs" }
  if minutes.any(minute => offline.has(minute)) { "sensors offline" } else { "no-show" }
}

test "a released booking's outcome follows from its rows, the meetings and the outages" (
  seed: u64,
) {
  var made = chaos(seed)
  added = made.files.add_fickle_bookings(seed)
  history = made.files.rebuild(Tuning {})
  shown = Map.of(printed(history, :bookings), row => (row[0], row[6]))
  for booking in added {
    if booking.outcome(history) is some(expected) { expect shown[booking.id] == expected }
    for minute in booking.slot.start..booking.slot.end {
      expect shown[booking.id] != "no-show" or not made.offline.has((booking.room, minute))
    }
  }

  for verdict in history.verdicts {
    expect not verdict.met_before_canceling or verdict.outcome is :canceled
  }
}

test "a release gives the same meetings, overruns and minutes as a cancellation" (seed: u64) {
  var files = chaos(seed).files, rng = random.new(seed)
  utc = zone.Zone.new_utc()
  files.replace_status("canceled", "released")
  _ = files.add_fickle_bookings(seed)
  released = files.rebuild(Tuning {})
  rng.shuffle(edit files.bookings)
  expect printed(files.rebuild(Tuning {}), :bookings) == printed(released, :bookings)

  files.replace_status("released", "canceled")
  sections = Section.all.filter(section => section is not :summary | :bookings | :abandoned)
  expect report.as_text(released, sections, utc)
    == report.as_text(files.rebuild(Tuning {}), sections, utc)
}
