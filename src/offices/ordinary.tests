// Compares the findings with an orderly office whose truth is known.
import random
import ../overruns
import ../timeline { Span }
import ../tuning { Tuning }
import ./files { Files, Row, lasting, stamp }

// An ordinary office, with what really happened to its bookings, by their ids.
type Office { files: Files = Files {}, no_shows: Set<Text> = Set(), displaced: Set<Text> = Set() }

// People trip the sensor in three minutes out of four, and most plug a laptop in.
fn Office.meet(edit self, edit rng: random.Rng, room: Int, span: Span, organizer: Int) {
  for minute in span.start..span.end {
    is_edge = minute == span.start or minute == span.end - 1

    // In half of the rooms, the sensor reports at most once a minute.
    events = if is_edge { 1 + 4 * (room % 2) } else if rng.below(4) > 0 { 1 } else { 0 }
    for _ in 0..events {
      @files.motion.push("{room},{stamp(minute, rng.below(60))},motion,")
    }
  }

  if rng.below(10) < 7 {
    @files.displays.push("{room},{stamp(span.start + 1 + rng.below(4))},connect,pc{organizer}")
    @files.displays.push("{room},{stamp(span.end - 1 - rng.below(2))},disconnect,pc{organizer}")
  }
}

// Four rooms are booked every hour from 9:00 to 17:00, for 20 days.
fn ordinary_office(seed: u64) -> Office {
  var rng = random.new(seed), office = Office {}
  for room in 0..4 {
    var free_at = 0
    for hour in 0..20 * 24 {
      start = hour * 60
      office.files.motion.push("{room},{stamp(start)},heartbeat,")
      if not (9 <= hour % 24 < 17) { continue }

      id = "{room}-{hour}"
      organizer = room * 24 + hour % 24
      office.files.bookings.push(Row {
        id,
        slot: lasting(start, 60),
        room: "{room}",
        organizer: "{organizer}",
      })

      if free_at > start + 5 { office.displaced.add(id) }
      if free_at <= start and rng.below(5) == 0 {
        office.no_shows.add(id)
        for _ in 0..rng.below(3) {
          office.files.motion.push("{room},{stamp(start + rng.below(60))},motion,")
        }

        continue
      }

      arrival = max(free_at, start) + rng.below(4)
      free_at = start + 60 + if rng.below(6) == 0 { 8 + rng.below(15) } else { -rng.below(8) }
      office.meet(edit rng, room, Span { start: arrival, end: free_at }, organizer)
    }
  }

  office
}

// Returns the percentage of the first set that's in the second.
fn share_in(part: Set<Text>, whole: Set<Text>) -> Int {
  100 * part.count(id => whole.has(id)) / part.size
}

test "an ordinary office is rebuilt nearly as it happened" {
  set_time_limit(120s)
  office = ordinary_office(each(1, 2, 3))
  history = office.files.rebuild(Tuning {})
  no_shows = Set.of(
    history.verdicts
      .filter(verdict => verdict.outcome is :no_show)
      .map(verdict => verdict.booking.id)
  )
  displaced = Set.of(overruns.displacements(history).map(found => found.displaced.id))
  expect no_shows == office.no_shows

  // Some changeovers leave no sign. The calendar then decides, so that overrun goes unreported.
  // So does one whose last minutes have too little motion.
  expect share_in(displaced, office.displaced) >= 95
  expect share_in(office.displaced, displaced) >= 69
}
