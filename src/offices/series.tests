// What counts for and against a series.
import random
import zone
import ../history { History }
import ../report { Section }
import ../series
import ../tuning { Tuning }
import ./files { Files, Row, chaos, each_of, either_room, lasting, stamp }
import ./tables { minute_in, number, printed }

// Says whether a printed booking was canceled after a printed walk-in began that fits its slot.
fn was_canceled_afterward(booking: [Text], history: History) -> Bool {
  verdict = history.verdicts.first_where(verdict => verdict.booking.id == booking[0])
  canceled_at = verdict?.booking.status.given_up_at() else return false
  due = minute_in(booking[3])
  end = due + number(booking[4])
  var start = due
  for row in printed(history, :meetings).filter(row => row[0] == booking[2]) {
    (came, left) = (minute_in(row[1]), minute_in(row[2]))
    fits = 2 * came < start + end
      and 2 * (min(left, end) - max(came, start)) >= min(left - came, end - start)
    if row[5] == "(walk-in)" and fits and came < canceled_at { return true }
    start = if came < due < left < end { left } else { due }  // The next people had to wait.
  }

  false
}

// What really became of one day's occurrence. On the last four, other people use a room.
type Day =
  | missed
  | met
  | met_then_canceled
  | waited_then_canceled
  | canceled_before_walk_in
  | canceled_at_no_time
  | canceled_after_late_walk_in
  | canceled_after_walk_in_elsewhere

type Days = List<Day> where it.size <= 6

// Adds a day of a series that's booked in Oak for an hour from `due`.
fn Files.add_occurrence(edit self, edit rng: random.Rng, day: Day, due: Int) {
  for hour in -2..=2 { @motion.push("oak,{stamp(due + 60 * hour)},heartbeat,") }
  came = due + match day {
    :waited_then_canceled => 31 + rng.below(9)
    :canceled_after_late_walk_in => 30 + rng.below(10)
    else => rng.below(40) - 10
  }

  if day is not :missed {
    room = if day is :canceled_after_walk_in_elsewhere { "elm" } else { "oak" }
    @add_motion(room, came, due + 50 + rng.below(15))
  }

  if day is :waited_then_canceled {
    @bookings.push(Row { id: "before{due}", slot: lasting(due - 60, 60), organizer: "bo" })
    @add_motion("oak", due - 60, due + 20)
  }

  row = Row { id: "{due}", slot: lasting(due, 60), organizer: "ann", series: "sync" }
  if day is :missed | :met or rng.below(2) == 0 {
    @bookings.push(Row { ..row, changed_at: stamp(0) })
  }

  margin = each_of(edit rng, [0, 1, 20, 2000])
  match day {
    :missed | :met => {}
    :canceled_at_no_time => @bookings.push(Row { ..row, status: "canceled" })
    else => {
      canceled = if day is :canceled_before_walk_in { came - margin } else { came + 1 + margin }
      @bookings.push(row.changed("canceled", stamp(canceled, rng.below(60))))

      // Some calendars list a canceled booking again whenever it's touched.
      if rng.below(2) == 0 {
        @bookings.push(row.changed("canceled", stamp(canceled + 3000)))
      }
    }
  }
}

// Another group that's booked in Elm at the same time, and isn't seen there.
data Stranger { is_shut_out: Bool, had_booked_oak: Bool, laptop: Owner? }
type Owner = ann | zed | guest

test "the printed series are those with enough printed no-shows since they last met" (seed: u64) {
  abandoned_after = each(1, 2)
  history = chaos(seed).files.rebuild(Tuning { abandoned_after })
  var expected = List<(Text, Int)>()
  for parity in 0..2 {
    own = printed(history, :bookings).filter(row => number(row[0]) % 2 == parity)
    met = own
      .filter(row => row[6].starts_with("held") or was_canceled_afterward(row, history))
      .map(row => minute_in(row[3]))
      .max()
    missed = own.count(row => row[6] == "no-show" and minute_in(row[3]) > (met else -1))
    if missed >= abandoned_after { expected.push(("s{parity}", missed)) }
  }

  expect printed(history, :abandoned).map(row => (row[0], number(row[5]))).sorted() == expected
}

test "occurrences canceled at no time change nothing but the list of bookings" (seed: u64) {
  var files = chaos(seed).files, rng = random.new(seed)
  utc = zone.Zone.new_utc()
  tuning = Tuning { abandoned_after: 1 }
  sections = Section.all.filter(section => section is not :summary | :bookings)
  without = report.as_text(files.rebuild(tuning), sections, utc)
  for id in 100..110 {
    start = 15 * rng.below(40)
    files.bookings.push(Row {
      id: "{id}",
      room: either_room(edit rng),
      slot: lasting(start, 30),
      organizer: "{id % 3}",
      series: "s{id % 2}",
      status: "canceled",
    })
  }

  expect report.as_text(files.rebuild(tuning), sections, utc) == without
}

test "a series is charged with just the no-shows since its group really last met" (
  days: Days,
  seed: u64,
) {
  var files = Files {}, rng = random.new(seed), missed = 0, last_met: Int? = none
  all_days = days + [:missed]
  for at, day in all_days {
    due = (at + 2) * 24 * 60
    files.add_occurrence(edit rng, day, due)
    if day is :missed { missed += 1 }
    if day is :met | :met_then_canceled | :waited_then_canceled {
      missed = 0
      last_met = due
    }
  }

  history = files.rebuild(Tuning { abandoned_after: 1 })
  expect series.abandoned(history).map(found => (found.missed, found.last_met))
    == [(missed, last_met)]

  // A canceled occurrence is still listed as that, and whoever came as a walk-in.
  canceled = days.count(day => day is not :missed | :met)
  expect history.verdicts.count(verdict => verdict.outcome is :canceled) == canceled
  expect history.meetings.count(meeting => meeting.booking is none) == canceled
}

test "only another group's laptop takes a meeting from a series that was canceled after it" (
  stranger: Stranger,
  seed: u64,
) {
  var files = Files {}, rng = random.new(seed)
  (first, due) = (2 * 24 * 60, 3 * 24 * 60)
  files.add_occurrence(edit rng, :missed, first)
  files.add_occurrence(edit rng, each(Day.met_then_canceled, Day.waited_then_canceled), due)
  if rng.below(2) == 0 { files.replace_status("canceled", "released") }

  other = Row { id: "other", slot: lasting(due, 60), organizer: "zed", changed_at: stamp(0) }
  files.bookings.push(Row { ..other, room: "elm", changed_at: stamp(1) })
  if stranger.had_booked_oak { files.bookings.push(other) }
  for hour in -2..=2 { files.motion.push("elm,{stamp(due + 60 * hour)},heartbeat,") }
  if stranger.is_shut_out { files.add_motion("elm", due - 60, due + 8) }
  if stranger.laptop is some(owner) { files.add_laptop("oak", owner.name, due + 42, due + 48) }

  history = files.rebuild(Tuning { abandoned_after: 1 })
  is_theirs = stranger.laptop == :zed
  expect history.verdicts.any(verdict => verdict.outcome is :moved) == is_theirs
  expect series.abandoned(history).is_empty() == not is_theirs
}
