import ./helpers { at, bookings, moment, rebuilt, room }
import ./history
import ./outages { Health }
import ./sensors { RoomLog }
import ./tuning { Tuning }

fn outcomes_of(booked: [Booking], log: RoomLog) -> List<Outcome> {
  rebuilt(booked, [log]).verdicts.map(verdict => verdict.outcome)
}

fn outcome_of(log: RoomLog) -> Outcome { outcomes_of(bookings("a@9:00-10:00"), log)[0] }

test "an empty room is a no-show, even after a look or two" {
  expect outcome_of(room("Oak", each("", "9:02", "9:02 9:09-9:11", "9:00-9:04"))) == :no_show
  expect outcome_of(room("Oak", "9:00-9:05")) == :held
}

test "the meetings on either side don't hide a no-show" {
  expect outcome_of(room("Oak", "8:00-9:05 9:50-11:00")) == :no_show
}

test "a group that found its room in use isn't a no-show" {
  expect outcome_of(room("Oak", "8:00-9:06")) == :room_taken
  expect outcomes_of(bookings("a@9:00-10:00 b@9:00-10:00"), room("Oak", "9:00-10:00"))
    == [:held, :room_taken]
}

test "scattered motion, or a laptop with no motion, is unclear" {
  expect outcome_of(room("Oak", "9:00-10:00/15")) == :unclear
  expect outcome_of(room("Oak", "", "ann@8:58-9:55")) == :unclear
}

test "one minute offline keeps a booking from being a no-show" {
  var log = room("Oak", "")
  down = moment(at(each("9:00", "9:59")))
  log.display = Health { went_offline: [down], came_online: [down + 1s] }
  expect outcome_of(log) == :unwatched

  log.motion = helpers.motion("9:00-9:30")
  expect outcome_of(log) == :held
}

test "a room with no sensors, and a time with no logs, have no no-shows" {
  expect outcome_of(room("Elm", "")) == :unwatched
  expect outcomes_of(bookings("a@23:30-24:30 b@30:00-31:00"), room("Oak", ""))
    == [:outside_logs, :outside_logs]
}

test "people in a canceled slot are a walk-in" {
  canceled = Booking { ..bookings("a@9:00-10:00")[0], status: :canceled(none) }
  day = rebuilt([canceled], [room("Oak", "9:00-10:00")])
  expect day.verdicts[0].outcome == :canceled
  expect day.meetings[0].booking is none
}

fn released(words: Str, clock: Str) -> List<Booking> {
  bookings(words).map(booking => Booking { ..booking, status: :released(at(clock)) })
}

test "what leaves another booking unclear, or its room taken, leaves a released one a no-show" {
  (moving, connected) = each(("9:00-10:00/15", ""), ("", "ann@8:58-9:55"), ("9:10-11:00", ""))
  expect outcomes_of(released("a@9:00-11:00", "9:10"), room("Oak", moving, connected)) == [:no_show]
}

test "one minute offline, even after the release, keeps a released booking from being a no-show" {
  var log = room("Oak", "")
  down = moment(at(each("9:00", "9:59")))
  log.display = Health { went_offline: [down], came_online: [down + 1s] }
  expect outcomes_of(released("a@9:00-10:00", "9:10"), log) == [:unwatched]
  expect outcomes_of(released("a@9:00-10:00", "9:00"), log) == [:canceled]

  log.motion = helpers.motion("9:09-9:30")
  expect outcomes_of(released("a@9:00-10:00", "9:10"), log) == [:canceled]
}

test "a release is no no-show in a room with no sensors, or at a time with no logs" {
  expect outcomes_of(released("a@9:00-10:00", "9:10"), room("Elm", "")) == [:unwatched]
  expect outcomes_of(released("a@23:30-24:30", "23:40"), room("Oak", "")) == [:outside_logs]
}

test "a released booking's group isn't traced to another room" {
  rooms = [room("Oak", ""), room("Elm", "9:00-10:00", "a@9:00-10:00")]
  expect rebuilt(bookings("a@9:00-10:00"), rooms).verdicts[0].outcome == :moved

  day = rebuilt(released("a@9:00-10:00", "9:10"), rooms)
  expect day.verdicts[0].outcome == :no_show
  expect day.meetings[0].booking is none
}

test "a slot that begins before the logs do is outside them" {
  var logs = helpers.logs([room("Oak", "")])
  logs.span = helpers.span("9:01-24:00")
  expect history.rebuild(bookings("a@9:00-10:00"), logs, Tuning {}).verdicts[0].outcome
    == :outside_logs
}

test "a later walk-in's motion and laptop don't make a no-show unclear" {
  expect outcome_of(room("Oak", "9:40-10:30/2")) == :no_show
  expect outcome_of(room("Oak", "9:40-10:30", "zed@9:42-10:28")) == :no_show
}

test "the laptop that the last group left is no look, and hides none" {
  booked = bookings("a@9:00-10:00 b@10:00-11:00")
  (looks, outcome) = each(("10:35 10:50", Outcome.no_show), ("10:05 10:15 10:50", Outcome.unclear))
  expect outcomes_of(booked, room("Oak", "9:00-9:55 {looks}", "ann@9:02-10:20")) == [:held, outcome]
}

type Pause = Int where 11 <= it <= 60
type Length = Int where 5 <= it <= 70
data Visit { pause: Pause, length: Length, is_traced: Bool }
type Visits = List<Visit> where it.size <= 4

test "a booking whose group wasn't seen is unclear just if walk-ins take an hour of its slot" (
  visits: Visits,
) {
  slot = helpers.span("9:00-{each("14:30", "17:00")}")
  var booked = bookings("a@{helpers.clocks(slot)}"), moving = "8:30-9:04", connected = ""
  var now = at("13:00"), taken = 4
  for index, visit in visits {
    stay = Span { start: now + visit.pause, end: now + visit.pause + visit.length }
    now = stay.end
    moving.add(" {helpers.clocks(stay)}")

    // A group that moved here from another room is no walk-in.
    if visit.is_traced {
      booked += bookings("{index}@{helpers.clocks(stay)}", "Elm")
      connected.add(" {index}@{helpers.clocks(stay)}")
    } else {
      taken += stay.overlap(slot)
    }
  }

  expect outcomes_of(booked, room("Oak", moving, connected))[0]
    == if taken >= 60 { :unclear } else { :no_show }
}
