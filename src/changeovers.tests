import random
import ./helpers { at, back_to_back, clocks }
import ./timeline { Timeline }
import ./tuning { Tuning }

// The motion has to make one period.
fn parts(bookings: Str, motion: Str, sessions: Str = "", offline: Str = "") -> Text {
  unwatched = Timeline.of(offline.words().map(word => helpers.span(word)))
  activity = Activity(helpers.motion(motion), helpers.sessions(sessions), unwatched, Tuning {})
  [period] = activity.periods() else panic("there's one period")
  booked = helpers.bookings(bookings)
  split(period, booked.map(booking => Turn.of(booking)), none, activity)
    .map(part => {
      signs = part.opened_by?.signs else []
      "{signs.map(sign => "{sign.name} ").join("")}{clocks(part.span)}"
    })
    .join(", ")
}

test "a lull, a rush or a new laptop shows a changeover" {
  expect parts(back_to_back, "9:00-10:20 10:24-11:00") == "9:00-10:20, lull 10:20-11:00"
  expect parts(back_to_back, "9:00-11:00 10:12 10:12 10:12") == "9:00-10:12, rush 10:12-11:00"
  expect parts(back_to_back, "9:00-11:00", "ann@9:02-10:14 bo@10:17-10:55")
    == "9:00-10:14, new_laptop 10:14-11:00"
}

test "a slow sensor's usual pause isn't a lull" {
  expect parts(back_to_back, "9:02-11:00/5") == "9:02-10:00, calendar 10:00-10:58"
}

test "signs that agree beat a nearer one" {
  expect parts(back_to_back, "9:00-10:02 10:05-10:15 10:19-11:00 10:19 10:19 10:19")
    == "9:00-10:19, lull rush 10:19-11:00"
}

test "with no sign, the calendar decides, but only if the use goes on" {
  expect parts(back_to_back, "9:00-10:30") == "9:00-10:00, calendar 10:00-10:30"
  expect parts(back_to_back, "9:00-10:29") == "9:00-10:29"
}

test "a group stays while its laptop is connected" {
  expect parts(back_to_back, "9:00-11:00", "ann@9:02-10:58") == "9:00-11:00"
  expect parts(back_to_back, "9:00-11:00", "ann@9:02-10:40") == "9:00-10:40, unplugged 10:40-11:00"
}

test "a change of presenter isn't a changeover" {
  expect parts("a@9:00-10:00", "9:00-10:00", "ann@9:02-9:30 al@9:31-9:58") == "9:00-10:00"
  expect parts(
    back_to_back,
    "9:00-11:00",
    "ann@9:02-9:48 al@9:48-9:59 bo@10:03-10:20 bea@10:21-10:50",
  ) == "9:00-10:00, new_laptop 10:00-11:00"
}

test "a group that comes early isn't split" {
  expect parts(back_to_back, "9:46-9:56 10:00-11:00") == "9:46-11:00"
  expect parts("b@10:00-11:00", "9:30-11:00", "bo@9:32-10:58") == "9:30-11:00"
}

test "an organizer's second booking begins on time" {
  expect parts("a1@9:00-10:00 a2@10:00-11:00", "9:00-10:10", "ann@9:02-10:09")
    == "9:00-10:00, calendar 10:00-10:10"
  expect parts("a1@9:00-10:00 a2@10:00-11:00 b@11:00-12:00", "9:00-12:00", "ann@9:02-11:20")
    == "9:00-10:00, calendar 10:00-11:20, unplugged 11:20-12:00"
}

test "of two bookings that overlap, the first keeps the room to its end" {
  expect parts("a@9:00-10:15 b@10:00-11:00", "9:00-11:00") == "9:00-10:15, calendar 10:15-11:00"
  expect parts("a@9:00-11:00 b@10:00-10:30", "9:00-11:00") == "9:00-11:00"
}

test "a walk-in after a booking is split off only where there's a sign" {
  expect parts("a@9:00-10:00", "9:00-9:58 10:03-10:40") == "9:00-10:00, lull 10:00-10:40"
  expect parts("a@9:00-10:00", "9:00-10:40") == "9:00-10:40"
}

test "a walk-in between two bookings is split from both" {
  expect parts("a@9:00-10:00 b@11:00-12:00", "9:00-9:58 10:03-10:55 11:02-12:00")
    == "9:00-10:00, lull 10:00-11:00, lull 11:00-12:00"
}

test "two walk-ins are split by a lull together with a new laptop" {
  laptops = "ann@9:02-9:28 bo@9:37-9:58"
  expect parts("", "9:00-9:30 9:35-10:00", laptops) == "9:00-9:30, new_laptop lull 9:30-10:00"
  expect parts("", "9:00-10:00", laptops) == "9:00-10:00"
  expect parts("", "9:00-9:30 9:35-10:00") == "9:00-10:00"
}

test "signs count from 15 minutes before the next booking to 30 minutes into it" {
  booked = "a@9:00-10:00 b@10:00-12:00"
  expect parts(booked, "9:00-9:42 9:45-12:00") == "9:00-9:45, lull 9:45-12:00"
  expect parts(booked, "9:00-9:41 9:44-12:00") == "9:00-10:00, calendar 10:00-12:00"
  expect parts(booked, "9:00-10:30 10:33-12:00") == "9:00-10:30, lull 10:30-12:00"
  expect parts(booked, "9:00-10:31 10:34-12:00") == "9:00-10:00, calendar 10:00-12:00"
}

test "a walk-in is split off a booking's end only if the use goes on for over 15 minutes" {
  expect parts("a@9:00-10:00", "9:00-9:58 10:03-10:15") == "9:00-10:15"
  expect parts("a@9:00-10:00", "9:00-9:58 10:03-10:16") == "9:00-10:00, lull 10:00-10:16"
}

test "a laptop that comes back isn't a new one" {
  expect parts("", "9:00-9:30 9:35-10:00", "ann@9:02-9:28 ann@9:37-9:58") == "9:00-10:00"
  expect parts(back_to_back, "9:00-10:20", "ann@9:02-9:58 ann@10:05-10:18") == "9:00-10:20"
}

test "an outage near a changeover leaves it to the laptops and the calendar" {
  moving = "9:00-10:20 10:26-11:00"
  expect parts(back_to_back, moving, offline: "10:19-10:27") == "9:00-10:00, outage 10:00-11:00"
  expect parts(back_to_back, moving, "ann@9:02-10:12", "10:19-10:27")
    == "9:00-10:12, outage 10:12-11:00"
}

test "an outage elsewhere, or one that motion has been seen since, hides no lull" {
  offline = each("9:20-9:22", "10:35-10:37", "2:00-12:00")
  expect parts(back_to_back, "9:00-10:20 10:26-11:00", offline: offline)
    == "9:00-10:20, lull 10:20-11:00"
}

test "the next group's laptop never prevents a split that the calendar would make" (seed: u64) {
  var rng = random.new(seed)
  booked = each("a@9:30-10:00 b@10:00-11:00", "a@9:45-10:00 b@10:00-10:30", "b@10:00-11:00")
  for _ in 0..10 {
    period = Span { start: at("9:30") + rng.below(25), end: at("10:10") + rng.below(60) }
    moving = "{clocks(period)}/{1 + rng.below(5)}"

    // It's connected from 9:45 on, and mostly after 10:00. With seconds in the log, it can share a
    // minute with the earlier group's.
    plugged = max(period.start, at("9:45")) + rng.below(20)
    theirs = Span {
      start: plugged,
      end: max(plugged, 2 * at("10:00") - plugged) + 1 + rng.below(30),
    }

    if theirs.end > period.end { continue }
    has_own = period.start < at("9:45") and rng.below(3) == 0
    own = if has_own {
      "ann@{clocks(Span { start: period.start, end: plugged + rng.below(2) })}"
    } else {
      ""
    }

    without = parts(booked, moving, own)
    if without.contains("calendar") or without.contains("unplugged") {
      expect parts(booked, moving, "{own} pc@{clocks(theirs)}").contains(", ")
    }
  }
}
