import sim
import ./helpers { clocks, span }

fn meetings(motion: Str, sessions: Str = "", unwatched: [Span] = []) -> Text {
  activity =
    Activity(helpers.motion(motion), helpers.sessions(sessions), Timeline.of(unwatched), Tuning {})
  activity.periods()
    .filter_map(period => activity.meeting_in(period))
    .map(found => clocks(found))
    .join(" ")
}

test "a pause of over ten minutes ends a meeting" {
  expect meetings("9:00-9:20 9:30-9:50") == "9:00-9:50"
  expect meetings("9:00-9:20 9:31-9:50") == "9:00-9:20 9:31-9:50"
  expect meetings("") == ""
}

test "a meeting takes five minutes" {
  expect meetings("9:00-9:04") == ""
  expect meetings("9:00-9:05") == "9:00-9:05"
  expect meetings("", "ann@9:00-9:04") == ""
}

test "one or two looks are never a meeting, however far apart" {
  first = each("9:00", "9:00-9:02")
  start = 9 * 60 + each(0..15)
  second = clocks(Span { start, end: start + each(1, 2) })
  expect meetings("{first} {second}") == ""
}

test "three or four scattered looks aren't a meeting where the sensor is quicker" {
  // The last of these is so short that the looks make up most of the room's waits.
  (earlier, its_meeting) =
    each(("1:00-8:00", "1:00-8:00"), ("1:00-8:00/2", "1:00-7:59"), ("7:00-7:05", "7:00-7:05"))
  looks = each("9:02 9:12 9:22", "9:02-9:04 9:12-9:14 9:22-9:24", "9:02 9:08 9:14 9:20")
  expect meetings("{earlier} {looks}") == its_meeting
}

test "looks add up if three keep the sensor's pace, or there are five" {
  expect meetings("7:00-8:00 9:00 9:03 9:06") == "7:00-8:00 9:00-9:07"
  expect meetings("7:00-8:00 9:00 9:03 9:07") == "7:00-8:00"
  expect meetings("7:00-8:01/5 9:00 9:10 9:20") == "7:00-8:01 9:00-9:21"
  expect meetings("7:00-8:01/5 9:00 9:10 9:21") == "7:00-8:01"
  expect meetings("7:00-8:00 9:00-9:41/10") == "7:00-8:00 9:00-9:41"
  expect meetings("7:00-8:00 9:00-9:31/10") == "7:00-8:00"
}

test "someone who stays for over two minutes needs five minutes of signs, or three bursts" {
  expect meetings("9:00-9:03 9:04-9:06") == "9:00-9:06"
  expect meetings("9:00-9:03 9:04") == ""
}

test "a look before or after a meeting doesn't lengthen it" {
  expect meetings("8:52 9:00-9:58 10:03 10:09-10:11") == "9:00-9:58"
}

test "nor do two looks that come close together" {
  expect meetings("9:00-9:58 10:07 10:09") == "9:00-9:58"
  expect meetings("8:50 8:52-8:54 9:00-9:58") == "9:00-9:58"
}

// Returns a look, and perhaps a second one, which begin this many minutes from an edge. They're
// before the edge if the direction is -1.
fn looks_from(edge: Str, direction: Int, wait: Int) -> Text {
  var looks = "", distance = wait
  for _ in 0..1 + Sim.below(2) {
    near = helpers.at(edge) + direction * distance
    far = near + direction * (1 + Sim.below(2))
    looks.add(" {clocks(Span { start: min(near, far), end: max(near, far) })}")
    distance += (far - near).abs() + 1 + Sim.below(12)
  }

  looks
}

type Lull = Int where 3 <= it <= 12

test "one or two looks beyond a lull at each end never change a meeting" (
  before: Lull,
  after: Lull,
) {
  looks = looks_from("9:00", -1, before) + looks_from("10:00", 1, after)
  expect meetings("9:00-10:00{looks}") == "9:00-10:00"
}

test "a slow sensor or a quiet person still makes a meeting" {
  expect meetings("9:00-9:11/5") == "9:00-9:11"
  expect meetings("1:00-8:00 9:00-9:31/6") == "1:00-8:00 9:00-9:31"
}

test "a laptop carries a meeting through a still stretch" {
  expect meetings("9:00-9:10 9:40-9:50", "ann@9:02-9:48") == "9:00-9:50"
}

test "a laptop that's left behind doesn't" {
  expect meetings("9:00-9:30 11:00", "ann@9:02-11:01") == "9:00-9:30"
}

test "a look or two at a laptop that was left behind aren't a meeting" {
  expect meetings("9:00-9:55 11:02 11:20", "ann@9:02-12:30") == "9:00-9:55"
  expect meetings("9:00-9:55 11:02", "ann@9:02-11:25") == "9:00-9:55"
}

test "a laptop stands for its owner again once the group is back" {
  expect meetings("9:00-9:55 11:00-11:05 11:30", "ann@9:02-11:31") == "9:00-9:55 11:00-11:31"
  expect meetings("9:00-9:55 11:00-11:04 11:30", "ann@9:02-11:31") == "9:00-9:55"
}

type Wait = Int where 0 <= it <= 35
data Visit { wait: Wait, is_long: Bool }
type Visits = List<Visit> where it.size <= 5

test "a laptop that was left behind makes no meeting out of visits that aren't one" (
  visits: Visits,
  last_wait: Wait,
) {
  var moving = "9:00-9:55", now = helpers.at("10:26")
  for visit in visits {
    start = now + visit.wait
    now = start + if visit.is_long { 2 } else { 1 }
    moving.add(" {clocks(Span { start, end: now })}")
  }

  if meetings(moving) != "9:00-9:55" { return }
  unplugged = min(now + last_wait + 1, helpers.at("13:00"))
  expect meetings(moving, "ann@9:02-{helpers.clock(unplugged)}") == "9:00-9:55"
}

test "a laptop is believed while the motion sensor is offline" {
  expect meetings("", "ann@9:00-10:00") == ""
  expect meetings("", "ann@9:00-10:00", [span("8:00-12:00")]) == "9:00-10:00"
}

test "a short outage doesn't make a meeting of the hours that a laptop was left behind" {
  expect meetings("9:00-9:55 12:30", "ann@9:02-12:31", [span("11:00-11:02")]) == "9:00-9:55"
}

type Stretch = Int where 1 <= it <= 40
data Spell { length: Stretch, is_offline: Bool }
type Spells = List<Spell> where it.size <= 5

test "a laptop bridges a stillness just if the sensors watched at most 30 minutes of it" (
  spells: Spells,
) {
  var outages = List<Span>(), now = helpers.at("9:10")
  for spell in spells {
    if spell.is_offline { outages.push(Span { start: now, end: now + spell.length }) }
    now += spell.length
  }

  back = Span { start: now, end: now + 10 }
  whole = clocks(Span { start: helpers.at("9:00"), end: back.end })
  watched = spells.filter(spell => not spell.is_offline).sum(spell => spell.length)
  expect meetings("9:00-9:10 {clocks(back)}", "ann@{whole}", outages)
    == if watched <= 30 { whole } else { "9:00-9:10 {clocks(back)}" }
}

test "two looks before a meeting aren't part of it, but three are" {
  expect meetings("8:44 8:52 9:00-9:58") == "9:00-9:58"
  expect meetings("8:36 8:44 8:52 9:00-9:58") == "8:36-9:58"
}

test "three bursts make a meeting that has too few minutes of signs" {
  activity = Activity(helpers.motion("9:00-9:04 9:06-9:10 9:12"), [], Timeline.of([]), Tuning {
    min_meeting: 12,
  })

  expect activity.meeting_in(span("9:00-10:00")) == span("9:00-9:13")
}

fn activity_of(motion: Str) -> Activity {
  Activity(helpers.motion(motion), [], Timeline.of([]), Tuning {})
}

test "a rush is four events in a minute, and over twice the usual number" {
  expect activity_of("9:00-10:00 9:10 9:10 9:20 9:20 9:20").rushes.spans == [span("9:20-9:21")]
  busy = "9:00-10:00 9:00-10:00"
  expect activity_of("{busy} 9:10 9:10 9:20 9:20 9:20").rushes.spans == [span("9:20-9:21")]
}

test "the pauses between meetings aren't part of the usual wait" {
  expect activity_of("6:00-9:00/15 9:00-9:20 9:23-9:40").lulls_in(span("9:00-9:40"))
    == [span("9:20-9:23")]
}

test "a handover ends a period, and only the latest laptop goes on to the next" {
  laptops = helpers.sessions("ann@9:00-10:01 bo@10:00-11:00")
  activity = Activity(helpers.motion("9:00-11:00"), laptops, Timeline.of([]), Tuning {})
    .with_handovers([helpers.at("10:30"), helpers.at("10:00")])
  expect activity.periods() == [span("9:00-10:00"), span("10:00-10:30"), span("10:30-11:00")]
  expect activity.sessions == helpers.sessions("ann@9:00-10:01 bo@10:00-10:30 bo@10:30-11:00")
  expect activity.periods().map(period => activity.is_handover(period.start)) == [false, true, true]
}
