import random
import ./helpers { at, clocks, moment }

// An event is written as "9:00 +ann" for a connection, and "9:30 -ann" for a disconnection.
fn sessions_of(events: [Str]) -> Text {
  plugs = events.map(event => {
    (clock, some(change)) = event.cut(' ') else panic("an event has two parts")
    Plug {
      at: Moment.from_seconds(at(clock) * 60),
      is_connect: change[0] == '+',
      laptop: if change.size > 1 { Name(change[1..]) } else { none },
    }
  })

  sessions(plugs)
    .map(session => "{session.laptop?.shown else "?"} {clocks(session.span)}")
    .join(", ")
}

expect sessions_of(["9:30 -ANN", "9:00 +ann"]) == "ann 9:00-9:30"
expect sessions_of(["9:00 +ann", "9:30 -"]) == "ann 9:00-9:30"
expect sessions_of(["9:00 +", "9:30 -"]) == "? 9:00-9:30"
expect sessions_of(["9:00 -ann"]) == ""

test "a connection with no believable end counts for one minute" {
  expect sessions_of(["9:00 +ann", "11:00 +bo", "11:30 -bo"]) == "ann 9:00-9:01, bo 11:00-11:30"
  expect sessions_of(["9:00 +ann", "13:01 -ann"]) == "ann 9:00-9:01"
  expect sessions_of(["9:00 +ann", "13:00 -ann"]) == "ann 9:00-13:00"
}

test "the next laptop takes over" {
  expect sessions_of(["9:00 +ann", "9:30 +bo", "9:40 -ann", "9:50 -bo"])
    == "ann 9:00-9:30, bo 9:30-9:50"
}

test "a loose cable doesn't end a session" {
  expect sessions_of(["9:00 +ann", "9:30 -ann", "9:32 +ann", "9:50 -ann"]) == "ann 9:00-9:50"
  expect sessions_of(["9:00 +ann", "9:30 -ann", "9:33 +ann", "9:50 -ann"])
    == "ann 9:00-9:30, ann 9:33-9:50"
}

test "a session is rounded outward" {
  plugs = [
    Plug { at: Moment.from_seconds(at("9:00") * 60 + 50), is_connect: true, laptop: none },
    Plug { at: Moment.from_seconds(at("9:30") * 60 + 10), is_connect: false, laptop: none },
  ]
  expect sessions(plugs).map(session => clocks(session.span)) == ["9:00-9:31"]
}

test "while a laptop is connected, a tie is a disconnection and then a connection" {
  expect sessions_of(["9:00 +", "9:30 +", "9:30 -", "9:50 -"]) == "? 9:00-9:30, ? 9:30-9:50"
}

test "with no name, a tie is a quick plug-in only if nothing was connected" {
  expect sessions_of(["9:00 +ann", "9:30 +", "9:30 -", "9:50 -"]) == "ann 9:00-9:30, ? 9:30-9:50"
  expect sessions_of(["9:00 +ann", "9:10 +bo", "9:20 -bo", "9:30 +", "9:30 -", "9:50 -"])
    == "ann 9:00-9:01, bo 9:10-9:20, ? 9:30-9:50"
  expect sessions_of(["1:00 +ann", "9:10 +bo", "9:20 -bo", "9:30 +", "9:30 -", "9:50 -"])
    == "ann 1:00-1:01, bo 9:10-9:20, ? 9:30-9:31"
}

test "a quick plug-in is one whatever other laptops do" {
  expect sessions_of(["9:00 +ann", "9:30 +bo", "9:30 -bo", "9:40 -ann", "9:50 -bo"])
    == "ann 9:00-9:30, bo 9:30-9:31"
  expect sessions_of(["9:00 +ann", "9:00 +bo", "9:00 -bo", "9:40 -ann"])
    == "bo 9:00-9:01, ann 9:00-9:40"
}

// Which of a log's rows name the laptop.
type Named = every_row | connects | no_row

// The truth here is when a cable was in, and not what the rules make of its log.
test "a log without seconds shows a laptop when one was connected, and at no other time" (
  seed: u64,
  named: Named,
  is_doubled: Bool,
) {
  var rng = random.new(seed), plugs = List<Plug>(), now = 0
  var connected = Set<Int>()
  for _ in 0..1 + rng.below(6) {
    laptop = Name("pc{rng.below(2)}")
    now += 4 + rng.below(60)

    // It may be unplugged in the same minute, and may be put straight back a few times.
    for _ in 0..1 + rng.below(3) {
      end = now + rng.below(2) * (1 + rng.below(30))
      for (minute, is_connect) in [(now, true), (end, false)] {
        has_name = named is :every_row or (named is :connects and is_connect)
        plugs.push(Plug {
          at: moment(minute),
          is_connect,
          laptop: if has_name { laptop } else { none },
        })
      }

      for minute in now..max(end, now + 1) { connected.add(minute) }
      now = end
    }
  }

  if is_doubled { plugs = plugs + plugs }
  rng.shuffle(edit plugs)
  var found = Set<Int>()
  for session in sessions(plugs) {
    for minute in session.span.start..session.span.end { found.add(minute) }
  }

  expect found == connected
}
