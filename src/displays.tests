import ./helpers { at, clocks }

// An event is written as "9:00 +ann" for a connection, and "9:30 -ann" for a disconnection.
fn sessions_of(events: [Str]) -> Text {
  plugs = events.map(event => {
    (clock, some(change)) = event.cut(' ') else panic("an event has two parts")
    Plug {
      at: Moment.from_seconds(at(clock) * 60),
      is_connect: change[0] == '+',
      laptop: if change.size > 1 { Name(change[1..]) } else { none },
    }
  })

  sessions(plugs)
    .map(session => "{session.laptop?.shown else "?"} {clocks(session.span)}")
    .join(", ")
}

expect sessions_of(["9:30 -ANN", "9:00 +ann"]) == "ann 9:00-9:30"
expect sessions_of(["9:00 +ann", "9:30 -"]) == "ann 9:00-9:30"
expect sessions_of(["9:00 +", "9:30 -"]) == "? 9:00-9:30"
expect sessions_of(["9:00 -ann"]) == ""

test "a connection with no believable end counts for one minute" {
  expect sessions_of(["9:00 +ann", "11:00 +bo", "11:30 -bo"]) == "ann 9:00-9:01, bo 11:00-11:30"
  expect sessions_of(["9:00 +ann", "13:01 -ann"]) == "ann 9:00-9:01"
  expect sessions_of(["9:00 +ann", "13:00 -ann"]) == "ann 9:00-13:00"
}

test "the next laptop takes over" {
  expect sessions_of(["9:00 +ann", "9:30 +bo", "9:40 -ann", "9:50 -bo"])
    == "ann 9:00-9:30, bo 9:30-9:50"
}

test "a loose cable doesn't end a session" {
  expect sessions_of(["9:00 +ann", "9:30 -ann", "9:32 +ann", "9:50 -ann"]) == "ann 9:00-9:50"
  expect sessions_of(["9:00 +ann", "9:30 -ann", "9:33 +ann", "9:50 -ann"])
    == "ann 9:00-9:30, ann 9:33-9:50"
}

test "a session is rounded outward" {
  plugs = [
    Plug { at: Moment.from_seconds(at("9:00") * 60 + 50), is_connect: true, laptop: none },
    Plug { at: Moment.from_seconds(at("9:30") * 60 + 10), is_connect: false, laptop: none },
  ]
  expect sessions(plugs).map(session => clocks(session.span)) == ["9:00-9:31"]
}

test "a disconnection comes before a connection at the same time" {
  expect sessions_of(["9:00 +", "9:30 +", "9:30 -", "9:50 -"]) == "? 9:00-9:30, ? 9:30-9:50"
}
