import ./helpers { at, span }

fn moment(clock: Str) -> Moment { helpers.moment(at(clock)) }

test "a logged outage runs from the last sign of life until the sensor is online" {
  health = Health {
    heard: [at("9:30"), at("8:40"), at("8:00")],
    went_offline: [moment("9:00")],
    came_online: [moment("12:00"), moment("7:00"), moment("10:00")],
  }

  expect health.logged_outages() == [span("8:40-10:01")]
}

test "an outage with no later return never ends" {
  health = Health { went_offline: [moment("9:00")], came_online: [moment("9:00")] }
  expect health.logged_outages() == [Span { start: at("9:00"), end: forever }]
}

test "only a silence beyond the limit counts" {
  health = Health { heard: [at("11:01"), at("8:00"), at("9:00"), at("9:00")] }
  expect health.silences(60) == [
    Span { start: -forever, end: at("8:00") },
    span("9:01-11:01"),
    Span { start: at("11:02"), end: forever },
  ]
  expect health.silences(121).size == 2
  expect health.silences(120).size == 3
}

test "a sensor that was never heard from is always silent" {
  expect Health {}.silences(60) == [Span { start: -forever, end: forever }]
}
