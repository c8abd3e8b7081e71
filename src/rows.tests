import tzdata

fn times_in_berlin(text: Str) -> List<Text> {
  berlin = tzdata.load("Europe/Berlin") else panic("Berlin has a time zone")
  var times = List<Text>()
  for_each_row(text, ["time"], berlin, row => times.push(zone.format("%F %R", row.time("time"))))
  times
}

test "a time is local unless it has an offset" {
  expect times_in_berlin("time\n2027-01-04 09:30\n2027-07-04T09:30:59\n2027-01-04T09:30-05:00\n")
    == ["2027-01-04 08:30", "2027-07-04 07:30", "2027-01-04 14:30"]
}

test "a time that the clocks repeat or skip is still read" {
  expect times_in_berlin("time\n2027-10-31 02:30\n2027-03-28 02:30\n")
    == ["2027-10-31 00:30", "2027-03-28 01:30"]
}

test "a spreadsheet's header, spaces and empty rows are accepted" {
  expect times_in_berlin("\u{feff}Note, Time\r\nhi, 2027-01-04 09:30 \r\n,\r\n")
    == ["2027-01-04 08:30"]
}

test "a bad row is refused with its line" {
  expect times_in_berlin("") fails BadRow { line: 1, .. }
  expect times_in_berlin("when\n") fails BadRow {
    line: 1,
    problem: "the header has no column called time",
  }

  expect times_in_berlin("time,note\n,hi\n") fails BadRow { line: 2, problem: "time is empty" }
  expect times_in_berlin("time\n2027-01-04 09:00\n2027-02-30 09:00\n") fails BadRow { line: 3, .. }
  expect times_in_berlin("time\n2027-01-04 09:00,extra\n") fails BadRow { line: 2, .. }
}
