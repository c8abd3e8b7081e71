// The options that say when the office is open, and the rates of use.
import server/scenarios
import ../main { with_tool }
import ./example { example_zone, run_example, write_example }
import ./tool { Table, all_day, booked, day_of, run, shown, write_files }

// Oak is double-booked, and Elm's sensor is offline from 10:20 to 11:00.
fn write_busy_morning(other_bookings: [Text]) {
  bookings = [
    booked("a", "09:00-09:30"),
    booked("twice", "09:00-09:15"),
    booked("b", "09:30-10:00", "Bob", "Elm"),
    booked("c", "10:00-11:00", "Cat"),
    booked("d", "10:00-11:00", "Dev", "Elm"),
    booked("off", "09:30-10:00", "Eve", changes: "canceled"),
  ]
  write_files(bookings[..] + other_bookings, [
    day_of("Elm", 4, "8:00 10:00 10:20 12:00", "9:30-9:50"),
    "Elm,2027-01-04 10:20,offline\nElm,2027-01-04 10:59,online\n",
    day_of("Oak", 4, "8:00 10:00 12:00", "9:00-9:15 10:00-10:30"),
  ])
}

test "the summary counts what has a minute in the period" with scenarios {
  bookings = [
    booked("before", "20:00-21:00"),
    booked("late", "23:30 to 2027-01-05 00:00"),
    booked("night", "00:00-01:00", "Bob", day: 5),
    booked("after", "00:00-01:00", "Cat", day: 6),
  ]
  motion = [
    "Oak,1970-01-01 00:00,heartbeat\n",
    day_of("Oak", 4, "18:00-24:00/120", "23:30-24:00"),
    day_of("Oak", 5, "0:00-24:00/120", "0:00-0:12"),
    day_of("Oak", 6, "0:00-4:01/120"),
  ]
  with_tool(() => {
    write_files(bookings, motion)
    expect shown("summary", "--from 2027-01-05 --to 2027-01-05") == Table {
      headings: "2027-01-05 00:00 to 2027-01-06 00:00,Count",
      rows: [
        "Meetings with a booking,1",
        "Walk-ins,0",
        "Bookings: held,0",
        "Bookings: held in another room,0",
        "Bookings: room was taken,1",
        "Bookings: no-show,0",
        "Bookings: unclear,0",
        "Bookings: sensors offline,0",
        "Bookings: outside the logs,0",
        "Bookings: canceled,0",
      ],
    }
  })
}

test "a room's open minutes are counted once, though hours overlap" with scenarios {
  bookings = [
    booked("early", "07:45-08:15"),
    booked("holiday", "09:00-10:00", day: 5),
    booked("empty", "17:30-18:30", day: 6),
  ]
  motion = [
    day_of("Oak", 4, "6:00-24:00/120", "7:45-8:15 20:00-20:08"),
    day_of("Oak", 5, all_day),
    day_of("Oak", 6, all_day, "12:00-12:10"),
  ]
  options = `--hours "Mon-Fri 08:00-13:00" --hours "sun-WED 12:00-18:00" --closed 2027-01-05`
  with_tool(() => {
    write_files(bookings, motion)
    expect shown("rooms", options).rows == ["Oak,15,10,30,0,1145"]
  })
}

test "a meeting with an open minute is listed whole" with scenarios {
  with_tool(() => {
    write_files(
      [booked("early", "07:45-08:15")],
      [day_of("Oak", 4, "6:00-24:00/120", "7:45-8:15 18:00-18:08")],
    )
    expect shown("meetings", `--hours "Mon 08:00-18:00"`).rows
      == ["Oak,2027-01-04 07:45,2027-01-04 08:15,30,early,Early,"]
  })
}

test "a series is judged by all its history, whatever is open" with scenarios {
  var bookings = List<Text>()
  for day in 4..=7 {
    bookings.push(booked("back{day}", "09:00-09:15", day: day, series: "back"))
    bookings.push(booked("gone{day + 1}", "19:00-19:15", "Bob", day: day + 1, series: "gone"))
  }

  motion = [
    day_of("Oak", 4, "8:00-24:00/120"),
    day_of("Oak", 5, all_day),
    day_of("Oak", 6, all_day),
    day_of("Oak", 7, all_day, "9:00-9:15"),
  ]
  with_tool(() => {
    write_files(bookings, motion)
    expect shown("abandoned", `--hours "Mon-Fri 08:00-18:00" --to 2027-01-06`).rows
      == ["gone,Gone7,Bob,Oak,not in the logs,3,0,1,15"]
  })
}

test "a period and closed days choose the rows that are listed" with scenarios {
  with_tool(() => {
    write_example()
    expect shown("bookings", "--from 2027-01-08 --closed 2027-01-11", example_zone).column(0)
      == "sync-8 retro sync-12"
    expect shown("meetings", "--to 2027-01-04", example_zone).column(4) == "sync-4 budget design"
    expect shown("overruns", "--closed 2027-01-04", example_zone).column(3) == "Board prep"
    expect shown("moves", "--closed 2027-01-04 --closed 2027-01-05", example_zone).column(1)
      == "vendor"
    expect shown("outages", "--from 2027-01-08", example_zone).column(3) == "256"
    expect shown("outages", "--to 2027-01-07", example_zone).column(3) == ""
    expect shown("rooms", "--from 2027-01-07 --to 2027-01-07", example_zone).column(5)
      == "1410 1415"
    expect run_example("--show abandoned --to 2027-01-04") == run_example("--show abandoned")
  })
}

test "an overrun or a move is listed by its meeting, and not by the slot" with scenarios {
  with_tool(() => {
    write_example()
    expect shown("overruns", `--hours "Mon 10:10-10:20"`, example_zone).column(3) == "Budget review"
    expect shown("overruns", `--hours "Mon 11:30-12:00"`, example_zone).column(3) == ""
    expect shown("moves", `--hours "Tue 14:00-14:07"`, example_zone).column(1) == "hiring"
    expect shown("moves", `--hours "Tue 14:00-14:06"`, example_zone).column(1) == ""
  })
}

test "rates of use go by the watched minutes" with scenarios {
  with_tool(() => {
    write_busy_morning([booked("e", "09:00-10:00", "Fay", "Yew")])
    expect shown("use", `--hours "Mon-Fri 09:00-11:00"`) == Table {
      headings: "Room,Open,Watched,Booked %,Used %,Wasted %",
      rows: [
        "Elm,120,80,63,25,60",
        "Oak,120,120,75,38,50",
        "Yew,120,0,n/a,n/a,n/a",
        "All rooms,360,200,70,33,54",
      ],
    }
  })
}

test "the week has a row for each open hour, and an offline room may have been in use"
    with scenarios {
  with_tool(() => {
    write_busy_morning([])
    expect shown("week", `--hours "Mon-Fri 09:00-11:30"`) == Table {
      headings: "Day,Hour,Booked %,Used %,Most booked,Most used,Most possible",
      rows: [
        "Mon,09:00,50,29,1,1,1",
        "Mon,10:00,100,38,2,1,2",
        "Mon,11:00,0,0,0,0,0",
      ],
    }

    expect run("--zone UTC --show week").stdout.starts_with("Use through the week\nDay  Hour ")
  })
}

test "the hour that the clocks repeat is in the rates twice" with scenarios {
  with_tool(() => {
    write_files(
      [booked("night", "2026-10-25 01:00 to 2026-10-25 01:30")],
      ["24 20", "24 22", "25 00", "25 02", "25 04", "25 06"].map(
        time => "Oak,2026-10-{time}:00Z,heartbeat\n"
      ),
    )
    expect shown("use", `--hours "Sun 01:00-04:00"`, "Europe/Berlin").rows
      == ["Oak,240,240,13,0,100", "All rooms,240,240,13,0,100"]
  })
}

test "the usual report has the rates after the rooms, but only with --hours" with scenarios {
  with_tool(() => {
    tables = run_example(`--hours "Mon-Fri 08:00-18:00"`).stdout.split_text("\n\n").list()
    expect tables.size == 6 and tables[1].starts_with("Minutes in each room\n")
    expect tables[2].starts_with("Rate of use\n")
    expect not run_example("--from 2027-01-05 --closed 2027-01-06").stdout.contains("Rate of use")
  })
}
