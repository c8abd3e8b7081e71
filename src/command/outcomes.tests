// What becomes of a booking, where its group moves to, and which series are abandoned.
import server/scenarios
import ../main { with_tool }
import ./tool { all_morning, booked, day_of, plugged, run, shown, working_day, write_files }

test "an all-day booking that's used for an hour of the afternoon is unclear" with scenarios {
  bookings = [
    booked("audit", "09:00-17:00", "Cat", "Elm"),
    booked("workshop", "09:00-17:00", "Bob"),
  ]
  hourly = "8:00-18:01/60"
  motion = [day_of("Elm", 4, hourly, "13:05-14:04"), day_of("Oak", 4, hourly, "13:05-14:05")]
  with_tool(() => {
    write_files(bookings, motion)
    expect shown("bookings").rows == [
      "audit,Audit,Elm,2027-01-04 09:00,480,0,no-show",
      "workshop,Workshop,Oak,2027-01-04 09:00,480,0,unclear",
    ]
  })
}

test "three looks through the door don't clear an abandoned series" with scenarios {
  var bookings = List<Text>(), motion = List<Text>()
  for day in 4..=8 {
    moving = if day == 4 { "9:10-9:30" } else if day == 8 { "9:02 9:12 9:22" } else { "" }
    bookings.push(booked("{day}", "09:00-09:30", "", day: day, series: "sync", changes: ""))
    motion.push(day_of("Oak", day, "0:00-24:00/60", moving))
  }

  with_tool(() => {
    write_files(bookings, motion)
    expect run("--zone UTC --show bookings").stdout.ends_with("unclear\n")
    expect shown("abandoned").rows == ["sync,7,,Oak,2027-01-04 09:00,3,1,0,0"]
  })
}

test "a meeting clears its series if it was canceled afterward, but not beforehand" with scenarios {
  var bookings = List<Text>(), motion = List<Text>()
  for (series, room, organizer, canceled_at) in [
    ("early", "Elm", "Bob", "08:00"),
    ("late", "Oak", "Ann", "11:00"),
  ] {
    for day in 4..=7 {
      changes = "confirmed@2027-01-01T12:00" + if day == 7 { " canceled@{canceled_at}" } else { "" }
      bookings.push(booked("{series}{day}", "09:00-09:30", organizer, room, day, series, changes))
      motion.push(day_of(room, day, "8:00 9:00 10:00", if day == 7 { "9:01-9:28" } else { "" }))
    }
  }

  with_tool(() => {
    write_files(bookings, motion)
    expect shown("abandoned").rows == ["early,Early6,Bob,Elm,not in the logs,3,0,0,0"]
  })
}

test "each move is listed with its evidence" with scenarios {
  bookings = [
    booked("plan", "08:00-08:30"),
    booked("retro", "11:00-11:30", "Cat", "Elm"),
    booked("retro", "11:00-11:30", "Cat", changes: "confirmed@07:00"),
    booked("sales", "13:00-13:30", "Dev", "Elm"),
    booked("sales", "13:00-13:30", "Dev", changes: "confirmed@07:00"),
    booked("budget", "15:30-16:00", "Eve"),
    booked("design", "16:00-17:00", "Bob"),
  ]
  motion = [
    day_of("Elm", 4, working_day, "8:02-8:30 11:00-11:25 16:05-17:00"),
    day_of("Oak", 4, working_day, "13:01-13:30 15:30-16:20"),
  ]
  displays = [plugged("Elm", 4, "ann@08:03-08:29")]
  with_tool(() => {
    write_files(bookings, motion, displays)
    expect shown("moves").rows == [
      "2027-01-04 08:02,plan,Plan,Oak,Elm,their laptop",
      "2027-01-04 11:00,retro,Retro,Oak,Elm,booked there before",
      "2027-01-04 13:01,sales,Sales,Elm,Oak,calendar change",
      "2027-01-04 16:05,design,Design,Oak,Elm,timing only",
    ]
  })
}

test "abandoned series are listed with what they would free, the most first" with scenarios {
  syncs =
    [4, 5, 6, 7, 11, 12, 13].map(day => booked("s{day}", "09:00-09:30", day: day, series: "sync"))
  reviews =
    [4, 5, 6, 7, 11].map(day => booked("r{day}", "11:00-12:00", "Bob", day: day, series: "review"))
  canceled = booked("r12", "11:00-12:00", "Bob", day: 12, series: "review", changes: "canceled")
  bookings = syncs + reviews + [canceled]
  motion = [
    day_of("Oak", 4, all_morning, "9:00-9:20"),
    day_of("Oak", 5, all_morning),
    day_of("Oak", 6, all_morning, "9:00 9:12 9:25"),
    day_of("Oak", 7, all_morning),
  ]
  with_tool(() => {
    write_files(bookings, motion)
    expect shown("abandoned", "--abandoned-after 2").rows
      == ["sync,S7,Ann,Oak,2027-01-04 09:00,2,1,3,90", "review,R7,Bob,Oak,not in the logs,4,0,1,60"]
  })
}
