// What becomes of a booking, and of its series.
import server/scenarios
import ../main { with_tool }
import ./tool { booked, day_of, run, shown, write_files }

test "an all-day booking that's used for an hour of the afternoon is unclear" with scenarios {
  bookings = [
    booked("audit", "09:00-17:00", "Cat", "Elm"),
    booked("workshop", "09:00-17:00", "Bob"),
  ]
  hourly = "8:00-18:01/60"
  motion = [day_of("Elm", 4, hourly, "13:05-14:04"), day_of("Oak", 4, hourly, "13:05-14:05")]
  with_tool(() => {
    write_files(bookings, motion)
    expect shown("bookings").rows == [
      "audit,Audit,Elm,2027-01-04 09:00,480,0,no-show",
      "workshop,Workshop,Oak,2027-01-04 09:00,480,0,unclear",
    ]
  })
}

test "three looks through the door don't clear an abandoned series" with scenarios {
  var bookings = List<Text>(), motion = List<Text>()
  for day in 4..=8 {
    moving = if day == 4 { "9:10-9:30" } else if day == 8 { "9:02 9:12 9:22" } else { "" }
    bookings.push(booked("{day}", "09:00-09:30", "", day: day, series: "sync", changes: ""))
    motion.push(day_of("Oak", day, "0:00-24:00/60", moving))
  }

  with_tool(() => {
    write_files(bookings, motion)
    expect run("--zone UTC --show bookings").stdout.ends_with("unclear\n")
    expect shown("abandoned").rows == ["sync,7,,Oak,2027-01-04 09:00,3,1,0,0"]
  })
}

test "a meeting clears its series if it was canceled afterward, but not beforehand" with scenarios {
  var bookings = List<Text>(), motion = List<Text>()
  for (series, room, organizer, canceled_at) in [
    ("early", "Elm", "Bob", "08:00"),
    ("late", "Oak", "Ann", "11:00"),
  ] {
    for day in 4..=7 {
      changes = "confirmed@2027-01-01T12:00" + if day == 7 { " canceled@{canceled_at}" } else { "" }
      bookings.push(booked("{series}{day}", "09:00-09:30", organizer, room, day, series, changes))
      motion.push(day_of(room, day, "8:00 9:00 10:00", if day == 7 { "9:01-9:28" } else { "" }))
    }
  }

  with_tool(() => {
    write_files(bookings, motion)
    expect shown("abandoned").rows == ["early,Early6,Bob,Elm,not in the logs,3,0,0,0"]
  })
}
