// What the report makes of a sensor that was offline.
import server/scenarios { write_file }
import ../main { with_tool }
import ./tool { booked, day_of, run, shown, write_files }

test "a log with no heartbeats gets a note, and no no-shows unless it's trusted" with scenarios {
  with_tool(() => {
    write_file(
      "m.csv",
      "room,time,event\nOak,2027-01-04 06:00,motion\nOak,2027-01-04 18:00,motion\n",
    )
    wary = run("--show bookings --zone UTC")
    expect wary.stdout.contains("sensors offline") and wary.stderr.contains("no heartbeats")
    trusting = run("--show bookings --zone UTC --max-silence 96h")
    expect trusting.stdout.contains("no-show") and trusting.stderr == ""
  })
}

test "a booking during a power cut isn't a no-show, and the outage is listed" with scenarios {
  with_tool(() => {
    bookings = [booked("b1", "09:10-09:40", changes: "")]
    heartbeats = day_of("Oak", 4, "8:00-12:00/60")
    write_files(bookings, [heartbeats])
    expect run("--zone UTC --show bookings").stdout.ends_with("no-show\n")

    write_files(bookings, [heartbeats, "Oak,2027-01-04 09:55,online\n"])
    expect run("--zone UTC --show bookings").stdout.ends_with("sensors offline\n")
    expect run("--zone UTC --show outages").stdout == """
        Sensor outages
        Room  Start             End               Minutes  Booked
        Oak   2027-01-04 09:00  2027-01-04 09:56       56      30

        """
  })
}

test "a display's restart doesn't hide the no-shows before it" with scenarios {
  bookings = [4, 5, 6].map(day => booked("sync{day}", "09:00-09:30", day: day, series: "sync"))
  motion = [4, 5, 6, 7].map(day => day_of("Oak", day, "8:00 9:00 10:00"))
  with_tool(() => {
    write_files(bookings, motion, ["Oak,2027-01-07 08:30,online,\n"])
    expect shown("abandoned").rows == ["sync,Sync6,Ann,Oak,not in the logs,3,0,0,0"]
  })
}

test "a quick restart's outage ends, but any other lasts until an online" with scenarios {
  heartbeats = [day_of("Elm", 4, "8:00-15:01/60"), day_of("Oak", 4, "8:00-15:01/60")]
  oak_down = heartbeats[..] + ["Oak,2027-01-04 09:10,offline\n"]
  with_tool(() => {
    write_files(
      [
        booked("first", "09:30-10:00"),
        booked("second", "11:00-12:00", "Bob"),
        booked("third", "13:00-14:00", "Cat", "Elm"),
      ],
      oak_down + ["Oak,2027-01-04 09:10,online\n"],
      ["Elm,2027-01-04 09:10,offline,\n", "Elm,2027-01-04 09:10,online,\n"],
    )
    expect shown("bookings").rows == [
      "first,First,Oak,2027-01-04 09:30,30,0,sensors offline",
      "second,Second,Oak,2027-01-04 11:00,60,0,no-show",
      "third,Third,Elm,2027-01-04 13:00,60,0,no-show",
    ]

    write_files(
      [booked("first", "11:00-12:00"), booked("second", "13:00-14:00", "Bob", "Elm")],
      oak_down,
      ["Elm,2027-01-04 09:10,offline,\n", "Elm,2027-01-04 13:30,online,\n"],
    )
    expect shown("bookings").rows == [
      "first,First,Oak,2027-01-04 11:00,60,0,sensors offline",
      "second,Second,Elm,2027-01-04 13:00,60,0,sensors offline",
    ]
  })
}

test "each outage is listed with its booked minutes, counted once" with scenarios {
  bookings = [
    booked("budget", "09:00-10:00"),
    booked("design", "09:15-09:45", "Bob"),
    booked("sales", "10:30-11:30", "Cat", "Elm"),
    booked("plan", "13:00-14:00", "Dev", changes: "canceled"),
  ]
  motion = [
    day_of("Elm", 4, "8:00 11:00 12:00 14:00"),
    day_of("Oak", 4, "8:00 9:00 10:00 12:00 13:00 14:00"),
    "Oak,2027-01-04 09:20,offline\nOak,2027-01-04 09:49,online\nOak,2027-01-04 13:29,online\n",
  ]
  displays: List<Text> = ["Elm,2027-01-04 12:10,offline,\n", "Elm,2027-01-04 12:19,online,\n"]
  with_tool(() => {
    write_files(bookings, motion, displays)
    expect shown("outages").rows == [
      "Elm,2027-01-04 08:01,2027-01-04 11:00,179,30",
      "Elm,2027-01-04 12:10,2027-01-04 12:20,10,0",
      "Oak,2027-01-04 09:00,2027-01-04 09:50,50,50",
      "Oak,2027-01-04 13:00,2027-01-04 13:30,30,0",
    ]
  })
}
