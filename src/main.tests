// These tests run the real main on a simulated machine.
import server/scenarios { CommandResult, run_command, write_file }
import ./helpers

const bookings_file = """
    booking,room,start,end,title,status
    b1,Oak,2027-01-04 09:00,2027-01-04 10:00,=Budget,confirmed
    """

const motion_file = """
    room,time,event
    Oak,2027-01-04T08:02Z,motion
    Oak,2027-01-04T08:07Z,motion
    Oak,2027-01-04T08:12Z,motion
    """

fn with_tool(scene: fn()) {
  scenarios.run(
    main,
    autostart: false,
    files: [("b.csv", bookings_file), ("m.csv", motion_file)],
    scene,
  )
}

fn run(options: Str) -> CommandResult { run_command("--bookings b.csv --motion m.csv {options}") }

fn refused(message: Str) -> CommandResult {
  CommandResult { exit_code: 2, stderr: "meetings: {message}\n" }
}

test "meetings are listed in the office's time" with scenarios {
  with_tool(() => {
    expect run("--zone Europe/Berlin --show meetings") == CommandResult {
      stdout: """
          Meetings
          Room  Start             End               Minutes  Booking  Title    Changeover
          Oak   2027-01-04 09:02  2027-01-04 09:13       11  b1       =Budget

          """,
    }

    expect run("--zone UTC --show meetings").stdout.contains("(walk-in)")
    expect run("--zone UTC --show meetings --min-meeting 12m").stdout == "Meetings: none\n"
  })
}

test "a title can't run as a formula in a spreadsheet" with scenarios {
  with_tool(() => {
    expect run("--zone Europe/Berlin --show meetings --csv").stdout.contains(`"11","b1","'=Budget"`)
  })
}

test "bad options are refused" with scenarios {
  with_tool(() => {
    expect run("--zone Mars") == refused("there's no time zone called Mars")
    expect run("--csv").stderr.contains("--csv needs exactly one --show")
    expect run("--max-pause 90s").stderr.contains("must be whole minutes")
  })
}

test "bad files are refused" with scenarios {
  with_tool(() => {
    expect run("--displays d.csv") == refused("d.csv: no such file or folder")
    write_file("m.csv", "room,time,event\n")
    expect run("") == refused("the sensor logs have no events")
    write_file("m.csv", "room,time,event\nOak,noon,motion\n")
    expect run("")
      == refused("m.csv, line 2: time is \"noon\", which isn't a time like 2027-01-04 09:30")
  })
}

const example_bookings: [u8] = embed "../example/bookings.csv"
const example_motion: [u8] = embed "../example/motion.csv"
const example_displays: [u8] = embed "../example/displays.csv"
const example_report: [u8] = embed "../example/report.txt"
const example_january: [u8] = embed "../example/january.txt"

const example_zone = "America/New_York"

fn write_example() {
  write_file("b.csv", example_bookings)
  write_file("m.csv", example_motion)
  write_file("d.csv", example_displays)
}

fn run_example(options: Str) -> CommandResult {
  write_example()
  run("--displays d.csv --zone {example_zone} {options}")
}

test "the example's report" with scenarios {
  with_tool(() => {
    expect run_example("") == CommandResult { stdout: example_report.utf8_lossy() }
    expect run_example("--show outages").stdout
      .ends_with("Oak   2027-01-08 08:00  2027-01-08 12:16      256      60\n")
    expect run_example("--show bookings").stdout.contains("10:00      60     0  sensors offline\n")
  })
}

test "the example's report for a month" with scenarios {
  options = `--from 2027-01-01 --to 2027-01-31 --closed 2027-01-01 --hours "Mon-Fri 08:00-18:00"`
  with_tool(() => {
    expect run_example(options) == CommandResult { stdout: example_january.utf8_lossy() }
  })
}

test "the thresholds can be changed" with scenarios {
  with_tool(() => {
    expect run_example("--show overruns --grace 20m").stdout.ends_with(": none\n")
    expect run_example("--show abandoned --abandoned-after 4").stdout.ends_with(": none\n")
    expect run_example("--show abandoned --max-silence 30m").stdout.ends_with(": none\n")
  })
}

// Counts the meetings in a room that's still for some minutes after 9:10.
fn meetings_around_pause(pause: Int, has_laptop: Bool, options: Str) -> Int {
  var motion = "room,time,event\n", displays = "room,time,event\n"
  for minute in 0..10 {
    motion.add("Oak,2027-01-04 09:0{minute},motion\n")
    motion.add("Oak,2027-01-04 09:{10 + pause + minute},motion\n")
  }

  if has_laptop {
    displays.add("Oak,2027-01-04 09:00,connect\nOak,2027-01-04 10:00,disconnect\n")
  }

  write_file("m.csv", motion)
  write_file("d.csv", displays)
  run("--displays d.csv --zone UTC --show meetings {options}").stdout.count("\nOak")
}

test "a pause has one limit without a laptop, and another with one" with scenarios {
  (options, has_laptop, limit) = each(
    ("", false, 10),
    ("", true, 30),
    ("--max-pause 15m", false, 15),
    ("--max-pause 15m", true, 30),
    ("--max-still 20m", false, 10),
    ("--max-still 20m", true, 20),
  )
  with_tool(() => {
    expect meetings_around_pause(limit, has_laptop, options) == 1
    expect meetings_around_pause(limit + 1, has_laptop, options) == 2
  })
}

// The other modules' tests use `Tuning {}`, and so only stand for the command if this holds.
test "the options' defaults are the thresholds' defaults" with scenarios {
  with_tool(() => {
    help = run_command("--help").stdout.lines()
    tuning = Tuning {}
    (option, usual) = each(
      ("--min-meeting", "{tuning.min_meeting * 60}s"),
      ("--max-pause", "{tuning.max_pause * 60}s"),
      ("--max-still", "{tuning.max_still * 60}s"),
      ("--max-silence", "{tuning.max_silence * 60}s"),
      ("--grace", "{tuning.grace * 60}s"),
      ("--abandoned-after", "{tuning.abandoned_after}"),
    )
    expect help.any(line => line.contains(option) and line.ends_with("({usual} by default)"))
  })
}

test "a log with no heartbeats gets a note, and no no-shows unless it's trusted" with scenarios {
  with_tool(() => {
    write_file(
      "m.csv",
      "room,time,event\nOak,2027-01-04 06:00,motion\nOak,2027-01-04 18:00,motion\n",
    )
    wary = run("--show bookings --zone UTC")
    expect wary.stdout.contains("sensors offline") and wary.stderr.contains("no heartbeats")
    trusting = run("--show bookings --zone UTC --max-silence 96h")
    expect trusting.stdout.contains("no-show") and trusting.stderr == ""
  })
}

test "a booking during a power cut isn't a no-show, and the outage is listed" with scenarios {
  with_tool(() => {
    bookings = [booked("b1", "09:10-09:40", changes: "")]
    heartbeats = day_of("Oak", 4, "8:00-12:00/60")
    write_files(bookings, [heartbeats])
    expect run("--zone UTC --show bookings").stdout.ends_with("no-show\n")

    write_files(bookings, [heartbeats, "Oak,2027-01-04 09:55,online\n"])
    expect run("--zone UTC --show bookings").stdout.ends_with("sensors offline\n")
    expect run("--zone UTC --show outages").stdout == """
        Sensor outages
        Room  Start             End               Minutes  Booked
        Oak   2027-01-04 09:00  2027-01-04 09:56       56      30

        """
  })
}

test "three looks through the door don't clear an abandoned series" with scenarios {
  var bookings = List<Text>(), motion = List<Text>()
  for day in 4..=8 {
    moving = if day == 4 { "9:10-9:30" } else if day == 8 { "9:02 9:12 9:22" } else { "" }
    bookings.push(booked("{day}", "09:00-09:30", "", day: day, series: "sync", changes: ""))
    motion.push(day_of("Oak", day, "0:00-24:00/60", moving))
  }

  with_tool(() => {
    write_files(bookings, motion)
    expect run("--zone UTC --show bookings").stdout.ends_with("unclear\n")
    expect shown("abandoned").rows == ["sync,7,,Oak,2027-01-04 09:00,3,1,0,0"]
  })
}

// Returns a motion log's rows for a day in January 2027. `helpers.motion` reads the times.
fn day_of(room: Str, day: Int, heartbeats: Str, moving: Str = "") -> Text {
  var lines = ""
  for (event, times) in [("heartbeat", heartbeats), ("motion", moving)] {
    for minute in helpers.motion(times) {
      lines.add("{room},2027-01-0{day} {helpers.clock(minute).pad_start(5, '0')},{event}\n")
    }
  }

  lines
}

// Returns a display log's rows for a day in January 2027, from words such as "ann@09:00-09:30".
fn plugged(room: Str, day: Int, words: Str) -> Text {
  var lines = ""
  for word in words.words() {
    (laptop, some(times)) = word.cut('@') else panic("a connection has an @")
    for at, time in times.split('-').list() {
      lines.add("{room},2027-01-0{day} {time},{["connect", "disconnect"][at]},{laptop}\n")
    }
  }

  lines
}

// Returns a booking's rows in the calendar. The id is also the title, with a capital. Each change
// is a status and perhaps a time, as in "confirmed released@09:10". A time of day is on that day of
// January 2027, and any other is left as it's written, as in the slot "23:30 to 2027-01-05 00:00".
fn booked(
  id: Str,
  slot: Str,
  organizer: Str = "Ann",
  room: Str = "Oak",
  day: Int = 4,
  series: Str = "",
  changes: Str = "confirmed",
) -> Text {
  ends = slot.split_text(if slot.contains(" to ") { " to " } else { "-" })
  times = ends.map(time => dated(time, day)).join(",")
  booking = "{id},{room},{times},{id[..1].upper_ascii()}{id[1..]},{organizer},{series}"
  var lines = ""
  for change in changes.split(' ') {
    (status, changed_at) = change.cut('@')
    lines.add("{booking},{status},{dated(changed_at else "", day)}\n")
  }

  lines
}

fn dated(time: Str, day: Int) -> Text {
  if time.find(':') == 2 { "2027-01-{day.zero_pad(2)} {time}" } else { time }
}

fn write_files(bookings: [Text], motion: [Text], displays: [Text] = []) {
  header = "booking,room,start,end,title,organizer,series,status,changed_at"
  write_file("b.csv", "{header}\n{bookings.join("")}")
  write_file("m.csv", "room,time,event\n{motion.join("")}")
  write_file("d.csv", "room,time,event,device\n{displays.join("")}")
}

// The lines of one table, as CSV.
data Table { headings: Text, rows: List<Text> }

// Runs the command on the files that were last written.
fn shown(name: Str, options: Str = "", office_zone: Str = "UTC") -> Table {
  result = run("--displays d.csv --zone {office_zone} --show {name} --csv {options}")
  expect result.exit_code == 0 and result.stdout.ends_with("\n")
  lines = result.stdout.split('\n').map(line => "{line}")
  Table { headings: lines[0], rows: lines[1..lines.size - 1] }
}

fn Table.column(self, at: Int) -> Text { @rows.map(row => row.split(',').list()[at]).join(" ") }

test "a meeting clears its series if it was canceled afterward, but not beforehand" with scenarios {
  var bookings = List<Text>(), motion = List<Text>()
  for (series, room, organizer, canceled_at) in [
    ("early", "Elm", "Bob", "08:00"),
    ("late", "Oak", "Ann", "11:00"),
  ] {
    for day in 4..=7 {
      changes = "confirmed@2027-01-01T12:00" + if day == 7 { " canceled@{canceled_at}" } else { "" }
      bookings.push(booked("{series}{day}", "09:00-09:30", organizer, room, day, series, changes))
      motion.push(day_of(room, day, "8:00 9:00 10:00", if day == 7 { "9:01-9:28" } else { "" }))
    }
  }

  with_tool(() => {
    write_files(bookings, motion)
    expect shown("abandoned").rows == ["early,Early6,Bob,Elm,not in the logs,3,0,0,0"]
  })
}

test "a forgotten laptop neither gets its group blamed nor hides a no-show" with scenarios {
  oak = [booked("budget", "09:00-10:00"), booked("design", "10:00-11:00", "Bob")]
  elm = [
    booked("sales", "09:00-10:00", "Cat", "Elm"),
    booked("hiring", "10:00-11:00", "Dev", "Elm"),
  ]
  laptops = [("Oak", "ann-pc"), ("Elm", "cat-pc")].map(
    ((room, laptop)) => "{room},2027-01-04 09:02,connect,{laptop}\n"
      + "{room},2027-01-04 10:20,disconnect,{laptop}\n"
  )
  hourly = "8:00-12:01/60"

  with_tool(() => {
    left = [day_of("Oak", 4, hourly, "9:00-9:55")]
    write_files(oak, left, laptops[..1])
    expect shown("meetings").rows == ["Oak,2027-01-04 09:00,2027-01-04 10:00,60,budget,Budget,"]
    expect shown("bookings").rows[1].ends_with(",no-show")

    motion = [day_of("Oak", 4, hourly, "9:00-9:55 10:15"), day_of("Elm", 4, hourly, "9:00-10:12")]
    write_files(oak[..] + elm, motion, laptops)
    expect shown("overruns").rows == ["Elm,2027-01-04 10:00,12,Sales,Cat,Hiring,12,weren't seen"]
  })
}

test "a group isn't blamed for the workshop that follows it" with scenarios {
  bookings = [
    booked("budget", "09:00-10:00"),
    booked("workshop", "10:00-17:00", "Bob"),
    booked("sales", "09:00-10:00", "Cat", "Elm"),
    booked("training", "10:00-17:00", "Dev", "Elm"),
  ]
  hourly = "8:00-18:01/60"
  motion = [day_of("Elm", 4, hourly, "9:00-10:29"), day_of("Oak", 4, hourly, "9:00-13:00")]
  with_tool(() => {
    write_files(bookings, motion)
    expect shown("meetings").rows == [
      "Elm,2027-01-04 09:00,2027-01-04 10:29,89,sales,Sales,",
      "Oak,2027-01-04 09:00,2027-01-04 10:00,60,budget,Budget,",
      "Oak,2027-01-04 10:00,2027-01-04 13:00,180,workshop,Workshop,calendar only",
    ]
  })
}

test "an all-day booking that's used for an hour of the afternoon is unclear" with scenarios {
  bookings = [
    booked("audit", "09:00-17:00", "Cat", "Elm"),
    booked("workshop", "09:00-17:00", "Bob"),
  ]
  hourly = "8:00-18:01/60"
  motion = [day_of("Elm", 4, hourly, "13:05-14:04"), day_of("Oak", 4, hourly, "13:05-14:05")]
  with_tool(() => {
    write_files(bookings, motion)
    expect shown("bookings").rows == [
      "audit,Audit,Elm,2027-01-04 09:00,480,0,no-show",
      "workshop,Workshop,Oak,2027-01-04 09:00,480,0,unclear",
    ]
  })
}

test "a display's restart doesn't hide the no-shows before it" with scenarios {
  bookings = [4, 5, 6].map(day => booked("sync{day}", "09:00-09:30", day: day, series: "sync"))
  motion = [4, 5, 6, 7].map(day => day_of("Oak", day, "8:00 9:00 10:00"))
  with_tool(() => {
    write_files(bookings, motion, ["Oak,2027-01-07 08:30,online,\n"])
    expect shown("abandoned").rows == ["sync,Sync6,Ann,Oak,not in the logs,3,0,0,0"]
  })
}

test "a quick restart's outage ends, but any other lasts until an online" with scenarios {
  heartbeats = [day_of("Elm", 4, "8:00-15:01/60"), day_of("Oak", 4, "8:00-15:01/60")]
  oak_down = heartbeats[..] + ["Oak,2027-01-04 09:10,offline\n"]
  with_tool(() => {
    write_files(
      [
        booked("first", "09:30-10:00"),
        booked("second", "11:00-12:00", "Bob"),
        booked("third", "13:00-14:00", "Cat", "Elm"),
      ],
      oak_down + ["Oak,2027-01-04 09:10,online\n"],
      ["Elm,2027-01-04 09:10,offline,\n", "Elm,2027-01-04 09:10,online,\n"],
    )
    expect shown("bookings").rows == [
      "first,First,Oak,2027-01-04 09:30,30,0,sensors offline",
      "second,Second,Oak,2027-01-04 11:00,60,0,no-show",
      "third,Third,Elm,2027-01-04 13:00,60,0,no-show",
    ]

    write_files(
      [booked("first", "11:00-12:00"), booked("second", "13:00-14:00", "Bob", "Elm")],
      oak_down,
      ["Elm,2027-01-04 09:10,offline,\n", "Elm,2027-01-04 13:30,online,\n"],
    )
    expect shown("bookings").rows == [
      "first,First,Oak,2027-01-04 11:00,60,0,sensors offline",
      "second,Second,Elm,2027-01-04 13:00,60,0,sensors offline",
    ]
  })
}

test "the summary counts what has a minute in the period" with scenarios {
  bookings = [
    booked("before", "20:00-21:00"),
    booked("late", "23:30 to 2027-01-05 00:00"),
    booked("night", "00:00-01:00", "Bob", day: 5),
    booked("after", "00:00-01:00", "Cat", day: 6),
  ]
  motion = [
    "Oak,1970-01-01 00:00,heartbeat\n",
    day_of("Oak", 4, "18:00-24:00/120", "23:30-24:00"),
    day_of("Oak", 5, "0:00-24:00/120", "0:00-0:12"),
    day_of("Oak", 6, "0:00-4:01/120"),
  ]
  with_tool(() => {
    write_files(bookings, motion)
    expect shown("summary", "--from 2027-01-05 --to 2027-01-05") == Table {
      headings: "2027-01-05 00:00 to 2027-01-06 00:00,Count",
      rows: [
        "Meetings with a booking,1",
        "Walk-ins,0",
        "Bookings: held,0",
        "Bookings: held in another room,0",
        "Bookings: room was taken,1",
        "Bookings: no-show,0",
        "Bookings: unclear,0",
        "Bookings: sensors offline,0",
        "Bookings: outside the logs,0",
        "Bookings: canceled,0",
      ],
    }
  })
}

const all_day = "0:00-24:00/120"

test "a room's open minutes are counted once, though hours overlap" with scenarios {
  bookings = [
    booked("early", "07:45-08:15"),
    booked("holiday", "09:00-10:00", day: 5),
    booked("empty", "17:30-18:30", day: 6),
  ]
  motion = [
    day_of("Oak", 4, "6:00-24:00/120", "7:45-8:15 20:00-20:08"),
    day_of("Oak", 5, all_day),
    day_of("Oak", 6, all_day, "12:00-12:10"),
  ]
  options = `--hours "Mon-Fri 08:00-13:00" --hours "sun-WED 12:00-18:00" --closed 2027-01-05`
  with_tool(() => {
    write_files(bookings, motion)
    expect shown("rooms", options).rows == ["Oak,15,10,30,0,1145"]
  })
}

test "a meeting with an open minute is listed whole" with scenarios {
  with_tool(() => {
    write_files(
      [booked("early", "07:45-08:15")],
      [day_of("Oak", 4, "6:00-24:00/120", "7:45-8:15 18:00-18:08")],
    )
    expect shown("meetings", `--hours "Mon 08:00-18:00"`).rows
      == ["Oak,2027-01-04 07:45,2027-01-04 08:15,30,early,Early,"]
  })
}

test "a series is judged by all its history, whatever is open" with scenarios {
  var bookings = List<Text>()
  for day in 4..=7 {
    bookings.push(booked("back{day}", "09:00-09:15", day: day, series: "back"))
    bookings.push(booked("gone{day + 1}", "19:00-19:15", "Bob", day: day + 1, series: "gone"))
  }

  motion = [
    day_of("Oak", 4, "8:00-24:00/120"),
    day_of("Oak", 5, all_day),
    day_of("Oak", 6, all_day),
    day_of("Oak", 7, all_day, "9:00-9:15"),
  ]
  with_tool(() => {
    write_files(bookings, motion)
    expect shown("abandoned", `--hours "Mon-Fri 08:00-18:00" --to 2027-01-06`).rows
      == ["gone,Gone7,Bob,Oak,not in the logs,3,0,1,15"]
  })
}

// Oak is double-booked, and Elm's sensor is offline from 10:20 to 11:00.
fn write_busy_morning(other_bookings: [Text]) {
  bookings = [
    booked("a", "09:00-09:30"),
    booked("twice", "09:00-09:15"),
    booked("b", "09:30-10:00", "Bob", "Elm"),
    booked("c", "10:00-11:00", "Cat"),
    booked("d", "10:00-11:00", "Dev", "Elm"),
    booked("off", "09:30-10:00", "Eve", changes: "canceled"),
  ]
  write_files(bookings[..] + other_bookings, [
    day_of("Elm", 4, "8:00 10:00 10:20 12:00", "9:30-9:50"),
    "Elm,2027-01-04 10:20,offline\nElm,2027-01-04 10:59,online\n",
    day_of("Oak", 4, "8:00 10:00 12:00", "9:00-9:15 10:00-10:30"),
  ])
}

test "rates of use go by the watched minutes" with scenarios {
  with_tool(() => {
    write_busy_morning([booked("e", "09:00-10:00", "Fay", "Yew")])
    expect shown("use", `--hours "Mon-Fri 09:00-11:00"`) == Table {
      headings: "Room,Open,Watched,Booked %,Used %,Wasted %",
      rows: [
        "Elm,120,80,63,25,60",
        "Oak,120,120,75,38,50",
        "Yew,120,0,n/a,n/a,n/a",
        "All rooms,360,200,70,33,54",
      ],
    }
  })
}

test "the week has a row for each open hour, and an offline room may have been in use"
    with scenarios {
  with_tool(() => {
    write_busy_morning([])
    expect shown("week", `--hours "Mon-Fri 09:00-11:30"`) == Table {
      headings: "Day,Hour,Booked %,Used %,Most booked,Most used,Most possible",
      rows: [
        "Mon,09:00,50,29,1,1,1",
        "Mon,10:00,100,38,2,1,2",
        "Mon,11:00,0,0,0,0,0",
      ],
    }

    expect run("--zone UTC --show week").stdout.starts_with("Use through the week\nDay  Hour ")
  })
}

test "the hour that the clocks repeat is in the rates twice" with scenarios {
  with_tool(() => {
    write_files(
      [booked("night", "2026-10-25 01:00 to 2026-10-25 01:30")],
      ["24 20", "24 22", "25 00", "25 02", "25 04", "25 06"].map(
        time => "Oak,2026-10-{time}:00Z,heartbeat\n"
      ),
    )
    expect shown("use", `--hours "Sun 01:00-04:00"`, "Europe/Berlin").rows
      == ["Oak,240,240,13,0,100", "All rooms,240,240,13,0,100"]
  })
}

test "the usual report has the rates after the rooms, but only with --hours" with scenarios {
  with_tool(() => {
    tables = run_example(`--hours "Mon-Fri 08:00-18:00"`).stdout.split_text("\n\n").list()
    expect tables.size == 6 and tables[1].starts_with("Minutes in each room\n")
    expect tables[2].starts_with("Rate of use\n")
    expect not run_example("--from 2027-01-05 --closed 2027-01-06").stdout.contains("Rate of use")
  })
}

test "a period and closed days choose the rows that are listed" with scenarios {
  with_tool(() => {
    write_example()
    expect shown("bookings", "--from 2027-01-08 --closed 2027-01-11", example_zone).column(0)
      == "sync-8 retro sync-12"
    expect shown("meetings", "--to 2027-01-04", example_zone).column(4) == "sync-4 budget design"
    expect shown("overruns", "--closed 2027-01-04", example_zone).column(3) == "Board prep"
    expect shown("moves", "--closed 2027-01-04 --closed 2027-01-05", example_zone).column(1)
      == "vendor"
    expect shown("outages", "--from 2027-01-08", example_zone).column(3) == "256"
    expect shown("outages", "--to 2027-01-07", example_zone).column(3) == ""
    expect shown("rooms", "--from 2027-01-07 --to 2027-01-07", example_zone).column(5)
      == "1410 1415"
    expect run_example("--show abandoned --to 2027-01-04") == run_example("--show abandoned")
  })
}

test "an overrun or a move is listed by its meeting, and not by the slot" with scenarios {
  with_tool(() => {
    write_example()
    expect shown("overruns", `--hours "Mon 10:10-10:20"`, example_zone).column(3) == "Budget review"
    expect shown("overruns", `--hours "Mon 11:30-12:00"`, example_zone).column(3) == ""
    expect shown("moves", `--hours "Tue 14:00-14:07"`, example_zone).column(1) == "hiring"
    expect shown("moves", `--hours "Tue 14:00-14:06"`, example_zone).column(1) == ""
  })
}

test "bad hours, a bad date or a bad period is refused, and its option is named" with scenarios {
  (options, named) = each(
    (`--hours "Mon-Fri 18:00-08:00"`, "--hours"),
    ("--closed 2027-02-29", "--closed"),
    ("--from 2027-1-5", "--from"),
    ("--to tomorrow", "--to"),
    ("--from 2027-01-05 --to 2027-01-04", "--to is before --from"),
  )
  with_tool(() => {
    result = run(options)
    expect result.exit_code == 2 and result.stdout == "" and result.stderr.contains(named)
  })
}

test "logs that cover no open minute are refused" with scenarios {
  options = each(
    `--hours "Mon 09:00-18:00"`,
    "--closed 2027-01-04",
    "--from 2027-01-05",
    "--to 2027-01-03 --show abandoned",
  )
  with_tool(() => {
    expect run("--zone UTC {options}") == refused("the sensor logs cover no open minute")
  })
}

test "a release with no time is refused, and its line is named" with scenarios {
  with_tool(() => {
    write_files(
      [booked("a", "09:00-09:30", changes: "confirmed released")],
      [day_of("Oak", 4, "8:00-12:01/120")],
    )
    expect run("--zone UTC")
      == refused("b.csv, line 3: status is released, but changed_at doesn't say when")
  })
}

test "a booking that's released during an overrun was displaced, and is canceled" with scenarios {
  bookings = [
    booked("budget", "09:00-09:30", "Bo"),
    booked("sync", "09:30-10:30", changes: "confirmed released@09:40"),
  ]
  with_tool(() => {
    write_files(bookings, [day_of("Oak", 4, "8:00-12:01/120", "9:00-9:44")])
    expect run("--zone UTC --show bookings --show overruns") == CommandResult {
      stdout: """
          Bookings
          Booking  Title   Room  Start             Booked  Used  Outcome
          budget   Budget  Oak   2027-01-04 09:00      30    44  held
          sync     Sync    Oak   2027-01-04 09:30      60     0  canceled

          Overruns that displaced the next group
          Room  Due out           Over  Meeting  Organizer  Displaced  Lost  What they did
          Oak   2027-01-04 09:30    14  Budget   Bo         Sync         14  canceled

          """,
    }
  })
}

test "a released booking counts against its series, though none of it is booked" with scenarios {
  bookings = [
    booked("s1", "09:00-09:30", series: "sync"),
    booked("s2", "09:00-09:30", day: 5, series: "sync", changes: "confirmed released@09:10"),
    booked("s3", "09:00-09:30", day: 6, series: "sync", changes: "confirmed Released@09:10"),
    booked("s4", "09:00-09:30", day: 7, series: "sync"),
    booked("s5", "09:00-09:30", day: 8, series: "sync"),
  ]
  motion = [4, 5, 6, 7].map(
    day => day_of("Oak", day, "8:00-12:01/120", if day == 4 { "9:00-9:30" } else { "" })
  )
  with_tool(() => {
    write_files(bookings, motion)
    expect run("--zone UTC --max-silence 24h") == CommandResult {
      stdout: """
          Summary
          2027-01-04 08:00 to 2027-01-07 12:01  Count
          Meetings with a booking                   1
          Walk-ins                                  0
          Bookings: held                            1
          Bookings: held in another room            0
          Bookings: room was taken                  0
          Bookings: no-show                         3
          Bookings: unclear                         0
          Bookings: sensors offline                 0
          Bookings: outside the logs                1
          Bookings: canceled                        0

          Minutes in each room
          Room  Booked, used  Unbooked, used  Booked, empty  Booked, offline  Free
          Oak             30               0             30                0  4501

          Overruns that displaced the next group: none

          Moves to other rooms: none

          Series that appear to be abandoned
          Series  Title  Organizer  Room  Last met          No-shows  Not judged  Upcoming  Minutes to free
          sync    S4     Ann        Oak   2027-01-04 09:00         3           0         1               30

          """,
    }
  })
}

test "neither looks nor meetings from the release on hide a no-show" with scenarios {
  bookings = [
    booked("a", "09:00-09:30", changes: "confirmed released@09:10:40"),
    booked("b", "10:00-11:00", changes: "confirmed released@10:10"),
    booked("c", "11:00-12:00", changes: "confirmed released@11:10"),
    booked("d", "11:15-11:45", "Bo", changes: "confirmed@11:12"),
  ]
  motion = [day_of("Oak", 4, "8:00-12:01/120 13:00", "9:10-9:30 10:02 10:20 10:40 11:15-11:45")]
  with_tool(() => {
    write_files(bookings, motion)
    expect shown("bookings").rows == [
      "a,A,Oak,2027-01-04 09:00,30,0,no-show",
      "b,B,Oak,2027-01-04 10:00,60,0,no-show",
      "c,C,Oak,2027-01-04 11:00,60,0,no-show",
      "d,D,Oak,2027-01-04 11:15,30,30,held",
    ]
  })
}

// Returns a series that's released on each day from the 4th to the 8th.
fn released_all_week() -> List<Text> {
  [4, 5, 6, 7, 8].map(
    day => booked(
      "s{day - 3}",
      "09:00-09:30",
      day: day,
      series: "sync",
      changes: "confirmed released@09:10",
    )
  )
}

test "a group that forgot to check in has met, and clears its series" with scenarios {
  motion = [4, 5, 6, 7, 8].map(
    day => day_of("Oak", day, "8:00-12:01/120", if day == 7 { "9:09-9:30" } else { "" })
  )
  with_tool(() => {
    write_files(released_all_week(), motion)
    expect run("--zone UTC --max-silence 24h --show bookings --show abandoned") == CommandResult {
      stdout: """
          Bookings
          Booking  Title  Room  Start             Booked  Used  Outcome
          s1       S1     Oak   2027-01-04 09:00      30     0  no-show
          s2       S2     Oak   2027-01-05 09:00      30     0  no-show
          s3       S3     Oak   2027-01-06 09:00      30     0  no-show
          s4       S4     Oak   2027-01-07 09:00      30     0  canceled
          s5       S5     Oak   2027-01-08 09:00      30     0  no-show

          Series that appear to be abandoned: none

          """,
    }
  })
}

test "a release in an outage isn't judged, and one after the logs frees nothing" with scenarios {
  motion =
    [4, 5, 6, 7].map(day => day_of("Oak", day, if day == 7 { "12:00" } else { "8:00 10:00" }))
  with_tool(() => {
    write_files(released_all_week(), motion)
    expect shown("bookings").rows[3..] == [
      "s4,S4,Oak,2027-01-07 09:00,30,0,sensors offline",
      "s5,S5,Oak,2027-01-08 09:00,30,0,outside the logs",
    ]
    expect shown("abandoned").rows == ["sync,S3,Ann,Oak,not in the logs,3,1,0,0"]
  })
}

test "an early release, or one after a meeting in the slot, is a cancellation" with scenarios {
  bookings = [
    booked("a", "08:30-09:00", changes: "confirmed released@08:00"),
    booked("b", "09:00-09:30", changes: "confirmed released@09:00:59"),
    booked("c", "09:30-10:00", changes: "confirmed released@09:31"),
    booked("d", "10:30-11:00", changes: "confirmed released@10:40"),
    booked("e", "11:30-12:00", changes: "confirmed released@11:40"),
    booked("f", "12:30-13:00", changes: "confirmed released@13:30"),
  ]
  motion = [day_of("Oak", 4, "8:00-14:01/120", "10:10-10:30 11:10-11:31 13:05-13:25")]
  with_tool(() => {
    write_files(bookings, motion)
    expect shown("bookings").rows == [
      "a,A,Oak,2027-01-04 08:30,30,0,canceled",
      "b,B,Oak,2027-01-04 09:00,30,0,canceled",
      "c,C,Oak,2027-01-04 09:30,30,0,no-show",
      "d,D,Oak,2027-01-04 10:30,30,0,no-show",
      "e,E,Oak,2027-01-04 11:30,30,0,canceled",
      "f,F,Oak,2027-01-04 12:30,30,0,no-show",
    ]
  })
}

test "the rows since a booking last stood say whether it was released" with scenarios {
  bookings = [
    booked("a", "08:30-09:00", changes: "confirmed released@08:40 canceled@11:00"),
    booked("b", "09:00-09:30", changes: "confirmed released@09:10 canceled@08:00"),
    booked("c", "09:30-10:00", changes: "canceled@09:40 released@09:40"),
    booked("d", "10:00-10:30", changes: "confirmed released@10:10 confirmed@10:11"),
    booked("e", "11:00-11:30", changes: "canceled@08:00 confirmed@08:30 released@11:10"),
    booked("f", "12:00-12:30", changes: "released@12:10 confirmed@12:10"),
    booked("g", "13:00-13:30", changes: "released@13:25 confirmed released@13:10"),
  ]
  motion = [day_of("Oak", 4, "8:00-14:01/120", "10:12-10:30 13:12-13:30")]
  with_tool(() => {
    write_files(bookings, motion)
    expect shown("bookings").rows == [
      "a,A,Oak,2027-01-04 08:30,30,0,canceled",
      "b,B,Oak,2027-01-04 09:00,30,0,canceled",
      "c,C,Oak,2027-01-04 09:30,30,0,canceled",
      "d,D,Oak,2027-01-04 10:00,30,18,held",
      "e,E,Oak,2027-01-04 11:00,30,0,no-show",
      "f,F,Oak,2027-01-04 12:00,30,0,no-show",
      "g,G,Oak,2027-01-04 13:00,30,0,no-show",
    ]
  })
}

test "a change or an event with no time of day is refused, and its line is named" with scenarios {
  standing = booked("s1", "10:00-11:00", series: "sync", changes: "confirmed@08:00")
  canceled = booked("s1", "10:00-11:00", series: "sync", changes: "canceled@2027-01-04")
  heartbeats = day_of("Oak", 4, "8:00-14:01/120")
  problem = `is "2027-01-04", which has no time of day`
  with_tool(() => {
    write_files([standing, canceled], [heartbeats])
    expect run("--zone UTC") == refused("b.csv, line 3: changed_at {problem}")
    write_files([standing], [heartbeats, "Oak,2027-01-04,motion\n"])
    expect run("--zone UTC") == refused("m.csv, line 6: time {problem}")
  })
}

test "however a day is written, only a start or an end may lack a time of day" with scenarios {
  (day, midnight) = each(
    ("2027-01-04", "2027-01-04 00:00"),
    ("20270104", "20270104T00"),
    ("2027-W01-1", "2027-W01-1t00:00Z"),
    ("2027004", "2027004T000000"),
  )

  // Each has a file, a row with a ? for the time, and whether a date will do.
  (file, row, may_be_date) = each(
    (0, booked("a", "? to 2027-01-05 09:00"), true),
    (0, booked("a", "2027-01-03 09:00 to ?"), true),
    (0, booked("a", "09:00-10:00", changes: "@?"), false),
    (0, booked("a", "09:00-10:00", changes: "released@?"), false),
    (1, "Oak,?,heartbeat\n", false),
    (1, "Oak,?,online\n", false),
    (2, "Oak,?,connect,pc\n", false),
    (2, "Oak,?,online,\n", false),
  )
  with_tool(() => {
    results = [day, midnight].map(time => {
      var files: List<List<Text>> = [[], [day_of("Oak", 4, "8:00")], []]
      files[file].insert(0, row.replace("?", time))
      write_files(files[0], files[1], files[2])
      run("--displays d.csv --zone UTC --show bookings")
    })

    expect results[1].exit_code == 0
    if may_be_date {
      expect results[0] == results[1]
    } else {
      expect results[0].exit_code == 2
      expect results[0].stderr.contains("{["b", "m", "d"][file]}.csv, line 2: ")
    }
  })
}

fn ann_then_bob() -> List<Text> {
  [booked("budget", "09:00-10:00"), booked("design", "10:00-11:00", "Bob")]
}

const all_morning = "8:00-14:01/120"

test "two quick plug-ins aren't one long connection" with scenarios {
  laptop = each("pc", "")
  bookings = ann_then_bob() + [
    booked("call", "09:00-10:00", "Cat", "Elm"),
    booked("training", "2027-01-04 to 2027-01-05", "Dan", "Fir"),
  ]
  motion = [
    day_of("Oak", 4, all_morning, "9:00-9:52 10:00-11:00"),
    day_of("Elm", 4, all_morning, "9:00 9:25"),
    day_of("Fir", 4, all_morning, "8:30-8:35 8:55-9:00"),
  ]
  displays = [
    plugged("Oak", 4, "{laptop}@09:05-09:05 {laptop}@10:55-10:55"),
    plugged("Elm", 4, "{laptop}@09:00-09:00 {laptop}@09:25-09:25"),
    plugged("Fir", 4, "{laptop}@08:30-08:45 {laptop}@08:45-09:00"),
  ]
  with_tool(() => {
    write_files(bookings, motion, displays)
    expect shown("meetings").rows == [
      "Fir,2027-01-04 08:30,2027-01-04 09:00,30,training,Training,",
      "Oak,2027-01-04 09:00,2027-01-04 09:52,52,budget,Budget,",
      "Oak,2027-01-04 10:00,2027-01-04 11:00,60,design,Design,lull",
    ]
  })
}

test "a released group's meeting isn't given to another by its timing" with scenarios {
  bookings = [4, 5, 6, 7].map(
    day => booked("s{day}", "10:00-11:00", "Cat", "Elm", day: day, series: "sync")
  )
    + [
      booked("s7", "10:00-11:00", "Cat", "Elm", day: 7, series: "sync", changes: "released@10:10"),
      booked("budget", "09:00-10:00", day: 7),
      booked("design", "10:00-11:00", "Bob", day: 7),
    ]
  motion = [4, 5, 6].map(day => day_of("Elm", day, all_morning))
    + [day_of("Elm", 7, all_morning, "10:00-11:00"), day_of("Oak", 7, all_morning, "9:00-10:08")]
  displays = [plugged("Elm", 7, each("", "cat@10:00-11:00"))]
  with_tool(() => {
    write_files(bookings, motion, displays)
    expect shown("abandoned").rows == []
    expect shown("overruns").rows == ["Oak,2027-01-07 10:00,8,Budget,Ann,Design,8,weren't seen"]
  })
}

test "a group isn't blamed for the next one, which forgot to check in" with scenarios {
  bookings = [
    booked("budget", "09:00-10:00"),
    booked("workshop", "10:00-13:00", "Bob", changes: "confirmed released@10:10"),
  ]
  motion = [day_of("Oak", 4, all_morning, "9:00-13:00")]
  with_tool(() => {
    write_files(bookings, motion)
    expect shown("overruns").rows == []
    expect shown("meetings").rows == [
      "Oak,2027-01-04 09:00,2027-01-04 10:00,60,budget,Budget,",
      `"Oak","2027-01-04 10:00","2027-01-04 13:00","180","","(walk-in)","calendar only"`,
    ]
  })
}

test "short use of a canceled slot, or any of one canceled early, is an overrun" with scenarios {
  var bookings = List<Text>(), motion = List<Text>()
  for (room, change, moving) in [
    ("Elm", "canceled@10:10", "9:00-10:40"),
    ("Fir", "released@10:10", "9:00-10:25"),
    ("Oak", "canceled@09:30", "9:00-11:00"),
  ] {
    bookings.push(booked("{room}1", "09:00-10:00", "Ann", room))
    bookings.push(booked("{room}2", "10:00-11:00", "Bob", room, changes: "confirmed {change}"))
    motion.push(day_of(room, 4, all_morning, moving))
  }

  with_tool(() => {
    write_files(bookings, motion)
    expect shown("meetings").rows == [
      "Elm,2027-01-04 09:00,2027-01-04 10:00,60,Elm1,Elm1,",
      "Fir,2027-01-04 09:00,2027-01-04 10:25,85,Fir1,Fir1,",
      "Oak,2027-01-04 09:00,2027-01-04 11:00,120,Oak1,Oak1,",
      `"Elm","2027-01-04 10:00","2027-01-04 10:40","40","","(walk-in)","calendar only"`,
    ]
  })
}

test "a group that came late isn't blamed when the next one sets up early" with scenarios {
  bookings = [booked("budget", "09:30-10:00"), ann_then_bob()[1]]
  motion = [day_of("Oak", 4, all_morning, "9:44-11:00")]
  displays = [plugged("Oak", 4, each("", "pc-17@09:47-11:00", "bob@09:47-11:00"))]
  with_tool(() => {
    write_files(bookings, motion, displays)
    expect shown("overruns").rows == []
    expect shown("bookings").rows.all(row => row.ends_with(",held"))
  })
}

test "a group isn't blamed for minutes with the next organizer's laptop on the display"
    with scenarios {
  motion = [day_of("Oak", 4, all_morning, "9:00-9:35 9:44-11:00")]
  displays = [plugged("Oak", 4, "bob@09:44-11:00")]
  with_tool(() => {
    write_files(ann_then_bob(), motion, displays)
    expect shown("overruns").rows == []
    expect shown("meetings").rows == [
      "Oak,2027-01-04 09:00,2027-01-04 10:00,60,budget,Budget,",
      "Oak,2027-01-04 10:00,2027-01-04 11:00,60,design,Design,new laptop",
    ]
  })
}

test "times at both ends of the calendar are handled" with scenarios {
  with_tool(() => {
    var motion: List<Text> = ["Oak,0001-01-02 00:00,heartbeat\n"]
    for minute in 50..60 { motion.push("Oak,9998-12-30 23:{minute},motion\n") }
    write_files([booked("all", "0001-01-02 to 9999-12-31 23:59:59")], motion)
    office_zone = each("UTC", "Asia/Tokyo", "America/Los_Angeles")
    result = run("--zone {office_zone} --show rooms --show meetings --show outages")
    expect result.exit_code == 0 and result.stdout.contains("9998-12-30 23:50")

    write_file("m.csv", "room,time,event\nOak,9999-12-31 23:50,motion\n")
    expect run("--zone {office_zone}") == refused("m.csv, line 2: the year isn't from 1 to 9998")
  })
}

type Damaged = bookings | motion | displays

test "a damaged file is read or refused, and never crashes the program" (
  damaged: Damaged,
  position: u16,
  new_byte: u8?,
) with scenarios {
  var files: List<List<u8>> = [copy example_bookings, copy example_motion, copy example_displays]
  edit file = files[Int(damaged)]
  at = Int(position) % file.size
  if new_byte is some(byte) { file[at] = byte } else { file.truncate(at) }

  with_tool(() => {
    for index, name in ["b.csv", "m.csv", "d.csv"] { write_file(name, files[index]) }
    result = run("--displays d.csv --zone UTC")
    if result.exit_code == 0 {
      expect result.stdout.starts_with("Summary")
    } else {
      expect result.exit_code == 2
        and result.stdout == ""
        and result.stderr.starts_with("meetings: ")
    }
  })
}
