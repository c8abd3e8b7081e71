// What's refused, and how.
import server/scenarios { write_file }
import ../main { with_tool }
import ./example { example_bookings, example_displays, example_motion }
import ./tool { booked, day_of, refused, run, write_files }

type Damaged = bookings | motion | displays

test "bad options are refused" with scenarios {
  with_tool(() => {
    expect run("--zone Mars") == refused("there's no time zone called Mars")
    expect run("--csv").stderr.contains("--csv needs exactly one --show")
    expect run("--max-pause 90s").stderr.contains("must be whole minutes")
  })
}

test "bad hours, a bad date or a bad period is refused, and its option is named" with scenarios {
  (options, named) = each(
    (`--hours "Mon-Fri 18:00-08:00"`, "--hours"),
    ("--closed 2027-02-29", "--closed"),
    ("--from 2027-1-5", "--from"),
    ("--to tomorrow", "--to"),
    ("--from 2027-01-05 --to 2027-01-04", "--to is before --from"),
  )
  with_tool(() => {
    result = run(options)
    expect result.exit_code == 2 and result.stdout == "" and result.stderr.contains(named)
  })
}

test "logs that cover no open minute are refused" with scenarios {
  options = each(
    `--hours "Mon 09:00-18:00"`,
    "--closed 2027-01-04",
    "--from 2027-01-05",
    "--to 2027-01-03 --show abandoned",
  )
  with_tool(() => {
    expect run("--zone UTC {options}") == refused("the sensor logs cover no open minute")
  })
}

test "bad files are refused" with scenarios {
  with_tool(() => {
    expect run("--displays d.csv") == refused("d.csv: no such file or folder")
    write_file("m.csv", "room,time,event\n")
    expect run("") == refused("the sensor logs have no events")
    write_file("m.csv", "room,time,event\nOak,noon,motion\n")
    expect run("")
      == refused("m.csv, line 2: time is \"noon\", which isn't a time like 2027-01-04 09:30")
  })
}

test "a release with no time is refused, and its line is named" with scenarios {
  with_tool(() => {
    write_files(
      [booked("a", "09:00-09:30", changes: "confirmed released")],
      [day_of("Oak", 4, "8:00-12:01/120")],
    )
    expect run("--zone UTC")
      == refused("b.csv, line 3: status is released, but changed_at doesn't say when")
  })
}

test "a change or an event with no time of day is refused, and its line is named" with scenarios {
  standing = booked("s1", "10:00-11:00", series: "sync", changes: "confirmed@08:00")
  canceled = booked("s1", "10:00-11:00", series: "sync", changes: "canceled@2027-01-04")
  heartbeats = day_of("Oak", 4, "8:00-14:01/120")
  problem = `is "2027-01-04", which has no time of day`
  with_tool(() => {
    write_files([standing, canceled], [heartbeats])
    expect run("--zone UTC") == refused("b.csv, line 3: changed_at {problem}")
    write_files([standing], [heartbeats, "Oak,2027-01-04,motion\n"])
    expect run("--zone UTC") == refused("m.csv, line 6: time {problem}")
  })
}

test "however a day is written, only a start or an end may lack a time of day" with scenarios {
  (day, midnight) = each(
    ("2027-01-04", "2027-01-04 00:00"),
    ("20270104", "20270104T00"),
    ("2027-W01-1", "2027-W01-1t00:00Z"),
    ("2027004", "2027004T000000"),
  )

  // Each has a file, a row with a ? for the time, and whether a date will do.
  (file, row, may_be_date) = each(
    (0, booked("a", "? to 2027-01-05 09:00"), true),
    (0, booked("a", "2027-01-03 09:00 to ?"), true),
    (0, booked("a", "09:00-10:00", changes: "@?"), false),
    (0, booked("a", "09:00-10:00", changes: "released@?"), false),
    (1, "Oak,?,heartbeat\n", false),
    (1, "Oak,?,online\n", false),
    (2, "Oak,?,connect,pc\n", false),
    (2, "Oak,?,online,\n", false),
  )
  with_tool(() => {
    results = [day, midnight].map(time => {
      var files: List<List<Text>> = [[], [day_of("Oak", 4, "8:00")], []]
      files[file].insert(0, row.replace("?", time))
      write_files(files[0], files[1], files[2])
      run("--displays d.csv --zone UTC --show bookings")
    })

    expect results[1].exit_code == 0
    if may_be_date {
      expect results[0] == results[1]
    } else {
      expect results[0].exit_code == 2
      expect results[0].stderr.contains("{["b", "m", "d"][file]}.csv, line 2: ")
    }
  })
}

test "times at both ends of the calendar are handled" with scenarios {
  with_tool(() => {
    var motion: List<Text> = ["Oak,0001-01-02 00:00,heartbeat\n"]
    for minute in 50..60 { motion.push("Oak,9998-12-30 23:{minute},motion\n") }
    write_files([booked("all", "0001-01-02 to 9999-12-31 23:59:59")], motion)
    office_zone = each("UTC", "Asia/Tokyo", "America/Los_Angeles")
    result = run("--zone {office_zone} --show rooms --show meetings --show outages")
    expect result.exit_code == 0 and result.stdout.contains("9998-12-30 23:50")

    write_file("m.csv", "room,time,event\nOak,9999-12-31 23:50,motion\n")
    expect run("--zone {office_zone}") == refused("m.csv, line 2: the year isn't from 1 to 9998")
  })
}

test "a damaged file is read or refused, and never crashes the program" (
  damaged: Damaged,
  position: u16,
  new_byte: u8?,
) with scenarios {
  var files: List<List<u8>> = [copy example_bookings, copy example_motion, copy example_displays]
  edit file = files[Int(damaged)]
  at = Int(position) % file.size
  if new_byte is some(byte) { file[at] = byte } else { file.truncate(at) }

  with_tool(() => {
    for index, name in ["b.csv", "m.csv", "d.csv"] { write_file(name, files[index]) }
    result = run("--displays d.csv --zone UTC")
    if result.exit_code == 0 {
      expect result.stdout.starts_with("Summary")
    } else {
      expect result.exit_code == 2
        and result.stdout == ""
        and result.stderr.starts_with("meetings: ")
    }
  })
}
