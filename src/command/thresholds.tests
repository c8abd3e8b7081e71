// The options that change a threshold.
import server/scenarios { write_file }
import ../main { with_tool }
import ./example { run_example }
import ./tool { booked, day_of, plugged, run, shown, working_day, write_files }

// Counts the meetings in a room that's still for some minutes after 9:10.
fn meetings_around_pause(pause: Int, has_laptop: Bool, options: Str) -> Int {
  var motion = "room,time,event\n", displays = "room,time,event\n"
  for minute in 0..10 {
    motion.add("Oak,2027-01-04 09:0{minute},motion\n")
    motion.add("Oak,2027-01-04 09:{10 + pause + minute},motion\n")
  }

  if has_laptop {
    displays.add("Oak,2027-01-04 09:00,connect\nOak,2027-01-04 10:00,disconnect\n")
  }

  write_file("m.csv", motion)
  write_file("d.csv", displays)
  run("--displays d.csv --zone UTC --show meetings {options}").stdout.count("\nOak")
}

test "the thresholds can be changed" with scenarios {
  with_tool(() => {
    expect run_example("--show overruns --grace 20m").stdout.ends_with(": none\n")
    expect run_example("--show abandoned --abandoned-after 4").stdout.ends_with(": none\n")
    expect run_example("--show abandoned --max-silence 30m").stdout.ends_with(": none\n")
  })
}

test "a pause has one limit without a laptop, and another with one" with scenarios {
  (options, has_laptop, limit) = each(
    ("", false, 10),
    ("", true, 30),
    ("--max-pause 15m", false, 15),
    ("--max-pause 15m", true, 30),
    ("--max-still 20m", false, 10),
    ("--max-still 20m", true, 20),
  )
  with_tool(() => {
    expect meetings_around_pause(limit, has_laptop, options) == 1
    expect meetings_around_pause(limit + 1, has_laptop, options) == 2
  })
}

test "several thresholds can be changed at once" with scenarios {
  bookings = [
    booked("budget", "09:00-10:00"),
    booked("design", "11:00-11:30", "Bob"),
    booked("sales", "13:00-14:00", "Cat"),
  ]
  moving = "9:00-9:15 9:30-9:45 11:00 11:03 11:06 13:00-13:10 13:31-13:45"
  motion = [day_of("Oak", 4, working_day, moving)]
  displays = [plugged("Oak", 4, "cat@13:01-13:44")]
  with_tool(() => {
    write_files(bookings, motion, displays)
    expect shown("bookings", "--min-meeting 10m --max-pause 15m --max-still 20m").rows == [
      "budget,Budget,Oak,2027-01-04 09:00,60,45,held",
      "design,Design,Oak,2027-01-04 11:00,30,0,unclear",
      "sales,Sales,Oak,2027-01-04 13:00,60,24,held",
    ]
  })
}
