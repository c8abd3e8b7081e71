// The options that change a threshold.
import server/scenarios { write_file }
import ../main { with_tool }
import ./example { run_example }
import ./tool { run }

// Counts the meetings in a room that's still for some minutes after 9:10.
fn meetings_around_pause(pause: Int, has_laptop: Bool, options: Str) -> Int {
  var motion = "room,time,event\n", displays = "room,time,event\n"
  for minute in 0..10 {
    motion.add("Oak,2027-01-04 09:0{minute},motion\n")
    motion.add("Oak,2027-01-04 09:{10 + pause + minute},motion\n")
  }

  if has_laptop {
    displays.add("Oak,2027-01-04 09:00,connect\nOak,2027-01-04 10:00,disconnect\n")
  }

  write_file("m.csv", motion)
  write_file("d.csv", displays)
  run("--displays d.csv --zone UTC --show meetings {options}").stdout.count("\nOak")
}

test "the thresholds can be changed" with scenarios {
  with_tool(() => {
    expect run_example("--show overruns --grace 20m").stdout.ends_with(": none\n")
    expect run_example("--show abandoned --abandoned-after 4").stdout.ends_with(": none\n")
    expect run_example("--show abandoned --max-silence 30m").stdout.ends_with(": none\n")
  })
}

test "a pause has one limit without a laptop, and another with one" with scenarios {
  (options, has_laptop, limit) = each(
    ("", false, 10),
    ("", true, 30),
    ("--max-pause 15m", false, 15),
    ("--max-pause 15m", true, 30),
    ("--max-still 20m", false, 10),
    ("--max-still 20m", true, 20),
  )
  with_tool(() => {
    expect meetings_around_pause(limit, has_laptop, options) == 1
    expect meetings_around_pause(limit + 1, has_laptop, options) == 2
  })
}
