// Helpers for the tests in this folder, which run the real main on a simulated machine.
import server/scenarios { CommandResult, run_command, write_file }
import ../helpers

// These are times for heartbeats.
pub const all_day = "0:00-24:00/120"
pub const working_day = "6:00-18:01/120"
pub const all_morning = "8:00-14:01/120"

pub fn run(options: Str) -> CommandResult {
  run_command("--bookings b.csv --motion m.csv {options}")
}

pub fn refused(message: Str) -> CommandResult {
  CommandResult { exit_code: 2, stderr: "meetings: {message}\n" }
}

// Returns a booking's rows in the calendar. The id is also the title, with a capital. Each change
// is a status and perhaps a time, as in "confirmed released@09:10". A time of day is on that day of
// January 2027, and any other is left as it's written, as in the slot "23:30 to 2027-01-05 00:00".
pub fn booked(
  id: Str,
  slot: Str,
  organizer: Str = "Ann",
  room: Str = "Oak",
  day: Int = 4,
  series: Str = "",
  changes: Str = "confirmed",
) -> Text {
  ends = slot.split_text(if slot.contains(" to ") { " to " } else { "-" })
  times = ends.map(time => dated(time, day)).join(",")
  booking = "{id},{room},{times},{id[..1].upper_ascii()}{id[1..]},{organizer},{series}"
  var lines = ""
  for change in changes.split(' ') {
    (status, changed_at) = change.cut('@')
    lines.add("{booking},{status},{dated(changed_at else "", day)}\n")
  }

  lines
}

fn dated(time: Str, day: Int) -> Text {
  if time.find(':') == 2 { "2027-01-{day.zero_pad(2)} {time}" } else { time }
}

// Returns a motion log's rows for a day in January 2027. `helpers.motion` reads the times.
pub fn day_of(room: Str, day: Int, heartbeats: Str, moving: Str = "") -> Text {
  var lines = ""
  for (event, times) in [("heartbeat", heartbeats), ("motion", moving)] {
    for minute in helpers.motion(times) {
      lines.add("{room},2027-01-0{day} {helpers.clock(minute).pad_start(5, '0')},{event}\n")
    }
  }

  lines
}

// Returns a display log's rows for a day in January 2027, from words such as "ann@09:00-09:30".
pub fn plugged(room: Str, day: Int, words: Str) -> Text {
  var lines = ""
  for word in words.words() {
    (laptop, some(times)) = word.cut('@') else panic("a connection has an @")
    for at, time in times.split('-').list() {
      lines.add("{room},2027-01-0{day} {time},{["connect", "disconnect"][at]},{laptop}\n")
    }
  }

  lines
}

pub fn write_files(bookings: [Text], motion: [Text], displays: [Text] = []) {
  header = "booking,room,start,end,title,organizer,series,status,changed_at"
  write_file("b.csv", "{header}\n{bookings.join("")}")
  write_file("m.csv", "room,time,event\n{motion.join("")}")
  write_file("d.csv", "room,time,event,device\n{displays.join("")}")
}

// The lines of one table, as CSV.
pub data Table { headings: Text, rows: List<Text> }

// Runs the command on the files that were last written.
pub fn shown(name: Str, options: Str = "", office_zone: Str = "UTC") -> Table {
  result = run("--displays d.csv --zone {office_zone} --show {name} --csv {options}")
  expect result.exit_code == 0 and result.stdout.ends_with("\n")
  lines = result.stdout.split('\n').map(line => "{line}")
  Table { headings: lines[0], rows: lines[1..lines.size - 1] }
}

pub fn Table.column(self, at: Int) -> Text { @rows.map(row => row.split(',').list()[at]).join(" ") }
