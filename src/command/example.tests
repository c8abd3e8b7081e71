// The example week gives the reports that README.md shows.
import server/scenarios { CommandResult, write_file }
import ../main { with_tool }
import ./tool { run }

pub const example_bookings: [u8] = embed "../../example/bookings.csv"
pub const example_motion: [u8] = embed "../../example/motion.csv"
pub const example_displays: [u8] = embed "../../example/displays.csv"
const example_report: [u8] = embed "../../example/report.txt"
const example_january: [u8] = embed "../../example/january.txt"

pub const example_zone = "America/New_York"

pub fn write_example() {
  write_file("b.csv", example_bookings)
  write_file("m.csv", example_motion)
  write_file("d.csv", example_displays)
}

pub fn run_example(options: Str) -> CommandResult {
  write_example()
  run("--displays d.csv --zone {example_zone} {options}")
}

test "the example's report" with scenarios {
  with_tool(() => {
    expect run_example("") == CommandResult { stdout: example_report.utf8_lossy() }
    expect run_example("--show outages").stdout
      .ends_with("Oak   2027-01-08 08:00  2027-01-08 12:16      256      60\n")
    expect run_example("--show bookings").stdout.contains("10:00      60     0  sensors offline\n")
  })
}

test "the example's report for a month" with scenarios {
  options = `--from 2027-01-01 --to 2027-01-31 --closed 2027-01-01 --hours "Mon-Fri 08:00-18:00"`
  with_tool(() => {
    expect run_example(options) == CommandResult { stdout: example_january.utf8_lossy() }
  })
}
