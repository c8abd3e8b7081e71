// These tests run the real main on a simulated machine. Those in command/ do too, by subject.
import server/scenarios { CommandResult, run_command }
import ./command/tool { run }

const bookings_file = """
    booking,room,start,end,title,status
    b1,Oak,2027-01-04 09:00,2027-01-04 10:00,=Budget,confirmed
    """

const motion_file = """
    room,time,event
    Oak,2027-01-04T08:02Z,motion
    Oak,2027-01-04T08:07Z,motion
    Oak,2027-01-04T08:12Z,motion
    """

// Runs the scene on a machine that has the command, with one booking and a little motion.
pub fn with_tool(scene: fn()) {
  scenarios.run(
    main,
    autostart: false,
    files: [("b.csv", bookings_file), ("m.csv", motion_file)],
    scene,
  )
}

test "meetings are listed in the office's time" with scenarios {
  with_tool(() => {
    expect run("--zone Europe/Berlin --show meetings") == CommandResult {
      stdout: """
          Meetings
          Room  Start             End               Minutes  Booking  Title    Changeover
          Oak   2027-01-04 09:02  2027-01-04 09:13       11  b1       =Budget

          """,
    }

    expect run("--zone UTC --show meetings").stdout.contains("(walk-in)")
    expect run("--zone UTC --show meetings --min-meeting 12m").stdout == "Meetings: none\n"
  })
}

test "a title can't run as a formula in a spreadsheet" with scenarios {
  with_tool(() => {
    expect run("--zone Europe/Berlin --show meetings --csv").stdout.contains(`"11","b1","'=Budget"`)
  })
}

// The other modules' tests use `Tuning {}`, and so only stand for the command if this holds.
test "the options' defaults are the thresholds' defaults" with scenarios {
  with_tool(() => {
    help = run_command("--help").stdout.lines()
    tuning = Tuning {}
    (option, usual) = each(
      ("--min-meeting", "{tuning.min_meeting * 60}s"),
      ("--max-pause", "{tuning.max_pause * 60}s"),
      ("--max-still", "{tuning.max_still * 60}s"),
      ("--max-silence", "{tuning.max_silence * 60}s"),
      ("--grace", "{tuning.grace * 60}s"),
      ("--abandoned-after", "{tuning.abandoned_after}"),
    )
    expect help.any(line => line.contains(option) and line.ends_with("({usual} by default)"))
  })
}
