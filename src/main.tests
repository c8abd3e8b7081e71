// These tests run the real main on a simulated machine.
import server/scenarios { CommandResult, run_command, write_file }

const bookings_file = """
    booking,room,start,end,title,status
    b1,Oak,2027-01-04 09:00,2027-01-04 10:00,=Budget,confirmed
    """

const motion_file = """
    room,time,event
    Oak,2027-01-04T08:02Z,motion
    Oak,2027-01-04T08:07Z,motion
    Oak,2027-01-04T08:12Z,motion
    """

fn with_tool(scene: fn()) {
  scenarios.run(
    main,
    autostart: false,
    files: [("b.csv", bookings_file), ("m.csv", motion_file)],
    scene,
  )
}

fn run(options: Str) -> CommandResult { run_command("--bookings b.csv --motion m.csv {options}") }

fn refused(message: Str) -> CommandResult {
  CommandResult { exit_code: 2, stderr: "meetings: {message}\n" }
}

test "meetings are listed in the office's time" with scenarios {
  with_tool(() => {
    expect run("--zone Europe/Berlin --show meetings") == CommandResult {
      stdout: """
          Meetings
          Room  Start             End               Minutes  Booking  Title    Changeover
          Oak   2027-01-04 09:02  2027-01-04 09:13       11  b1       =Budget

          """,
    }

    expect run("--zone UTC --show meetings").stdout.contains("(walk-in)")
    expect run("--zone UTC --show meetings --min-meeting 12m").stdout == "Meetings: none\n"
  })
}

test "a title can't run as a formula in a spreadsheet" with scenarios {
  with_tool(() => {
    expect run("--zone Europe/Berlin --show meetings --csv").stdout.contains(`"11","b1","'=Budget"`)
  })
}

test "bad options are refused" with scenarios {
  with_tool(() => {
    expect run("--zone Mars") == refused("there's no time zone called Mars")
    expect run("--csv").stderr.contains("--csv needs exactly one --show")
    expect run("--max-pause 90s").stderr.contains("must be whole minutes")
  })
}

test "bad files are refused" with scenarios {
  with_tool(() => {
    expect run("--displays d.csv") == refused("d.csv: no such file or folder")
    write_file("m.csv", "room,time,event\n")
    expect run("") == refused("the sensor logs have no events")
    write_file("m.csv", "room,time,event\nOak,noon,motion\n")
    expect run("")
      == refused("m.csv, line 2: time is \"noon\", which isn't a time like 2027-01-04 09:30")
  })
}
