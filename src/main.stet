// Reads the command line and the three files, and prints the report.
import cli
import io
import system
import time { Date }
import tzdata
import zone { Zone }
import ./calendar
import ./history
import ./hours { Hours }
import ./opening { Opening }
import ./report { Section }
import ./rows { BadRow }
import ./sensors { Logs }
import ./tuning { Count, Minutes, Tuning }

type Limit = Duration
  where 0s <= it <= 8760h and it.micros() % 60_000_000 == 0,
    "must be whole minutes, from 0m to 8760h"

// Rebuilds the meetings that really happened, from a calendar and room sensors.
data Options {
  // CSV: booking, room, start, end, status, [title, organizer, series, changed_at]
  bookings: cli.File,
  motion: cli.File,  // CSV: room, time, event, [sensor]
  displays: cli.File?,  // CSV: room, time, event, [device]
  show: List<Section>,  // print only this table
  csv: Bool,  // print the one table that --show names as CSV
  zone: Text?,  // the office's time zone, such as Europe/Berlin, if it isn't this machine's
  hours: List<Hours>,  // report only on these times, such as "Mon-Fri 08:00-18:00"
  closed: List<Date>,  // leave out this day, such as 2027-01-05
  from: Date?,  // the first day to report on
  to: Date?,  // the last day to report on
  min_meeting: Limit = 5m,  // shorter use is only a look through the door
  max_pause: Limit = 10m,  // a longer pause ends a meeting
  max_still: Limit = 30m,  // the same, while a laptop is on the display
  max_silence: Limit = 2h,  // a motion sensor that's silent for longer is offline
  grace: Limit = 5m,  // an overrun this short displaces nobody
  abandoned_after: Count = 3,  // this many no-shows since it last met abandon a series
}
  where not csv or show.size == 1, "--csv needs exactly one --show",
    from is not some(first) or to is not some(last) or not last.is_before(first),
    "--to is before --from"

Options is cli.Cli {
  show as "--show TABLE",
  zone as "--zone NAME",
  hours as "--hours HOURS",
  closed as "--closed DATE",
  from as "--from DATE",
  to as "--to DATE"
}

const no_heartbeats = """
  meetings: note: the motion log has no heartbeats, so a quiet room looks like a dead sensor.
  If the log records every outage, allow a longer silence, as in --max-silence 96h.
  """

type Refusal { message: Text }

fn minutes(limit: Limit) -> Minutes { limit / 1m }

fn Options.tuning(self) -> Tuning {
  claim result.min_meeting * 60 == @min_meeting.seconds()
  claim result.max_pause * 60 == @max_pause.seconds()
  claim result.max_still * 60 == @max_still.seconds()
  claim result.max_silence * 60 == @max_silence.seconds()
  claim result.grace * 60 == @grace.seconds()
  claim result.abandoned_after == @abandoned_after

  Tuning {
    min_meeting: minutes(@min_meeting),
    max_pause: minutes(@max_pause),
    max_still: minutes(@max_still),
    max_silence: minutes(@max_silence),
    grace: minutes(@grace),
    abandoned_after: @abandoned_after,
  }
}

fn Options.local_zone(self) -> Zone {
  if @zone is some(name) {
    return tzdata.load(name) else fail Refusal { message: "there's no time zone called {name}" }
  }

  zone.local(system.time_zone()) catch e { fail Refusal { message: "{e}, so use --zone" } }
}

fn read_file<T: Owned>(file: cli.File, parse: fn(Str) -> T fails BadRow) -> T {
  text = io.read_text(file.path()) catch e { fail Refusal { message: "{e.unquoted()}" } }
  parse(text) catch e {
    fail Refusal { message: "{file.text()}, line {e.line}: {e.problem}" }
  }
}

fn make_report(options: Options) -> Text {
  local_zone = options.local_zone()
  bookings = read_file(options.bookings, text => calendar.read(text, local_zone))
  var logs = Logs {}
  read_file(options.motion, text => logs.read_motion(text, local_zone))
  if options.displays is some(file) {
    read_file(file, text => logs.read_displays(text, local_zone))
  }

  rebuilt = history.rebuild(bookings, logs, options.tuning()) catch _ {
    fail Refusal { message: "the sensor logs have no events" }
  }

  opening = Opening {
    hours: options.hours,
    closed: options.closed,
    from: options.from,
    to: options.to,
  }

  if not opening.touches(rebuilt.span, local_zone) {
    fail Refusal { message: "the sensor logs cover no open minute" }
  }

  if not logs.has_heartbeats and rebuilt.verdicts.any(verdict => verdict.outcome is :unwatched) {
    io.print_error(no_heartbeats)
  }

  if options.csv {
    return report.as_csv(rebuilt, options.show[0], local_zone, opening)
  }

  report.as_text(
    rebuilt,
    if options.show.is_empty() { report.usual_sections(opening) } else { options.show },
    local_zone,
    opening,
  )
}

fn main() -> u8 {
  options = cli.read<Options>("meetings") catch e { return cli.report(e) }
  output = make_report(options) catch e {
    return io.report(2, "meetings: {system.unquoted_line(e.message)}")
  }

  io.with_stdout(print => print(output)) catch e {
    return io.report(3, "meetings: the output is incomplete: {e}")
  }

  0
}
