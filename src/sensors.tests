import tzdata
import ./helpers { clocks, span }
import ./rows { BadRow }

// Each line has a time of day, an event, and a sensor or a device.
fn logs_of(motion: [Str], display: [Str]) -> Logs {
  var logs = Logs {}
  utc = zone.Zone.new_utc()
  lines = motion.map(line => "Oak,1970-01-01 {line}\n").join("")
  logs.read_motion("room,time,event,sensor\n{lines}", utc)
  display_lines = display.map(line => "oak,1970-01-01 {line}\n").join("")
  logs.read_displays("room,time,event,device\n{display_lines}", utc)
  logs
}

fn unwatched(motion: [Str], display: [Str] = []) -> Text {
  logs = logs_of(motion, display)
  room = logs.rooms.get("oak") else panic("the room has events")
  room.unwatched(120).within(span("9:00-11:00")).map(part => clocks(part)).join(", ")
}

test "both logs are gathered under one room" {
  logs = logs_of(["09:10,Motion,", "09:00,heartbeat,"], ["09:20,connect,ann"])
  expect logs.rooms.map((_, room) => (room.name.shown, room.motion.size, room.plugs.size))
    == [("Oak", 1, 1)]
  expect logs.span == span("9:00-9:21")
  expect logs.has_heartbeats
}

test "a room is watched only while all its sensors work" {
  expect unwatched(["09:00,heartbeat,a", "11:00,motion,a"]) == ""
  expect unwatched(["09:00,heartbeat,a", "11:00,motion,a", "09:00,online,b", "10:00,motion,b"])
    == "9:00-9:01, 10:01-11:00"
  expect unwatched(["09:00,heartbeat,", "11:00,heartbeat,"], ["09:30,offline,", "09:45,online,"])
    == "9:30-9:46"
  expect unwatched([], ["09:30,connect,ann"]) == "9:00-11:00"
}

test "a heartbeat doesn't end a logged outage" {
  expect unwatched(["09:00,heartbeat,", "09:20,offline,", "10:00,heartbeat,", "11:00,heartbeat,"])
    == "9:00-11:00"
}

// The motion sensor has a heartbeat on every hour, as well as these events.
fn unwatched_with(motion: [Str], display: [Str] = []) -> Text {
  var lines: List<Str> = ["08:00,heartbeat,", "09:00,heartbeat,", "10:00,heartbeat,"]
  lines.extend(["11:00,heartbeat,"])
  lines.extend(motion)
  unwatched(lines, display)
}

test "a sensor that comes online was down since its last sign of life" {
  expect unwatched_with(["09:55,online,"]) == "9:00-9:56"
  expect unwatched_with(["09:20,motion,", "09:55,online,"]) == "9:20-9:56"
  expect unwatched_with(["09:55:01,heartbeat,", "09:55:02,online,"]) == "9:00-9:56"
  expect unwatched_with(["09:10,offline,", "09:15,online,", "10:40,online,"])
    == "9:00-9:16, 10:00-10:41"
}

test "an outage that's only logged as the sensor comes back isn't cut short" {
  expect unwatched_with(["09:55:10,offline,", "09:55:40,online,"]) == "9:00-9:56"
}

test "a restart's outage ends at that sensor's next sign of life in a later minute" {
  restart: List<Str> = ["09:10,offline,", "09:10,online,"]
  expect unwatched_with(restart + ["09:10:30,motion,"]) == "9:00-10:00"
  expect unwatched_with(restart + ["09:25,motion,"]) == "9:00-9:25"
  expect unwatched_with(restart + ["09:00,motion,b", "09:25,motion,b", "11:00,motion,b"])
    == "9:00-10:00"
  expect unwatched_with([], restart) == "9:10-9:11"
}

test "an offline that's a second after an online is no restart" {
  events: List<Str> = ["09:10:00,online,", "09:10:01,offline,"]
  expect unwatched_with(events) == "9:00-11:00"
  expect unwatched_with([], events) == "9:10-11:00"
}

test "a display that comes online with no offline has no outage" {
  expect unwatched_with([], ["09:55,online,"]) == ""
  expect unwatched_with([], ["09:20,disconnect,", "09:55,online,"]) == ""
  expect unwatched_with([], ["09:10,offline,", "09:15,online,", "09:55,online,"]) == "9:10-9:16"
  expect unwatched_with([], ["09:20,connect,", "09:50,offline,", "09:55,online,", "09:55,online,"])
    == "9:50-9:56"
}

test "an unknown event is refused" {
  expect logs_of(["09:00,connect,"], []) fails BadRow { line: 2, .. }
  expect logs_of([], ["09:00,motion,"]) fails BadRow { line: 2, .. }
}

test "an outage in the hour that the clocks repeat isn't cut short, and still ends" {
  berlin = tzdata.load("Europe/Berlin") else panic("Berlin has a time zone")
  var logs = Logs {}
  logs.read_displays(
    "room,time,event\nOak,2027-10-31 02:40,offline\nOak,2027-10-31 02:10,online\n",
    berlin,
  )
  room = logs.rooms.get("oak") else panic("the room has events")
  expect room.display.display_outages().map(outage => outage.length()) == [31]
}

test "a motion sensor's outage in the hour that the clocks repeat isn't cut short either" {
  berlin = tzdata.load("Europe/Berlin") else panic("Berlin has a time zone")
  var logs = Logs {}
  logs.read_motion(
    """
      room,time,event
      Oak,2027-10-31 02:30,heartbeat
      Oak,2027-10-31 02:40,offline
      Oak,2027-10-31 02:10,online
      Oak,2027-10-31 03:00,heartbeat
      """,
    berlin,
  )
  room = logs.rooms.get("oak") else panic("the room has events")
  logged = logs.span else panic("the logs have events")
  expect room.unwatched(120).within(logged).map(outage => outage.length()) == [41]
}

test "a sensor's name is matched whatever its case" {
  expect unwatched(["09:00,heartbeat,Door", "11:00,heartbeat,DOOR"]) == ""
}
