// Writes the files of the offices on which the tests in this folder check the rules.
import random
import zone
import ../calendar
import ../history { History }
import ../sensors { Logs }
import ../timeline { Span }
import ../tuning { Tuning }

pub fn stamp(minute: Int, second: Int = 0) -> Text {
  zone.format("%F %T", Moment.from_seconds(minute * 60 + second))
}

pub fn lasting(start: Int, minutes: Int) -> Span { Span { start, end: start + minutes } }

pub fn each_of(edit rng: random.Rng, choices: [Int]) -> Int { choices[rng.below(choices.size)] }

pub fn either_room(edit rng: random.Rng) -> Text {
  if rng.below(2) == 0 { "elm" } else { "oak" }
}

// One row of the calendar.
pub data Row {
  id: Text,
  slot: Span,
  room: Text = "oak",
  organizer: Text = "",
  series: Text = "",
  status: Text = "",
  changed_at: Text = "",
}

// Returns a later row of the same booking.
pub fn Row.changed(self, status: Str, changed_at: Str) -> Row { Row { ..self, status, changed_at } }

fn Row.line(self) -> Text {
  times = "{stamp(@slot.start)},{stamp(@slot.end)}"
  "{@id},{@room},{times},{@organizer},{@series},{@status},{@changed_at}"
}

pub data Files { bookings: List<Row> = [], motion: List<Text> = [], displays: List<Text> = [] }

pub fn Files.add_motion(edit self, room: Str, start: Int, end: Int) {
  for minute in start..end { @motion.push("{room},{stamp(minute)},motion,") }
}

pub fn Files.add_laptop(edit self, room: Str, laptop: Str, start: Int, end: Int) {
  @displays.push("{room},{stamp(start)},connect,{laptop}")
  @displays.push("{room},{stamp(end)},disconnect,{laptop}")
}

pub fn Files.replace_status(edit self, was: Str, now: Str) {
  for edit row in @bookings {
    if row.status == was { row.status = now }
  }
}

pub fn Files.rebuild(self, tuning: Tuning) -> History {
  utc = zone.Zone.new_utc()
  var logs = Logs {}
  logs.read_motion("room,time,event,sensor\n{@motion.join("\n")}", utc)
  logs.read_displays("room,time,event,device\n{@displays.join("\n")}", utc)
  header = "booking,room,start,end,organizer,series,status,changed_at"
  rows = @bookings.map(row => row.line()).join("\n")
  history.rebuild(calendar.read("{header}\n{rows}", utc), logs, tuning)
}

// Four hours in which anything may overlap anything. `offline` has each room's true outages.
pub data Chaos { files: Files = Files {}, offline: Set<(Text, Int)> = Set() }

pub fn chaos(seed: u64) -> Chaos {
  var rng = random.new(seed), made = Chaos {}
  for room in ["elm", "oak"] {
    for sensor in 0..1 + rng.below(2) {
      down = rng.below(500)
      up = down + rng.below(40)
      for minute in 0..=240 by 20 {
        made.files.motion.push("{room},{stamp(minute)},heartbeat,{sensor}")
      }

      for minute in down..=up { made.offline.add((room, minute)) }
      made.files.motion.push("{room},{stamp(down, 10)},offline,{sensor}")
      made.files.motion.push("{room},{stamp(up, 40)},online,{sensor}")
    }

    for _ in 0..rng.below(7) {
      start = rng.below(200)
      for minute in start..start + 1 + rng.below(each_of(edit rng, [2, 20, 90])) by 1
          + rng.below(4) {
        made.files.motion.push("{room},{stamp(minute, rng.below(60))},motion,0")
      }
    }

    for _ in 0..rng.below(8) {
      start = rng.below(220)
      laptop = rng.below(3)
      made.files.displays.push("{room},{stamp(start)},connect,{laptop}")
      made.files.displays.push("{room},{stamp(start + rng.below(50))},disconnect,{laptop}")
    }
  }

  for id in 0..rng.below(14) {
    for version in 0..1 + rng.below(2) {
      start = 15 * rng.below(15)
      made.files.bookings.push(Row {
        id: "{id}",
        room: either_room(edit rng),
        slot: lasting(start, each_of(edit rng, [1, 15, 30, 60])),
        organizer: "{id % 3}",
        series: "s{id % 2}",
        status: if rng.below(5) == 0 { "canceled" } else { "" },
        changed_at: stamp(version * (1 + rng.below(240))),
      })
    }
  }

  made
}
