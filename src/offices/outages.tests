// An outage makes no no-show, and adds no blame.
import random
import ../helpers
import ../overruns
import ../timeline { Span, forever }
import ../tuning { Tuning }
import ./files { Files, Row, lasting, stamp }

// How a sensor's outage shows in its log.
type Trace = offline_late | offline_on_return | only_online

// Oak is booked at 9:00 and at 10:00. Its sensor misses the motion in the outage, which it logs
// unless it never comes back. Returns the minutes that the first group is blamed for.
fn blamed(moving: Str, outage: Span? = none) -> Int {
  var files = Files {}
  for hour in [9, 10] {
    files.bookings.push(Row { id: "{hour}", slot: lasting(hour * 60, 60), organizer: "{hour}" })
  }

  for (event, times) in [("motion", moving), ("heartbeat", "8:00-13:00/30")] {
    for minute in helpers.motion(times) {
      is_missed = outage is some(down) and down.start <= minute < down.end
      if not is_missed { files.motion.push("oak,{stamp(minute, 30)},{event},") }
    }
  }

  if outage is some(down) and down.end < forever {
    files.motion.push("oak,{stamp(down.start)},offline,")
    files.motion.push("oak,{stamp(down.end)},online,")
  }

  overruns.displacements(files.rebuild(Tuning {})).sum(found => found.lost.length())
}

// The truth here is when the sensor had no power, and not what the rules make of its log.
test "no no-show falls in a motion sensor's power cut, whatever it managed to log" {
  trace = each(Trace.all)
  is_display = each(false, true)
  down = each(61, 75, 119, 120, 121)
  up = down + each(1, 30, 59, 150)
  if is_display and trace is not :only_online { return }  // A display's `offline` is believed.

  var files = Files {}
  for minute in 0..=360 by 60 {
    if is_display or not (down <= minute <= up) {
      files.motion.push("oak,{stamp(minute)},heartbeat,")
    }
  }

  files.displays.push("oak,{stamp(40)},disconnect,")
  edit log = if is_display { files.displays } else { files.motion }
  log.push("oak,{stamp(up, 40)},online,")
  match trace {
    :offline_late => log.push("oak,{stamp((down + up) / 2, 10)},offline,")
    :offline_on_return => log.push("oak,{stamp(up, 10)},offline,")
    :only_online => {}
  }

  for minute in 0..360 {
    files.bookings.push(Row { id: "{minute}", slot: lasting(minute, 1) })
  }

  for minute, verdict in files.rebuild(Tuning {}).verdicts {
    if is_display or minute < 40 or minute > up {
      expect verdict.outcome == :no_show  // A display's lone `online` is no outage.
    } else if minute >= down {
      expect verdict.outcome == :unwatched
    }
  }
}

test "neither an outage nor the end of the logs is taken for the end of an overrun" {
  expect blamed("9:00-11:00") == 0
  expect blamed("9:00-11:00", helpers.span(each("10:20-10:26", "10:20-10:40"))) == 0
  expect blamed("9:00-11:00", Span { start: helpers.at("10:20"), end: forever }) == 0
}

test "a short meeting that an outage breaks up isn't added to the one before" {
  expect blamed("9:00-10:11 10:18-10:28", helpers.span("10:22-10:27")) == 11
  expect blamed("9:00-9:44 9:51-10:07", helpers.span("9:56-10:03")) == 0
}

test "an outage never adds to what a group is blamed for" (seed: u64) {
  var rng = random.new(seed)
  left = helpers.at("9:40") + rng.below(50)
  came = left + rng.below(8)
  first = helpers.clocks(Span { start: helpers.at("9:00"), end: left })
  second = helpers.clocks(Span { start: came, end: came + 5 + rng.below(60) })
  rush = if rng.below(3) == 0 { " {helpers.clock(came)}".repeat(4) } else { "" }
  moving = "{first} {second}{rush}"

  without_outage = blamed(moving)
  for _ in 0..10 {
    start = helpers.at("9:30") + rng.below(75)
    end = if rng.below(5) == 0 { forever } else { start + 1 + rng.below(25) }
    expect blamed(moving, Span { start, end }) <= without_outage
  }
}
