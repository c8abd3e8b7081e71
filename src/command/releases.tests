// Bookings that a room's panel released, and slots that were canceled late.
import server/scenarios { CommandResult }
import ../main { with_tool }
import ./tool { all_morning, booked, day_of, plugged, run, shown, working_day, write_files }

// Returns a series that's released on each day from the 4th to the 8th.
fn released_all_week() -> List<Text> {
  [4, 5, 6, 7, 8].map(
    day => booked(
      "s{day - 3}",
      "09:00-09:30",
      day: day,
      series: "sync",
      changes: "confirmed released@09:10",
    )
  )
}

test "a released booking counts against its series, though none of it is booked" with scenarios {
  bookings = [
    booked("s1", "09:00-09:30", series: "sync"),
    booked("s2", "09:00-09:30", day: 5, series: "sync", changes: "confirmed released@09:10"),
    booked("s3", "09:00-09:30", day: 6, series: "sync", changes: "confirmed Released@09:10"),
    booked("s4", "09:00-09:30", day: 7, series: "sync"),
    booked("s5", "09:00-09:30", day: 8, series: "sync"),
  ]
  motion = [4, 5, 6, 7].map(
    day => day_of("Oak", day, "8:00-12:01/120", if day == 4 { "9:00-9:30" } else { "" })
  )
  with_tool(() => {
    write_files(bookings, motion)
    expect run("--zone UTC --max-silence 24h") == CommandResult {
      stdout: """
          Summary
          2027-01-04 08:00 to 2027-01-07 12:01  Count
          Meetings with a booking                   1
          Walk-ins                                  0
          Bookings: held                            1
          Bookings: held in another room            0
          Bookings: room was taken                  0
          Bookings: no-show                         3
          Bookings: unclear                         0
          Bookings: sensors offline                 0
          Bookings: outside the logs                1
          Bookings: canceled                        0

          Minutes in each room
          Room  Booked, used  Unbooked, used  Booked, empty  Booked, offline  Free
          Oak             30               0             30                0  4501

          Overruns that displaced the next group: none

          Moves to other rooms: none

          Series that appear to be abandoned
          Series  Title  Organizer  Room  Last met          No-shows  Not judged  Upcoming  Minutes to free
          sync    S4     Ann        Oak   2027-01-04 09:00         3           0         1               30

          """,
    }
  })
}

test "neither looks nor meetings from the release on hide a no-show" with scenarios {
  bookings = [
    booked("a", "09:00-09:30", changes: "confirmed released@09:10:40"),
    booked("b", "10:00-11:00", changes: "confirmed released@10:10"),
    booked("c", "11:00-12:00", changes: "confirmed released@11:10"),
    booked("d", "11:15-11:45", "Bo", changes: "confirmed@11:12"),
  ]
  motion = [day_of("Oak", 4, "8:00-12:01/120 13:00", "9:10-9:30 10:02 10:20 10:40 11:15-11:45")]
  with_tool(() => {
    write_files(bookings, motion)
    expect shown("bookings").rows == [
      "a,A,Oak,2027-01-04 09:00,30,0,no-show",
      "b,B,Oak,2027-01-04 10:00,60,0,no-show",
      "c,C,Oak,2027-01-04 11:00,60,0,no-show",
      "d,D,Oak,2027-01-04 11:15,30,30,held",
    ]
  })
}

test "a group that forgot to check in has met, and clears its series" with scenarios {
  motion = [4, 5, 6, 7, 8].map(
    day => day_of("Oak", day, "8:00-12:01/120", if day == 7 { "9:09-9:30" } else { "" })
  )
  with_tool(() => {
    write_files(released_all_week(), motion)
    expect run("--zone UTC --max-silence 24h --show bookings --show abandoned") == CommandResult {
      stdout: """
          Bookings
          Booking  Title  Room  Start             Booked  Used  Outcome
          s1       S1     Oak   2027-01-04 09:00      30     0  no-show
          s2       S2     Oak   2027-01-05 09:00      30     0  no-show
          s3       S3     Oak   2027-01-06 09:00      30     0  no-show
          s4       S4     Oak   2027-01-07 09:00      30     0  canceled
          s5       S5     Oak   2027-01-08 09:00      30     0  no-show

          Series that appear to be abandoned: none

          """,
    }
  })
}

test "a release in an outage isn't judged, and one after the logs frees nothing" with scenarios {
  motion =
    [4, 5, 6, 7].map(day => day_of("Oak", day, if day == 7 { "12:00" } else { "8:00 10:00" }))
  with_tool(() => {
    write_files(released_all_week(), motion)
    expect shown("bookings").rows[3..] == [
      "s4,S4,Oak,2027-01-07 09:00,30,0,sensors offline",
      "s5,S5,Oak,2027-01-08 09:00,30,0,outside the logs",
    ]
    expect shown("abandoned").rows == ["sync,S3,Ann,Oak,not in the logs,3,1,0,0"]
  })
}

test "an early release, or one after a meeting in the slot, is a cancellation" with scenarios {
  bookings = [
    booked("a", "08:30-09:00", changes: "confirmed released@08:00"),
    booked("b", "09:00-09:30", changes: "confirmed released@09:00:59"),
    booked("c", "09:30-10:00", changes: "confirmed released@09:31"),
    booked("d", "10:30-11:00", changes: "confirmed released@10:40"),
    booked("e", "11:30-12:00", changes: "confirmed released@11:40"),
    booked("f", "12:30-13:00", changes: "confirmed released@13:30"),
  ]
  motion = [day_of("Oak", 4, "8:00-14:01/120", "10:10-10:30 11:10-11:31 13:05-13:25")]
  with_tool(() => {
    write_files(bookings, motion)
    expect shown("bookings").rows == [
      "a,A,Oak,2027-01-04 08:30,30,0,canceled",
      "b,B,Oak,2027-01-04 09:00,30,0,canceled",
      "c,C,Oak,2027-01-04 09:30,30,0,no-show",
      "d,D,Oak,2027-01-04 10:30,30,0,no-show",
      "e,E,Oak,2027-01-04 11:30,30,0,canceled",
      "f,F,Oak,2027-01-04 12:30,30,0,no-show",
    ]
  })
}

test "the rows since a booking last stood say whether it was released" with scenarios {
  bookings = [
    booked("a", "08:30-09:00", changes: "confirmed released@08:40 canceled@11:00"),
    booked("b", "09:00-09:30", changes: "confirmed released@09:10 canceled@08:00"),
    booked("c", "09:30-10:00", changes: "canceled@09:40 released@09:40"),
    booked("d", "10:00-10:30", changes: "confirmed released@10:10 confirmed@10:11"),
    booked("e", "11:00-11:30", changes: "canceled@08:00 confirmed@08:30 released@11:10"),
    booked("f", "12:00-12:30", changes: "released@12:10 confirmed@12:10"),
    booked("g", "13:00-13:30", changes: "released@13:25 confirmed released@13:10"),
  ]
  motion = [day_of("Oak", 4, "8:00-14:01/120", "10:12-10:30 13:12-13:30")]
  with_tool(() => {
    write_files(bookings, motion)
    expect shown("bookings").rows == [
      "a,A,Oak,2027-01-04 08:30,30,0,canceled",
      "b,B,Oak,2027-01-04 09:00,30,0,canceled",
      "c,C,Oak,2027-01-04 09:30,30,0,canceled",
      "d,D,Oak,2027-01-04 10:00,30,18,held",
      "e,E,Oak,2027-01-04 11:00,30,0,no-show",
      "f,F,Oak,2027-01-04 12:00,30,0,no-show",
      "g,G,Oak,2027-01-04 13:00,30,0,no-show",
    ]
  })
}

test "a booking that's released during an overrun was displaced, and is canceled" with scenarios {
  bookings = [
    booked("budget", "09:00-09:30", "Bo"),
    booked("sync", "09:30-10:30", changes: "confirmed released@09:40"),
  ]
  with_tool(() => {
    write_files(bookings, [day_of("Oak", 4, "8:00-12:01/120", "9:00-9:44")])
    expect run("--zone UTC --show bookings --show overruns") == CommandResult {
      stdout: """
          Bookings
          Booking  Title   Room  Start             Booked  Used  Outcome
          budget   Budget  Oak   2027-01-04 09:00      30    44  held
          sync     Sync    Oak   2027-01-04 09:30      60     0  canceled

          Overruns that displaced the next group
          Room  Due out           Over  Meeting  Organizer  Displaced  Lost  What they did
          Oak   2027-01-04 09:30    14  Budget   Bo         Sync         14  canceled

          """,
    }
  })
}

test "a released group's meeting isn't given to another by its timing" with scenarios {
  series = [4, 5, 6, 7].map(day => booked("s{day}", "10:00-11:00", "Cat", "Elm", day, "sync"))
  bookings = series + [
    booked("s7", "10:00-11:00", "Cat", "Elm", day: 7, series: "sync", changes: "released@10:10"),
    booked("budget", "09:00-10:00", day: 7),
    booked("design", "10:00-11:00", "Bob", day: 7),
  ]
  motion = [4, 5, 6].map(day => day_of("Elm", day, all_morning))
    + [day_of("Elm", 7, all_morning, "10:00-11:00"), day_of("Oak", 7, all_morning, "9:00-10:08")]
  displays = [plugged("Elm", 7, each("", "cat@10:00-11:00"))]
  with_tool(() => {
    write_files(bookings, motion, displays)
    expect shown("abandoned").rows == []
    expect shown("overruns").rows == ["Oak,2027-01-07 10:00,8,Budget,Ann,Design,8,weren't seen"]
  })
}

test "a group isn't blamed for the next one, which forgot to check in" with scenarios {
  bookings = [
    booked("budget", "09:00-10:00"),
    booked("workshop", "10:00-13:00", "Bob", changes: "confirmed released@10:10"),
  ]
  motion = [day_of("Oak", 4, all_morning, "9:00-13:00")]
  with_tool(() => {
    write_files(bookings, motion)
    expect shown("overruns").rows == []
    expect shown("meetings").rows == [
      "Oak,2027-01-04 09:00,2027-01-04 10:00,60,budget,Budget,",
      `"Oak","2027-01-04 10:00","2027-01-04 13:00","180","","(walk-in)","calendar only"`,
    ]
  })
}

test "short use of a canceled slot, or any of one canceled early, is an overrun" with scenarios {
  var bookings = List<Text>(), motion = List<Text>()
  for (room, change, moving) in [
    ("Elm", "canceled@10:10", "9:00-10:40"),
    ("Fir", "released@10:10", "9:00-10:25"),
    ("Oak", "canceled@09:30", "9:00-11:00"),
  ] {
    bookings.push(booked("{room}1", "09:00-10:00", "Ann", room))
    bookings.push(booked("{room}2", "10:00-11:00", "Bob", room, changes: "confirmed {change}"))
    motion.push(day_of(room, 4, all_morning, moving))
  }

  with_tool(() => {
    write_files(bookings, motion)
    expect shown("meetings").rows == [
      "Elm,2027-01-04 09:00,2027-01-04 10:00,60,Elm1,Elm1,",
      "Fir,2027-01-04 09:00,2027-01-04 10:25,85,Fir1,Fir1,",
      "Oak,2027-01-04 09:00,2027-01-04 11:00,120,Oak1,Oak1,",
      `"Elm","2027-01-04 10:00","2027-01-04 10:40","40","","(walk-in)","calendar only"`,
    ]
  })
}

test "a released slot splits the use even if it's booked again, but one that was moved doesn't"
    with scenarios {
  bookings = [
    booked("e1", "09:00-10:00", "Ann", "Elm"),
    booked("e2", "10:00-11:00", "Bob", "Elm", changes: "confirmed released@10:10"),
    booked("e2", "15:00-16:00", "Bob", "Elm", changes: "confirmed@12:00"),
    booked("f1", "09:00-10:00", "Ann", "Fir"),
    booked("f2", "10:00-11:00", "Bob", "Fir"),
    booked("f2", "15:00-16:00", "Bob", "Fir", changes: "confirmed@10:10"),
    booked("o1", "09:00-10:00"),
    booked("o2", "10:00-11:00", "Bob", changes: "confirmed released@10:10"),
    booked("o3", "10:12-11:00", "Cat", changes: "confirmed@10:12"),
  ]
  motion = ["Elm", "Fir", "Oak"].map(room => day_of(room, 4, working_day, "9:00-10:45"))
  with_tool(() => {
    write_files(bookings, motion)
    expect shown("meetings").rows == [
      "Elm,2027-01-04 09:00,2027-01-04 10:00,60,e1,E1,",
      "Fir,2027-01-04 09:00,2027-01-04 10:45,105,f1,F1,",
      "Oak,2027-01-04 09:00,2027-01-04 10:00,60,o1,O1,",
      `"Elm","2027-01-04 10:00","2027-01-04 10:45","45","","(walk-in)","calendar only"`,
      "Oak,2027-01-04 10:00,2027-01-04 10:45,45,o3,O3,calendar only",
    ]
  })
}
