// Where meetings are split, and who is blamed for an overrun.
import server/scenarios
import ../main { with_tool }
import ./tool { all_morning, booked, day_of, plugged, shown, working_day, write_files }

fn ann_then_bob() -> List<Text> {
  [booked("budget", "09:00-10:00"), booked("design", "10:00-11:00", "Bob")]
}

test "a forgotten laptop neither gets its group blamed nor hides a no-show" with scenarios {
  oak = [booked("budget", "09:00-10:00"), booked("design", "10:00-11:00", "Bob")]
  elm = [
    booked("sales", "09:00-10:00", "Cat", "Elm"),
    booked("hiring", "10:00-11:00", "Dev", "Elm"),
  ]
  laptops = [("Oak", "ann-pc"), ("Elm", "cat-pc")].map(
    ((room, laptop)) => "{room},2027-01-04 09:02,connect,{laptop}\n"
      + "{room},2027-01-04 10:20,disconnect,{laptop}\n"
  )
  hourly = "8:00-12:01/60"

  with_tool(() => {
    left = [day_of("Oak", 4, hourly, "9:00-9:55")]
    write_files(oak, left, laptops[..1])
    expect shown("meetings").rows == ["Oak,2027-01-04 09:00,2027-01-04 10:00,60,budget,Budget,"]
    expect shown("bookings").rows[1].ends_with(",no-show")

    motion = [day_of("Oak", 4, hourly, "9:00-9:55 10:15"), day_of("Elm", 4, hourly, "9:00-10:12")]
    write_files(oak[..] + elm, motion, laptops)
    expect shown("overruns").rows == ["Elm,2027-01-04 10:00,12,Sales,Cat,Hiring,12,weren't seen"]
  })
}

test "a group isn't blamed for the workshop that follows it" with scenarios {
  bookings = [
    booked("budget", "09:00-10:00"),
    booked("workshop", "10:00-17:00", "Bob"),
    booked("sales", "09:00-10:00", "Cat", "Elm"),
    booked("training", "10:00-17:00", "Dev", "Elm"),
  ]
  hourly = "8:00-18:01/60"
  motion = [day_of("Elm", 4, hourly, "9:00-10:29"), day_of("Oak", 4, hourly, "9:00-13:00")]
  with_tool(() => {
    write_files(bookings, motion)
    expect shown("meetings").rows == [
      "Elm,2027-01-04 09:00,2027-01-04 10:29,89,sales,Sales,",
      "Oak,2027-01-04 09:00,2027-01-04 10:00,60,budget,Budget,",
      "Oak,2027-01-04 10:00,2027-01-04 13:00,180,workshop,Workshop,calendar only",
    ]
  })
}

test "two quick plug-ins aren't one long connection" with scenarios {
  laptop = each("pc", "")
  bookings = ann_then_bob() + [
    booked("call", "09:00-10:00", "Cat", "Elm"),
    booked("training", "2027-01-04 to 2027-01-05", "Dan", "Fir"),
  ]
  motion = [
    day_of("Oak", 4, all_morning, "9:00-9:52 10:00-11:00"),
    day_of("Elm", 4, all_morning, "9:00 9:25"),
    day_of("Fir", 4, all_morning, "8:30-8:35 8:55-9:00"),
  ]
  displays = [
    plugged("Oak", 4, "{laptop}@09:05-09:05 {laptop}@10:55-10:55"),
    plugged("Elm", 4, "{laptop}@09:00-09:00 {laptop}@09:25-09:25"),
    plugged("Fir", 4, "{laptop}@08:30-08:45 {laptop}@08:45-09:00"),
  ]
  with_tool(() => {
    write_files(bookings, motion, displays)
    expect shown("meetings").rows == [
      "Fir,2027-01-04 08:30,2027-01-04 09:00,30,training,Training,",
      "Oak,2027-01-04 09:00,2027-01-04 09:52,52,budget,Budget,",
      "Oak,2027-01-04 10:00,2027-01-04 11:00,60,design,Design,lull",
    ]
  })
}

test "a group that came late isn't blamed when the next one sets up early" with scenarios {
  bookings = [booked("budget", "09:30-10:00"), ann_then_bob()[1]]
  motion = [day_of("Oak", 4, all_morning, "9:44-11:00")]
  displays = [plugged("Oak", 4, each("", "pc-17@09:47-11:00", "bob@09:47-11:00"))]
  with_tool(() => {
    write_files(bookings, motion, displays)
    expect shown("overruns").rows == []
    expect shown("bookings").rows.all(row => row.ends_with(",held"))
  })
}

test "a group isn't blamed for minutes with the next organizer's laptop on the display"
    with scenarios {
  motion = [day_of("Oak", 4, all_morning, "9:00-9:35 9:44-11:00")]
  displays = [plugged("Oak", 4, "bob@09:44-11:00")]
  with_tool(() => {
    write_files(ann_then_bob(), motion, displays)
    expect shown("overruns").rows == []
    expect shown("meetings").rows == [
      "Oak,2027-01-04 09:00,2027-01-04 10:00,60,budget,Budget,",
      "Oak,2027-01-04 10:00,2027-01-04 11:00,60,design,Design,new laptop",
    ]
  })
}

test "each split is listed with its signs" with scenarios {
  var bookings = List<Text>()
  for (letter, room) in [("a", "Ash"), ("e", "Elm"), ("f", "Fir"), ("o", "Oak")] {
    bookings.push(booked("{letter}1", "09:00-10:00", "Ann", room))
    bookings.push(booked("{letter}2", "10:00-11:00", "Bob", room))
  }

  motion = [
    day_of("Ash", 4, working_day, "9:00-11:00 10:12 10:12 10:12"),
    day_of("Elm", 4, working_day, "9:00-11:00"),
    day_of("Fir", 4, working_day, "9:00-10:20 10:26-11:00"),
    "Fir,2027-01-04 10:20,offline\nFir,2027-01-04 10:25,online\n",
    day_of("Oak", 4, working_day, "9:00-10:10 10:14-11:00"),
  ]
  displays = [
    plugged("Elm", 4, "pc-1@09:02-10:40"),
    plugged("Oak", 4, "pc-2@09:02-10:08 pc-3@10:16-10:58"),
  ]
  with_tool(() => {
    write_files(bookings, motion, displays)
    expect shown("meetings").rows == [
      "Ash,2027-01-04 09:00,2027-01-04 10:12,72,a1,A1,",
      "Elm,2027-01-04 09:00,2027-01-04 10:40,100,e1,E1,",
      "Fir,2027-01-04 09:00,2027-01-04 10:00,60,f1,F1,",
      "Oak,2027-01-04 09:00,2027-01-04 10:10,70,o1,O1,",
      "Fir,2027-01-04 10:00,2027-01-04 11:00,60,f2,F2,sensors offline",
      "Ash,2027-01-04 10:12,2027-01-04 11:00,48,a2,A2,rush of motion",
      `Oak,2027-01-04 10:14,2027-01-04 11:00,46,o2,O2,"new laptop, lull"`,
      "Elm,2027-01-04 10:40,2027-01-04 11:00,20,e2,E2,laptop unplugged",
    ]
  })
}

test "the next organizer's laptop ends each meeting before, even one that moved there"
    with scenarios {
  bookings = ann_then_bob() + [
    booked("early", "08:00-09:00", "Zed"),
    booked("sales", "09:00-10:00", "Cat", "Fir"),
    booked("hiring", "10:00-11:00", "Dev", "Elm"),
  ]
  motion = [
    day_of("Elm", 4, working_day, "9:00-10:12"),
    day_of("Fir", 4, working_day),
    day_of("Oak", 4, working_day, "8:00-11:00"),
  ]
  displays = [
    plugged("Oak", 4, "bob@08:30-11:00"),
    plugged("Elm", 4, "cat@09:00-09:40 dev@09:44-10:10"),
  ]
  with_tool(() => {
    write_files(bookings, motion, displays)
    expect shown("meetings").rows == [
      "Oak,2027-01-04 08:00,2027-01-04 09:00,60,early,Early,",
      "Elm,2027-01-04 09:00,2027-01-04 10:00,60,sales,Sales,",
      "Oak,2027-01-04 09:00,2027-01-04 10:00,60,budget,Budget,new laptop",
      "Elm,2027-01-04 10:00,2027-01-04 10:12,12,hiring,Hiring,new laptop",
      "Oak,2027-01-04 10:00,2027-01-04 11:00,60,design,Design,new laptop",
    ]
  })
}

test "an overrun has a row for each group, which loses nothing once its laptop is on"
    with scenarios {
  bookings = [
    booked("budget", "08:30-09:00", "Ann", "Elm"),
    booked("design", "09:00-09:30", "Bob", "Elm"),
    booked("sales", "09:30-10:30", "Cat", "Elm"),
    booked("plan", "11:30-12:00", "Dev"),
    booked("retro", "12:00-13:00", "Eve"),
    booked("retro", "15:00-16:00", "Eve", changes: "confirmed@12:04"),
  ]
  motion = [
    day_of("Elm", 4, working_day, "8:30-9:42 9:46-10:30"),
    day_of("Oak", 4, working_day, "11:30-12:15"),
  ]
  displays = [plugged("Elm", 4, "ann@08:31-09:41"), plugged("Oak", 4, "EVE@12:12-12:14")]
  with_tool(() => {
    write_files(bookings, motion, displays)
    expect shown("overruns").rows == [
      "Elm,2027-01-04 09:00,42,Budget,Ann,Design,30,weren't seen",
      "Elm,2027-01-04 09:00,42,Budget,Ann,Sales,12,started late",
      "Oak,2027-01-04 12:00,15,Plan,Dev,Retro,12,rebooked",
    ]
  })
}
