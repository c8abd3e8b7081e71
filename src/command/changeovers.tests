// Where meetings are split, and who is blamed for an overrun.
import server/scenarios
import ../main { with_tool }
import ./tool { all_morning, booked, day_of, plugged, shown, write_files }

fn ann_then_bob() -> List<Text> {
  [booked("budget", "09:00-10:00"), booked("design", "10:00-11:00", "Bob")]
}

test "a forgotten laptop neither gets its group blamed nor hides a no-show" with scenarios {
  oak = [booked("budget", "09:00-10:00"), booked("design", "10:00-11:00", "Bob")]
  elm = [
    booked("sales", "09:00-10:00", "Cat", "Elm"),
    booked("hiring", "10:00-11:00", "Dev", "Elm"),
  ]
  laptops = [("Oak", "ann-pc"), ("Elm", "cat-pc")].map(
    ((room, laptop)) => "{room},2027-01-04 09:02,connect,{laptop}\n"
      + "{room},2027-01-04 10:20,disconnect,{laptop}\n"
  )
  hourly = "8:00-12:01/60"

  with_tool(() => {
    left = [day_of("Oak", 4, hourly, "9:00-9:55")]
    write_files(oak, left, laptops[..1])
    expect shown("meetings").rows == ["Oak,2027-01-04 09:00,2027-01-04 10:00,60,budget,Budget,"]
    expect shown("bookings").rows[1].ends_with(",no-show")

    motion = [day_of("Oak", 4, hourly, "9:00-9:55 10:15"), day_of("Elm", 4, hourly, "9:00-10:12")]
    write_files(oak[..] + elm, motion, laptops)
    expect shown("overruns").rows == ["Elm,2027-01-04 10:00,12,Sales,Cat,Hiring,12,weren't seen"]
  })
}

test "a group isn't blamed for the workshop that follows it" with scenarios {
  bookings = [
    booked("budget", "09:00-10:00"),
    booked("workshop", "10:00-17:00", "Bob"),
    booked("sales", "09:00-10:00", "Cat", "Elm"),
    booked("training", "10:00-17:00", "Dev", "Elm"),
  ]
  hourly = "8:00-18:01/60"
  motion = [day_of("Elm", 4, hourly, "9:00-10:29"), day_of("Oak", 4, hourly, "9:00-13:00")]
  with_tool(() => {
    write_files(bookings, motion)
    expect shown("meetings").rows == [
      "Elm,2027-01-04 09:00,2027-01-04 10:29,89,sales,Sales,",
      "Oak,2027-01-04 09:00,2027-01-04 10:00,60,budget,Budget,",
      "Oak,2027-01-04 10:00,2027-01-04 13:00,180,workshop,Workshop,calendar only",
    ]
  })
}

test "two quick plug-ins aren't one long connection" with scenarios {
  laptop = each("pc", "")
  bookings = ann_then_bob() + [
    booked("call", "09:00-10:00", "Cat", "Elm"),
    booked("training", "2027-01-04 to 2027-01-05", "Dan", "Fir"),
  ]
  motion = [
    day_of("Oak", 4, all_morning, "9:00-9:52 10:00-11:00"),
    day_of("Elm", 4, all_morning, "9:00 9:25"),
    day_of("Fir", 4, all_morning, "8:30-8:35 8:55-9:00"),
  ]
  displays = [
    plugged("Oak", 4, "{laptop}@09:05-09:05 {laptop}@10:55-10:55"),
    plugged("Elm", 4, "{laptop}@09:00-09:00 {laptop}@09:25-09:25"),
    plugged("Fir", 4, "{laptop}@08:30-08:45 {laptop}@08:45-09:00"),
  ]
  with_tool(() => {
    write_files(bookings, motion, displays)
    expect shown("meetings").rows == [
      "Fir,2027-01-04 08:30,2027-01-04 09:00,30,training,Training,",
      "Oak,2027-01-04 09:00,2027-01-04 09:52,52,budget,Budget,",
      "Oak,2027-01-04 10:00,2027-01-04 11:00,60,design,Design,lull",
    ]
  })
}

test "a group that came late isn't blamed when the next one sets up early" with scenarios {
  bookings = [booked("budget", "09:30-10:00"), ann_then_bob()[1]]
  motion = [day_of("Oak", 4, all_morning, "9:44-11:00")]
  displays = [plugged("Oak", 4, each("", "pc-17@09:47-11:00", "bob@09:47-11:00"))]
  with_tool(() => {
    write_files(bookings, motion, displays)
    expect shown("overruns").rows == []
    expect shown("bookings").rows.all(row => row.ends_with(",held"))
  })
}

test "a group isn't blamed for minutes with the next organizer's laptop on the display"
    with scenarios {
  motion = [day_of("Oak", 4, all_morning, "9:00-9:35 9:44-11:00")]
  displays = [plugged("Oak", 4, "bob@09:44-11:00")]
  with_tool(() => {
    write_files(ann_then_bob(), motion, displays)
    expect shown("overruns").rows == []
    expect shown("meetings").rows == [
      "Oak,2027-01-04 09:00,2027-01-04 10:00,60,budget,Budget,",
      "Oak,2027-01-04 10:00,2027-01-04 11:00,60,design,Design,new laptop",
    ]
  })
}
