test "hours are a day or a range in any case, and two times" {
  expect Hours.read("Mon-Fri 08:00-18:00") == Hours { first: 0, last: 4, start: 480, end: 1080 }
  expect Hours.read("sUN-thu 00:00-24:00") == Hours { first: 6, last: 3, start: 0, end: 1440 }
  expect Hours.read(" SAT  9:59-10:00") == Hours { first: 5, last: 5, start: 599, end: 600 }
}

test "anything else is refused" {
  expect Hours.read(
    each(
      "",
      "Mon",
      "08:00-18:00",
      "Mon 08:00",
      "Mon 08:00-",
      "Mon- 08:00-18:00",
      "-Fri 08:00-18:00",
      "Mon-Wed-Fri 08:00-18:00",
      "Mon,Tue 08:00-18:00",
      "Mo 08:00-18:00",
      "Mon 08:00-18:00 Tue",
      "Mon 18:00-08:00",
      "Mon 08:00-08:00",
      "Mon 08:00-00:00",
      "Mon 24:00-24:00",
      "Mon 08:00-24:01",
      "Mon 08:60-18:00",
      "Mon 8-18",
      "Mon 08:0-18:00",
      "Mon :00-18:00",
      "Mon +8:00-18:00",
      "Mon 08:00-12:00-18:00",
      "Mon 08:00:00-18:00:00",
      "Mon 08:00-999999999999999999:00",
    )
  ) is none
}

test "hours read back as they're written" (hours: Hours) { expect Hours.read("{hours}") == hours }
