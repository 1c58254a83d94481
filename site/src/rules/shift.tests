test "breaks come out of the shift, and overtime isn't counted" {
  shift = example_shift()
  expect shift.working_minutes() == 465 and shift.overtime_minutes() == 0
  long = Shift { ..shift, minutes: 660 }
  expect long.working_minutes() == 480 and long.overtime_minutes() == 105
}

test "breaks that outlast the shift leave no time" {
  breaks: List<Break> = [
    Break { id: 1, name: "", minutes: 240 },
    Break { id: 2, name: "", minutes: 1 },
  ]
  expect Shift { minutes: 240, breaks, efficiency: 100 }.working_minutes() == 0
}

test "the last day is found by counting days that aren't Fridays" (offset: u8, length: u8) {
  start = time.Date.of(2027, 1, 1)?.plus_days(offset) else panic("that's a date")
  var day = start, left = Int(length) + 1
  loop {
    if day.weekday() != 5 { left -= 1 }
    if left == 0 { break }
    day = day.plus_days(1) else panic("that's a date")
  }

  expect last_day(start, Int(length) + 1) == day
}

expect last_day(time.Date.of(9999, 12, 1) else panic("that's a date"), 100) is none
