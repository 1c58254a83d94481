test "breaks come out of the shift, and overtime isn't counted" {
  shift = example_shift()
  expect shift.working_minutes() == 465 and shift.overtime_minutes() == 0
  long = Shift { ..shift, minutes: 660 }
  expect long.working_minutes() == 480 and long.overtime_minutes() == 105
}

test "breaks that outlast the shift leave no time" {
  breaks: List<Break> = [
    Break { id: 1, name: "", minutes: 240 },
    Break { id: 2, name: "", minutes: 1 },
  ]
  expect Shift { minutes: 240, breaks, efficiency: 100 }.working_minutes() == 0
}
