import ./samples { Spell, date, holidays_from, is_day_off, march }

test "the last day is found by counting days that are neither Fridays nor holidays" (
  offset: u8,
  length: u8,
  spells: [Spell],
) {
  holidays = holidays_from(spells)
  start = march(Int(offset) - 58)
  var day = start, left = Int(length) + 1
  loop {
    if not is_day_off(day, holidays) { left -= 1 }
    if left == 0 { break }
    day = day.plus_days(1) else panic("that's a date")
  }

  expect last_day(start, Int(length) + 1, holidays) == day
}

expect last_day(date("9999-12-01"), 100, []) is none

test "the calendar's first and last working days can be reached" {
  expect last_day(date("0000-01-01"), 1, []) == date("0000-01-01")

  // The very last day is a Friday.
  expect last_day(date("9999-12-30"), 1, []) == date("9999-12-30")
  expect last_day(date("9999-12-30"), 2, []) is none
}

test "a holiday of thousands of years is passed over at once, even if it's entered 20 times" {
  long = Holiday { id: 1, name: "", first: march(2), last: date("9000-01-01") }
  holidays = List.filled(most_holidays, long)
  expect last_day(march(1), 1, holidays) == march(1)
  expect last_day(march(1), 2, holidays) == date("9000-01-02")
}

test "a saved holiday that ends before it begins isn't read" {
  saved = `{"id":1,"name":"Eid","first":"2027-03-08","last":"2027-03-08"}`
  expect json.try_decode<Holiday>(saved)?.last == march(8)
  expect json.try_decode<Holiday>(saved.replace(`08"}`, `07"}`)) is none
}
