// The days that are worked, which are neither Fridays nor holidays. A `day` here is a date's day
// number. Nothing steps through the days, since an order or a holiday can last for centuries.
import json { Json }
import time { Date }

pub const most_holidays = 20

// These are the first day of the year 0, and the day after the last of 9999.
pub const calendar_start = -719_528
pub const calendar_end = 2_932_897

pub data Holiday { key id: Int, name: Text, first: Date, last: Date }
  where first.day_number() <= last.day_number()

pub Holiday is Json

pub type Holidays = List<Holiday> where it.size <= most_holidays

// Day 1 is January 2, 1970, which was a Friday.
pub spec fn is_worked(day: Int, holidays: [Holiday]) -> Bool {
  day.floor_mod(7) != 1 and every holiday in holidays {
    not (holiday.first.day_number() <= day <= holiday.last.day_number())
  }
}

pub proof fn fridays_are_off(date: Date) {
  claim is_worked(date.day_number(), []) == (date.weekday() != 5)
}

// The working days from `from` up to but not including `to`, counted one at a time.
pub spec fn days_worked(from: Int, to: Int, holidays: [Holiday]) -> Int {
  decreases max(0, to - from)
  claim result >= 0

  if to <= from { return 0 }
  days_worked(from, to - 1, holidays) + if is_worked(to - 1, holidays) { 1 } else { 0 }
}

// The working days going forward round any three days are as many as those going back.
pub proof fn both_ways_round(a: Int, b: Int, c: Int, holidays: [Holiday]) {
  claim days_worked(a, b, holidays) + days_worked(b, c, holidays) + days_worked(c, a, holidays)
    == days_worked(b, a, holidays) + days_worked(c, b, holidays) + days_worked(a, c, holidays)
}

proof fn around_first_holiday(from: Int, to: Int, holidays: [Holiday]) {
  require not holidays.is_empty()
  decreases max(0, to - from)
  claim days_worked(from, to, holidays)
    == days_worked(from, min(to, holidays[0].first.day_number()), holidays[1..])
      + days_worked(max(from, holidays[0].last.day_number() + 1), to, holidays[1..])

  if from < to { around_first_holiday(from, to - 1, holidays) }
}

// Each holiday cuts the stretch in two, so those that overlap aren't taken off twice.
pub fn count_between(from: Int, to: Int, holidays: [Holiday]) -> Int {
  claim result == days_worked(from, to, holidays)

  if to <= from { return 0 }
  if holidays.is_empty() {
    return to - from - (fridays_before(to) - fridays_before(from))
  }

  proof around_first_holiday(from, to, holidays)
  holiday = holidays[0]
  count_between(from, min(to, holiday.first.day_number()), holidays[1..])
    + count_between(max(from, holiday.last.day_number() + 1), to, holidays[1..])
}

fn fridays_before(day: Int) -> Int { (day + 5).floor_div(7) }

// The working day that has this many before it in the calendar, if there is one.
fn day_at(place: Int, holidays: [Holiday]) -> Date? {
  claim (result is not none) == (0 <= place < days_worked(calendar_start, calendar_end, holidays))
  claim if result is some(day) {
    is_worked(day.day_number(), holidays)
      and days_worked(calendar_start, day.day_number(), holidays) == place
  }

  if not (0 <= place < count_between(calendar_start, calendar_end, holidays)) { return none }
  var low = calendar_start, high = calendar_end
  while high - low > 1 {
    invariant days_worked(calendar_start, low, holidays) <= place
    invariant place < days_worked(calendar_start, high, holidays)

    middle = low + (high - low) / 2
    if count_between(calendar_start, middle, holidays) <= place {
      low = middle
    } else {
      high = middle
    }
  }

  Date.from_day_number(low)
}

// The last of so many working days from `start`. It's none after the year 9999.
pub fn last_day(start: Date, days: Int, holidays: [Holiday]) -> Date? {
  require days >= 1
  claim (result is none) == (days_worked(start.day_number(), calendar_end, holidays) < days)
  claim if result is some(last) {
    is_worked(last.day_number(), holidays)
      and days_worked(start.day_number(), last.day_number() + 1, holidays) == days
  }

  from = start.day_number()
  last = try day_at(count_between(calendar_start, from, holidays) + days - 1, holidays)
  proof counted_from_start(from, last.day_number() + 1, holidays)
  last
}

// The first of so many working days up to and including `end`. It's none before the year 0.
pub fn first_day(end: Date, days: Int, holidays: [Holiday]) -> Date? {
  require days >= 1
  claim (result is none) == (days_worked(calendar_start, end.day_number() + 1, holidays) < days)
  claim if result is some(first) {
    is_worked(first.day_number(), holidays)
      and days_worked(first.day_number(), end.day_number() + 1, holidays) == days
  }

  day_at(count_between(calendar_start, end.day_number() + 1, holidays) - days, holidays)
}

proof fn counted_from_start(from: Int, to: Int, holidays: [Holiday]) {
  require calendar_start <= from and calendar_start <= to
  claim days_worked(from, to, holidays) == max(
    0,
    days_worked(calendar_start, to, holidays) - days_worked(calendar_start, from, holidays),
  )
}

// Does nothing if the list is full, as it may be once another tab has added one.
pub fn add_holiday(edit holidays: Holidays, name: Str, first: Date, last: Date) {
  require first.day_number() <= last.day_number()

  // Holidays are changed and removed by id, so a shared one would take another holiday with it.
  claim if old holidays.size < most_holidays {
    holidays.size == old holidays.size + 1
      and holidays[..holidays.size - 1] == old holidays
      and every other in old holidays { other.id != holidays[holidays.size - 1].id }
  }

  if holidays.size == most_holidays { return }
  id = (holidays.map(it => it.id).max() else 0) + 1
  holidays.push(Holiday { id, name, first, last })
}
