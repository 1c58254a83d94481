// The daily plan: what's sewn on each working day, and the holidays and the due date among them.
import time { Date }
import ./estimate { Estimate, total_after }
import ./promise { Share }
import ./workdays { Holiday, calendar_end, last_day }

const first_days_listed = 60

// `date` is none after the year 9999, and `share` is none unless it's a learning day.
pub data Day { number: Int, date: Date?, shirts: Int, total: Int, share: Share? }

pub type Entry = day(Day) | holiday(Holiday) | due(Date) | left_out(Int)

fn day_numbered(number: Int, estimate: Estimate, start: Date) -> Day {
  require number >= 1

  total = estimate.shirts_after(number)
  Day {
    number,
    date: last_day(start, number, estimate.order.holidays),
    shirts: total - estimate.shirts_after(number - 1),
    total,
    share: estimate.order.learning.get(number - 1),
  }
}

// The first 60 working days and the last.
pub fn listed_days(estimate: Estimate, start: Date) -> List<Day> {
  size = min(estimate.days, first_days_listed + 1)
  List.filled_by(size, at => {
    day_numbered(if at == size - 1 { estimate.days } else { at + 1 }, estimate, start)
  })
}

// The entries are in the order of their dates, and the due date is at the end of its day.
pub fn daily_plan(estimate: Estimate, start: Date) -> List<Entry> {
  days = listed_days(estimate, start)
  var dated = List<(Int, Entry)>()
  for at, day in days {
    if day.number > at + 1 {
      first_left_out = last_day(start, at + 1, estimate.order.holidays)
      dated.push((place_of(first_left_out), :left_out(day.number - at - 1)))
    }

    dated.push((place_of(day.date), :day(day)))
  }

  (first, last) = (place_of(days[0].date), place_of(days[days.size - 1].date))
  for holiday in estimate.order.holidays {
    if first < place_of(holiday.first) < last {
      dated.push((place_of(holiday.first), :holiday(holiday)))
    }
  }

  if estimate.order.due is some(due) { dated.push((place_of(due), :due(due))) }
  dated.sorted_by(it => it.0).map(it => it.1)
}

fn place_of(date: Date?) -> Int {
  if date is some(known) { known.day_number() } else { calendar_end }
}
