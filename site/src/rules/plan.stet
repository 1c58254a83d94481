// The daily plan: what's sewn on each working day, and the holidays and the due date among them.
import time { Date }
import ./estimate { Estimate, finished_just_after, total_after }
import ./pace { work_at }
import ./promise { Share, work_in }
import ./workdays { Holiday, calendar_end, days_worked, is_worked, last_day }

const first_days_listed = 60

// `date` is none after the year 9999, and `share` is none unless it's a learning day.
pub data Day { number: Int, date: Date?, shirts: Int, total: Int, share: Share? }

pub type PlanItem = day(Day) | holiday(Holiday) | due(Date) | left_out(Int)

spec fn shirts_on(number: Int, estimate: Estimate) -> Int {
  total_after(number, estimate) - total_after(number - 1, estimate)
}

// The days' shirts add up to exactly the order, counting any days that the plan leaves out.
pub proof fn days_add_up(estimate: Estimate) {
  claim range_list(1, estimate.days + 1).sum(number => shirts_on(number, estimate))
    == estimate.order.quantity

  totals_add_up(estimate.days, estimate)
  finished_just_after(estimate.days, estimate)
}

proof fn totals_add_up(days: Int, estimate: Estimate) {
  require days >= 0
  claim range_list(1, days + 1).sum(number => shirts_on(number, estimate))
    == total_after(days, estimate)

  if days > 0 { totals_add_up(days - 1, estimate) }
}

// No day has more shirts than any station can make in a normal shift less its breaks.
pub proof fn no_day_is_overfull(number: Int, estimate: Estimate) {
  spec shift = estimate.shift
  spec shirts = shirts_on(number, estimate)
  claim 0 <= shirts <= estimate.shirts_a_day
  claim every station in estimate.line.stations {
    shirts * work_at(estimate.line.factory, station)
      <= station.crew * 60 * min(shift.minutes - shift.breaks.sum(it => it.minutes), 8 * 60)
  }

  spec (day, a_day) = (shift.working_minutes(), estimate.shirts_a_day)
  spec before = work_in(number - 1, estimate.order.learning)
  spec after = work_in(number, estimate.order.learning)
  a_day_at_most(before, after, estimate.filling_minutes, a_day, day)
}

// Rounding the totals down never pushes an extra shirt into a day.
proof fn a_day_at_most(before: Int, after: Int, filling: Int, a_day: Int, day: Int) {
  require before <= after <= before + 100 and a_day >= 1 and day >= 1

  spec earlier = (before * day - 100 * filling) * a_day
  spec later = (after * day - 100 * filling) * a_day
  claim 0 <= later.floor_div(100 * day) - earlier.floor_div(100 * day) <= a_day
}

spec fn is_right(day: Day, estimate: Estimate, start: Int) -> Bool {
  holidays = estimate.order.holidays
  day.shirts == shirts_on(day.number, estimate)
    and day.total == total_after(day.number, estimate)
    and if day.date is some(date) {
      is_worked(date.day_number(), holidays)
        and days_worked(start, date.day_number() + 1, holidays) == day.number
    } else {
      days_worked(start, calendar_end, holidays) < day.number
    }
}

fn day_numbered(number: Int, estimate: Estimate, start: Date) -> Day {
  require number >= 1
  claim result.number == number and is_right(result, estimate, start.day_number())

  total = estimate.shirts_after(number)
  Day {
    number,
    date: last_day(start, number, estimate.order.holidays),
    shirts: total - estimate.shirts_after(number - 1),
    total,
    share: estimate.order.learning.get(number - 1),
  }
}

// The first 60 working days and the last.
pub fn listed_days(estimate: Estimate, start: Date) -> List<Day> {
  claim result.size == min(estimate.days, 61) and result[result.size - 1].number == estimate.days
  claim every at, day in result { at == result.size - 1 or day.number == at + 1 }
  claim every day in result { is_right(day, estimate, start.day_number()) }

  size = min(estimate.days, first_days_listed + 1)
  List.filled_by(size, at => {
    day_numbered(if at == size - 1 { estimate.days } else { at + 1 }, estimate, start)
  })
}

// The items are in the order of their dates, and the due date is at the end of its day.
pub fn daily_plan(estimate: Estimate, start: Date) -> List<PlanItem> {
  days = listed_days(estimate, start)
  var dated = List<(Int, PlanItem)>()
  for at, day in days {
    if day.number > at + 1 {
      first_left_out = last_day(start, at + 1, estimate.order.holidays)
      dated.push((place_of(first_left_out), :left_out(day.number - at - 1)))
    }

    dated.push((place_of(day.date), :day(day)))
  }

  (first, last) = (place_of(days[0].date), place_of(days[days.size - 1].date))
  for holiday in estimate.order.holidays {
    if first < place_of(holiday.first) < last {
      dated.push((place_of(holiday.first), :holiday(holiday)))
    }
  }

  if estimate.order.due is some(due) { dated.push((place_of(due), :due(due))) }
  dated.sorted_by(it => it.0).map(it => it.1)
}

fn place_of(date: Date?) -> Int {
  if date is some(known) { known.day_number() } else { calendar_end }
}
