import ./estimate { Order }
import ./promise { Learning }
import ./samples { Spell, date, estimate_for, estimate_in, holidays_from, march, model_days }
import ./shift { Shift }

// Walks the calendar, and notes what each date has.
fn model_plan(estimate: Estimate, start: Date) -> List<PlanItem> {
  (order, days) = (estimate.order, model_days(estimate, start))
  (first, last) = (days[0].0, days[days.size - 1].0)
  var plan = List<PlanItem>(), at = 0
  if order.due is some(due) and due < first { plan.push(:due(due)) }
  for today in first.through(last) {
    if days[at].0 == today {
      (total, before) = (days[at].1, if at == 0 { 0 } else { days[at - 1].1 })
      share = order.learning.get(at)
      at += 1
      if at <= 60 or at == days.size {
        plan.push(:day(Day { number: at, date: today, shirts: total - before, total, share }))
      } else if at == 61 {
        plan.push(:left_out(days.size - 61))
      }
    }

    for holiday in order.holidays {
      if holiday.first == today { plan.push(:holiday(holiday)) }
    }

    if order.due == today { plan.push(:due(today)) }
  }

  if order.due is some(due) and due > last { plan.push(:due(due)) }
  plan
}

test "the plan is what's found by walking the calendar" (
  size: u16,
  starts: u8,
  ends: u8?,
  spells: [Spell],
  learning: Learning,
  shift: Shift,
) {
  order = Order {
    name: "",
    quantity: Int(size) % 30_000 + 1,
    day_rate: 18,
    holidays: holidays_from(spells),
    learning,
    due: ends.map(it => march(Int(it) % 130 - 10)),
  }

  estimate = estimate_in(shift, order) else return
  start = march(Int(starts) % 40)
  expect daily_plan(estimate, start) == model_plan(estimate, start)
}

test "days are left out only past the 61st, and what falls among them is still named" {
  days = each(59..=63)
  holidays = [Holiday { id: 1, name: "", first: march(71), last: march(72) }].list()
  order = Order {
    name: "",
    quantity: 360 * (days - 1),
    day_rate: 18,
    holidays,
    due: march(each(69..77)),
  }

  estimate = estimate_for(order)
  plan = daily_plan(estimate, march(1))
  expect estimate.days == days and plan == model_plan(estimate, march(1))
  expect plan.any(it => it is :left_out(_)) == (days > 61)
}

test "days after the year 9999 have no date, and stay in order" {
  order = Order { name: "", quantity: 1000, day_rate: 18 }
  estimate = estimate_for(order)
  days = daily_plan(estimate, date("9999-12-30"))
    .filter_map(it => if it is :day(day) { some(day) } else { none })
  expect days.map(it => it.total) == [340, 700, 1000]
  expect days.map(it => it.date is none) == [false, true, true]
}
