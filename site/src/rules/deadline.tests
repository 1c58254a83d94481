import ./estimate { Order }
import ./promise { Learning }
import ./samples {
  Spell, date, estimate_for, holidays_from, is_day_off, march, model_days, plain_order,
}

fn working_days(after: Date, through: Date, order: Order) -> Int {
  after.through(through).count(day => day != after and not is_day_off(day, order.holidays))
}

test "a deadline is what's found by sewing a day at a time" (
  size: u16,
  starts: u8,
  ends: u8,
  spells: [Spell],
  learning: Learning,
) {
  (start, due) = (march(Int(starts) % 40), march(Int(ends) % 90 - 10))
  quantity = Int(size) % 9000 + 1
  order = Order { name: "", quantity, day_rate: 18, holidays: holidays_from(spells), learning, due }
  estimate = estimate_for(order)
  deadline = deadline_for(estimate, start) else panic("there's a due date")

  days = model_days(estimate, start)
  last = days[days.size - 1].0
  expect days.size == estimate.days
  expect deadline.is_late() == (last > due)
  expect deadline.spare_days == working_days(last, due, order) - working_days(due, last, order)
  expect deadline.shirts_sewn == (days.last_where(((day, _)) => day <= due)?.1 else 0)

  latest = deadline.latest_start else panic("that's a date")
  a_day_later = latest.plus_days(1) else panic("that's a date")
  expect not is_day_off(latest, order.holidays)
  expect model_days(estimate, latest).all(((day, _)) => day <= due)
  expect model_days(estimate, a_day_later).any(((day, _)) => day > due)
}

test "an order that runs off either end of the calendar is still found to be late" {
  (first, near_last, last) = (date("0000-01-01"), date("9999-12-30"), date("9999-12-31"))
  too_soon = deadline_for(estimate_for(Order { ..plain_order, due: first }), march(1))
  expect too_soon?.is_late() == true and too_soon?.latest_start is none

  // The order takes 34 days, and has one.
  too_long = deadline_for(estimate_for(Order { ..plain_order, due: last }), near_last)
  expect too_long?.spare_days == -33 and too_long?.shirts_sewn == 340
}
