// How an order stands against its due date.
import time { Date }
import ./estimate { Estimate, makes_order, total_after }
import ./workdays { count_between, days_worked, first_day, is_worked }

// Only this file can make a Deadline, and only `deadline_for` does.
pub type Deadline {
  pub readonly due: Date,
  pub readonly spare_days: Int,  // It's negative for an order that's late.
  pub readonly shirts_sewn: Int,
  pub readonly latest_start: Date?,  // It's none before the year 0.
}

pub fn Deadline.is_late(self) -> Bool { @spare_days < 0 }

// Returns none if the order has no due date.
pub fn deadline_for(estimate: Estimate, start: Date) -> Deadline? {
  due = try estimate.order.due
  holidays = estimate.order.holidays
  (from, to) = (start.day_number(), due.day_number() + 1)
  available = count_between(from, to, holidays)

  // If sewing starts after the due date, the working days between them are late ones too.
  Deadline {
    due,
    spare_days: available - count_between(to, from, holidays) - estimate.days,
    shirts_sewn: estimate.shirts_after(available),
    latest_start: first_day(due, estimate.days, holidays),
  }
}
