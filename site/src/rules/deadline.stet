// How an order stands against its due date.
import time { Date }
import ./estimate { Estimate, finished_just_after, total_after }
import ./workdays {
  both_ways_round, calendar_start, count_between, days_worked, first_day, is_worked, last_day,
}

// Only this file can make a Deadline, and only `deadline_for` does.
pub type Deadline {
  pub readonly due: Date,
  pub readonly spare_days: Int,  // It's negative for an order that's late.
  pub readonly shirts_sewn: Int,
  pub readonly latest_start: Date?,  // It's none before the year 0.
}

pub fn Deadline.is_late(self) -> Bool { @spare_days < 0 }

spec fn is_right(deadline: Deadline, estimate: Estimate, start: Int) -> Bool {
  (order, end) = (estimate.order, deadline.due.day_number() + 1)
  sewn = total_after(days_worked(start, end, order.holidays), estimate)
  order.due == deadline.due
    and deadline.shirts_sewn == sewn
    // Nobody is told that it's on time while a shirt is still to be sewn, or that it's late if not.
    and deadline.is_late() == (sewn < order.quantity)
    // The latest start is a working day that leaves just the days needed, so any later one is
    // short.
    and if deadline.latest_start is some(latest) {
      is_worked(latest.day_number(), order.holidays)
        and days_worked(latest.day_number(), end, order.holidays) == estimate.days
    } else {
      days_worked(calendar_start, end, order.holidays) < estimate.days
    }
}

// Returns none if the order has no due date.
pub fn deadline_for(estimate: Estimate, start: Date) -> Deadline? {
  claim (result is none) == (estimate.order.due is none)
  claim if result is some(deadline) { is_right(deadline, estimate, start.day_number()) }

  // Whichever day sewing ends on, the order is late just if that's after the due date. The days to
  // spare, or the days late, are the working days between the two.
  claim if result is some(deadline)
      and last_day(start, estimate.days, estimate.order.holidays) returns some(last) {
    (after_last, after_due) = (last.day_number() + 1, deadline.due.day_number() + 1)
    deadline.is_late() == (after_last > after_due)
      and deadline.spare_days
        == days_worked(after_last, after_due, estimate.order.holidays)
          - days_worked(after_due, after_last, estimate.order.holidays)
  }

  due = try estimate.order.due
  holidays = estimate.order.holidays
  (from, to) = (start.day_number(), due.day_number() + 1)
  available = count_between(from, to, holidays)
  proof finished_just_after(available, estimate)
  prove every end: Int {
    days_worked(from, end, holidays)
        + days_worked(end, to, holidays)
        + days_worked(to, from, holidays)
      == days_worked(end, from, holidays)
        + days_worked(to, end, holidays)
        + days_worked(from, to, holidays)
  } by {
    both_ways_round(from, end, to, holidays)
  }

  // If sewing starts after the due date, the working days between them are late ones too.
  Deadline {
    due,
    spare_days: available - count_between(to, from, holidays) - estimate.days,
    shirts_sewn: estimate.shirts_after(available),
    latest_start: first_day(due, estimate.days, holidays),
  }
}
