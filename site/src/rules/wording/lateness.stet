// What's said of an order that has a due date.
import time { Date }
import ../deadline { Deadline }

pub fn deadline_headline(deadline: Deadline) -> Text {
  days = deadline.spare_days.abs().with_noun("working day", "working days")
  if deadline.is_late() { return "The order is {days} late." }
  "The order is on time, with {if deadline.spare_days == 0 { "no working days" } else { days }} to spare."
}

pub fn deadline_details(deadline: Deadline, show: fn(Date) -> Text) -> Text {
  shirts = deadline.shirts_sewn
  sewn = if shirts == 0 { "no shirts" } else { shirts.with_noun("shirt", "shirts") }
  progress = if deadline.is_late() { ", with {sewn} sewn by then" } else { "" }
  start = if deadline.latest_start is some(day) { show(day) } else { "before the year 1" }
  "It’s due on {show(deadline.due)}{progress}. The latest start that meets the date is {start}."
}
