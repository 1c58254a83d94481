// How the sheet says that its figures were worked out.
import time { Date }
import ../estimate { Estimate }
import ../promise { Share }
import ../shift { Shift }
import ../workdays { Holiday }
import ./formats { from_thousandths, hours, listed, seconds_each }

// The steps from the shift to the cost, for a buyer who wants to check them.
pub fn steps_to_cost(estimate: Estimate, show: fn(Date) -> Text) -> List<Text> {
  (shift, order) = (estimate.shift, estimate.order)
  shirts = order.quantity.with_noun("shirt", "shirts")
  days = estimate.days.with_noun("working day", "working days")
  operators = estimate.line.factory.operators.with_noun("operator", "operators")
  at_full_pace = estimate.time_at_full_pace.thousandths()
  taken = estimate.time_taken.thousandths()
  var steps: List<Text> = [
    "The shift is {hours(shift.minutes)}. {day_sentence(shift)}",
    "The slowest station finishes a shirt every {seconds_each(estimate.pace)}. "
      + "At {shift.efficiency}% efficiency, that’s {estimate.shirts_a_day.with_commas()} a day.",
    "The line takes {hours(estimate.filling_minutes)} to fill, and then makes {shirts}, "
      + "in {days} all told. {days_off_sentences(order.holidays, show)}",
  ]
  if not order.learning.is_empty() {
    steps.push(
      "At full pace that would take {from_thousandths(at_full_pace)} days. "
        + "{learning_sentences(order.learning[..min(order.learning.size, estimate.days)])} "
        + "That adds {from_thousandths(taken - at_full_pace)} days, "
        + "counting only the hours used on the last."
    )
  }

  steps.push(
    "The order keeps the line for {from_thousandths(taken)} working days. "
      + "The cost is that time for {operators} at ${order.day_rate} a day. "
      + "It leaves out cloth, trims, cutting, pressing and packing."
  )
  steps
}

pub fn day_sentence(shift: Shift) -> Text {
  day = "That’s {hours(shift.working_minutes())} of sewing and {hours(shift.break_minutes())} of breaks."
  if shift.overtime_minutes() == 0 { return day }
  "{day} The other {hours(shift.overtime_minutes())} would be overtime, which isn’t counted."
}

fn days_off_sentences(holidays: [Holiday], show: fn(Date) -> Text) -> Text {
  if holidays.is_empty() {
    return "Fridays are off, and public holidays aren’t counted."
  }

  titles = holidays.sorted_by(it => it.first.day_number()).map(it => holiday_title(it, show))
  "Fridays are off, and so {if titles.size == 1 { "is" } else { "are" }} {listed(titles)}. "
    + "Nothing is sewn or charged on those days, so they move the dates and not the cost."
}

// Such as "Eid (Mar 8, 2027 to Mar 14, 2027)".
pub fn holiday_title(holiday: Holiday, show: fn(Date) -> Text) -> Text {
  name = if holiday.name.is_blank() { "Holiday" } else { holiday.name.trim() }
  until = if holiday.last == holiday.first { "" } else { " to {show(holiday.last)}" }
  "{name} ({show(holiday.first)}{until})"
}

fn learning_sentences(shares: [Share]) -> Text {
  days = if shares.size == 1 { "day does" } else { "{shares.size} days do" }
  "While the line learns, its first {days} {listed(shares.map(it => "{it}%"))} of a full day’s work, "
    + "filling included. Those hours cost as much as any others."
}
