// Puts figures and findings into the words that the page shows.
import time { Date }
import ./bulletin { example_work, work_of }
import ./choice { differences }
import ./deadline { Deadline }
import ./estimate { Estimate }
import ./factory { Resource, Shortage }
import ./line { Fault, Line, most_operations }
import ./operation { Operation }
import ./pace { Pace }
import ./promise { Share }
import ./shift { Shift }
import ./style { Style }
import ./workdays { Holiday }

// Standard minutes are given to two places.
pub fn hundredths(seconds: Int) -> Int { (seconds * 100 + 30) / 60 }

pub fn from_hundredths(count: Int) -> Text {
  "{(count / 100).with_commas()}.{(count % 100).zero_pad(2)}"
}

pub fn minutes(seconds: Int) -> Text { from_hundredths(hundredths(seconds)) }

pub fn seconds_each(pace: Pace) -> Text { "{pace.interval().to_fixed(1)} s" }

pub fn hours(total_minutes: Int) -> Text {
  match (total_minutes / 60, total_minutes % 60) {
    (0, rest) => "{rest} min"
    (whole, 0) => "{whole} h"
    (whole, rest) => "{whole} h {rest} min"
  }
}

pub fn whole_dollars(cents: Int) -> Int { (cents + 50) / 100 }

fn from_thousandths(count: Int) -> Text {
  "{(count / 1000).with_commas()}.{(count % 1000).zero_pad(3)}"
}

pub fn dollars(mills: Int) -> Text { "${from_thousandths(mills)}" }

// A small sum is easier to read in cents.
pub fn cents(mills: Int) -> Text {
  if mills < 1000 { "{mills / 10}.{mills % 10}¢" } else { dollars(mills) }
}

pub fn signed(change: Int, show: fn(Int) -> Text) -> Text {
  (if change < 0 { "−" } else { "+" }) + show(change.abs())
}

pub fn listed(items: [Text]) -> Text {
  if items.size < 2 { return items.join("") }
  "{items[..items.size - 1].join(", ")} and {items[items.size - 1]}"
}

fn resource_noun(resource: Resource, count: Int) -> Text {
  noun = if resource is :machines(machine) { machine.noun } else { "operator" }
  if count == 1 { noun } else { "{noun}s" }
}

// Such as "2 operators and 1 iron".
pub fn additions(lacking: [Shortage]) -> Text {
  listed(lacking.map(shortage => {
    count = shortage.needed - shortage.available
    "{count} {resource_noun(shortage.resource, count)}"
  }))
}

pub fn shortage_sentence(shortage: Shortage) -> Text {
  noun = resource_noun(shortage.resource, shortage.needed)
  available = if shortage.available == 0 { "none" } else { "{shortage.available}" }
  "It needs {shortage.needed} {noun}, and the factory has {available}."
}

pub fn fault_sentence(fault: Fault) -> Text {
  match fault {
    :miscounted(operation) => "“{operation.label}” has to be done exactly once."
    :too_early(operation, needs) => "“{operation.label}” can’t come before “{needs.label}”."
    :wrong_machine(operation, machine) =>
      "“{operation.label}” can’t be done at this station’s {machine.noun}."
    :bad_station_size => "A station takes from 1 to {most_operations} operations."
    :no_work => "A line needs some work to do."
    :short_of(lacking) => lacking.map(it => shortage_sentence(it)).join(" ")
  }
}

// Why a ticked operation still has to be done on the line.
pub fn waiting_sentence(awaited: [Operation]) -> Text {
  "Still on the line, as it waits for {listed(awaited.map(it => "“{it.label}”"))}."
}

pub fn day_sentence(shift: Shift) -> Text {
  day = "That’s {hours(shift.working_minutes())} of sewing and {hours(shift.break_minutes())} of breaks."
  if shift.overtime_minutes() == 0 { return day }
  "{day} The other {hours(shift.overtime_minutes())} would be overtime, which isn’t counted."
}

// Such as "Eid (Mar 8, 2027 to Mar 14, 2027)".
pub fn holiday_title(holiday: Holiday, show: fn(Date) -> Text) -> Text {
  name = if holiday.name.is_blank() { "Holiday" } else { holiday.name.trim() }
  until = if holiday.last == holiday.first { "" } else { " to {show(holiday.last)}" }
  "{name} ({show(holiday.first)}{until})"
}

fn days_off_sentences(holidays: [Holiday], show: fn(Date) -> Text) -> Text {
  if holidays.is_empty() {
    return "Fridays are off, and public holidays aren’t counted."
  }

  titles = holidays.sorted_by(it => it.first.day_number()).map(it => holiday_title(it, show))
  "Fridays are off, and so {if titles.size == 1 { "is" } else { "are" }} {listed(titles)}. "
    + "Nothing is sewn or charged on those days, so they move the dates and not the cost."
}

// The steps from the shift to the cost, for a buyer who wants to check them.
pub fn working(estimate: Estimate, show: fn(Date) -> Text) -> List<Text> {
  (shift, order) = (estimate.shift, estimate.order)
  shirts = order.quantity.with_noun("shirt", "shirts")
  days = estimate.days.with_noun("working day", "working days")
  operators = estimate.line.factory.operators.with_noun("operator", "operators")
  at_full_pace = estimate.time_at_full_pace.thousandths()
  taken = estimate.time_taken.thousandths()
  var steps: List<Text> = [
    "The shift is {hours(shift.minutes)}. {day_sentence(shift)}",
    "The slowest station finishes a shirt every {seconds_each(estimate.pace)}. "
      + "At {shift.efficiency}% efficiency, that’s {estimate.shirts_a_day.with_commas()} a day.",
    "The line takes {hours(estimate.filling_minutes)} to fill, and then makes {shirts}, "
      + "in {days} all told. {days_off_sentences(order.holidays, show)}",
  ]
  if not order.learning.is_empty() {
    steps.push(
      "At full pace that would take {from_thousandths(at_full_pace)} days. "
        + "{learning_sentences(order.learning[..min(order.learning.size, estimate.days)])} "
        + "That adds {from_thousandths(taken - at_full_pace)} days, "
        + "counting only the hours used on the last."
    )
  }

  steps.push(
    "The order keeps the line for {from_thousandths(taken)} working days. "
      + "The cost is that time for {operators} at ${order.day_rate} a day. "
      + "It leaves out cloth, trims, cutting, pressing and packing."
  )
  steps
}

fn learning_sentences(shares: [Share]) -> Text {
  days = if shares.size == 1 { "day does" } else { "{shares.size} days do" }
  "While the line learns, its first {days} {listed(shares.map(it => "{it}%"))} of a full day’s work, "
    + "filling included. Those hours cost as much as any others."
}

// Returns none if all of the line's times are the factory's own.
pub fn examples_sentence(line: Line) -> Text? {
  count = example_work(line).size
  if count == 0 { return none }
  are = if count == 1 { "is an example" } else { "are examples" }
  "For this line’s operations, {count} of {work_of(line).size} times {are}, and not the factory’s own."
}

// A comparison rests on the quote's line too, which may have examples that this one's count leaves
// out. Returns none if it has none.
pub fn quoted_examples_sentence(quoted: Line, now: Line) -> Text? {
  counted = example_work(now)
  count = example_work(quoted).count(it => not counted.has(it))
  if count == 0 { return none }
  times = count.with_noun("example time", "example times")
  "That comparison rests on {times} that only the quote’s line uses."
}

pub fn bottleneck_sentence(slowest: [Size]) -> Text {
  numbers = listed(slowest.map(at => "{at + 1}"))
  if slowest.size == 1 {
    "Station {numbers} is the slowest"
  } else {
    "Stations {numbers} are the slowest"
  }
}

// Such as "One pocket → Two pockets", for each choice that differs from the quote.
pub fn change_list(quoted: Style, style: Style) -> List<Text> {
  differences(quoted, style).map(question => {
    now = question.answer_in(style).title()
    if question.applies_to(quoted) { "{question.answer_in(quoted).title()} → {now}" } else { now }
  })
}

pub fn headline(quoted: Estimate, now: Estimate) -> Text {
  (before, after) = (quoted.line.style, now.line.style)
  is_just_a_pocket = before.pockets == :one
    and after == Style { ..before, pockets: :two }
    and not (quoted.is_by_hand or now.is_by_hand)
  subject = if is_just_a_pocket { "A second pocket" } else { "This version" }

  change = now.shirt_mills - quoted.shirt_mills
  if change == 0 { return "{subject} leaves the cost of a shirt as it was." }
  "{subject} {if change > 0 { "adds" } else { "saves" }} {cents(change.abs())} a shirt."
}

pub fn explanation(quoted: Estimate, now: Estimate) -> Text {
  effect =
    "{work_clause(quoted, now)}, and {output_clause(quoted, now)}. {order_sentence(quoted, now)}"
  lines = arranged_lines(quoted.is_by_hand, now.is_by_hand) else return effect
  "{effect} {lines} arranged by hand, which may account for some of that."
}

table arranged_lines(is_quote_by_hand: Bool, is_now_by_hand: Bool) -> Str? {
  false | false => none
  false | true  => "This line was"
  true  | false => "The quote’s line was"
  true  | true  => "Both lines were"
}

fn work_clause(quoted: Estimate, now: Estimate) -> Text {
  change = hundredths(now.seconds_a_shirt) - hundredths(quoted.seconds_a_shirt)
  if change == 0 { return "It takes as much work as before" }
  "It takes {from_hundredths(change.abs())} minutes {if change > 0 { "more" } else { "less" }} work"
}

fn output_clause(quoted: Estimate, now: Estimate) -> Text {
  change = now.shirts_a_day - quoted.shirts_a_day
  if change == 0 { return "the line makes just as many shirts a day" }
  "the line {if change > 0 { "gains" } else { "loses" }} {change.abs().with_noun("shirt", "shirts")} a day"
}

fn order_sentence(quoted: Estimate, now: Estimate) -> Text {
  days = now.days - quoted.days
  cost = whole_dollars(now.order_cents) - whole_dollars(quoted.order_cents)
  timing = if days == 0 {
    "ends on the same day"
  } else {
    "ends {days.abs().with_noun("working day", "working days")} {if days > 0 { "later" } else { "sooner" }}"
  }

  price = if cost == 0 {
    "the same"
  } else {
    "${cost.abs().with_commas()} {if cost > 0 { "more" } else { "less" }}"
  }

  "The order {timing} and costs {price}."
}

pub fn deadline_headline(deadline: Deadline) -> Text {
  days = deadline.spare_days.abs().with_noun("working day", "working days")
  if deadline.is_late() { return "The order is {days} late." }
  "The order is on time, with {if deadline.spare_days == 0 { "no working days" } else { days }} to spare."
}

pub fn deadline_details(deadline: Deadline, show: fn(Date) -> Text) -> Text {
  shirts = deadline.shirts_sewn
  sewn = if shirts == 0 { "no shirts" } else { shirts.with_noun("shirt", "shirts") }
  progress = if deadline.is_late() { ", with {sewn} sewn by then" } else { "" }
  start = if deadline.latest_start is some(day) { show(day) } else { "before the year 1" }
  "It’s due on {show(deadline.due)}{progress}. The latest start that meets the date is {start}."
}

expect minutes(1193) == "19.88" and minutes(61) == "1.02"
expect dollars(1_002_005) == "$1,002.005" and cents(91) == "9.1¢" and cents(1000) == "$1.000"
expect listed(["a"]) == "a" and listed(["a", "b", "c"]) == "a, b and c"
