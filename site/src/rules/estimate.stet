// Puts the rules together into the figures that a buyer is given.
import json { Json }
import time
import ./balance { balance }
import ./estimate_proof {
  Sums, cost_is_least, days_are_fewest, no_station_is_overworked, without_learning,
}
import ./factory { Factory, Shortage }
import ./line { Line }
import ./pace { Pace, is_slowest_pace, line_pace, seconds_a_shirt, work_at }
import ./promise {
  Learning, LineTime, Quantity, ends_on, is_most_a_day, is_time_for, line_time, minutes_to_fill,
  shirts_a_day, work_adds_up, work_grows, work_in,
}
import ./shift { Shift }
import ./style { Style }
import ./workdays { Holidays }

pub type Usd = Decimal(2)
pub type DayRate = Usd where 0 <= it <= 1000, "Enter dollars and cents from 0 to 1,000."

// `day_rate` is what one operator costs for a day, with overheads.
pub data Order {
  name: Text,
  quantity: Quantity,
  day_rate: DayRate,
  start: time.Date? = none,
  holidays: Holidays = [],
  learning: Learning = [],
  due: time.Date? = none,
}

pub Order is Json

// Only this file can make an Estimate, so these claims hold of any that the page shows.
pub type Estimate {
  pub readonly line: Line,
  pub readonly is_by_hand: Bool,
  pub readonly shift: Shift,
  pub readonly order: Order,
  pub readonly pace: Pace,
  pub readonly seconds_a_shirt: Int,
  pub readonly shirts_a_day: Int,
  pub readonly filling_minutes: Int,
  pub readonly time_at_full_pace: LineTime,
  pub readonly time_taken: LineTime,  // This allows for the learning days, and is what's charged.
  pub readonly days: Int,
  pub readonly order_cents: Int,
  pub readonly shirt_mills: Int,  // A mill is a tenth of a cent.
}
  claim is_slowest_pace(@line, @pace)
  claim @seconds_a_shirt == @line.stations.sum(station => work_at(@line.factory, station))
  claim @shirts_a_day >= 1 and is_most_a_day(@shirts_a_day, @line, @shift)

  // The line fills in the fewest minutes in which one shirt can go through all of it.
  claim (@filling_minutes - 1) * 60 * @shift.efficiency
    < @seconds_a_shirt * 100
    <= @filling_minutes * 60 * @shift.efficiency

  // The times that a buyer is shown are the ones behind the days and the cost.
  claim is_time_for(
    @time_at_full_pace,
    @order.quantity,
    @shirts_a_day,
    @filling_minutes,
    @shift.working_minutes(),
  )
  claim ends_on(@days, @time_at_full_pace, @order.learning, @time_taken)

  // The days are the fewest in which the line can fill up and then make the whole order.
  claim makes_order(@days, self) and not makes_order(@days - 1, self)

  // Nobody has to work through a break, or for more than eight hours a day, to finish on time.
  claim every station in @line.stations {
    day = min(@shift.minutes - @shift.breaks.sum(it => it.minutes), 8 * 60)
    @order.quantity * work_at(@line.factory, station) <= @days * station.crew * day * 60
  }

  // The order's cost is rounded up to a cent, and a shirt's share of it to the nearest mill.
  claim pays_for_order(@order_cents, self) and not pays_for_order(@order_cents - 1, self)
  claim 2 * (@shirt_mills * @order.quantity - @order_cents * 10).abs() <= @order.quantity

  // With no learning days, the days and the cost are those of full pace from the first morning.
  claim if @order.learning.is_empty() {
    makes_order_at_full_pace(@days, self)
      and not makes_order_at_full_pace(@days - 1, self)
      and pays_for_full_pace(@order_cents, self)
      and not pays_for_full_pace(@order_cents - 1, self)
  }

spec fn makes_order(days: Int, estimate: Estimate) -> Bool {
  day = estimate.shift.working_minutes()
  (work_in(days, estimate.order.learning) * day - 100 * estimate.filling_minutes)
      * estimate.shirts_a_day
    >= 100 * estimate.order.quantity * day
}

// Whether this keeps all the operators for every day but the last, however little is done in it,
// and for the part of the last day that the rest of the work takes at that day's pace.
spec fn pays_for_order(cents: Int, estimate: Estimate) -> Bool {
  (day, a_day) = (estimate.shift.working_minutes(), estimate.shirts_a_day)
  payroll = estimate.line.factory.operators * estimate.order.day_rate.units
  needed = 100 * (estimate.order.quantity * day + estimate.filling_minutes * a_day)
  before = work_in(estimate.days - 1, estimate.order.learning) * (a_day * day)
  last = work_in(estimate.days, estimate.order.learning) * (a_day * day) - before
  cents * last >= payroll * ((estimate.days - 1) * last + needed - before)
}

spec fn makes_order_at_full_pace(days: Int, estimate: Estimate) -> Bool {
  day = estimate.shift.working_minutes()
  (days * day - estimate.filling_minutes) * estimate.shirts_a_day >= estimate.order.quantity * day
}

// Whether this keeps all the operators for as long as the line takes to fill and make the order.
spec fn pays_for_full_pace(cents: Int, estimate: Estimate) -> Bool {
  (day, a_day) = (estimate.shift.working_minutes(), estimate.shirts_a_day)
  payroll = estimate.line.factory.operators * estimate.order.day_rate.units
  cents * a_day * day
    >= payroll * (estimate.order.quantity * day + estimate.filling_minutes * a_day)
}

// The full days' work done, less the filling, times the shirts a day. It's rounded down, and kept
// between 0 and the order.
pub spec fn total_after(days: Int, estimate: Estimate) -> Int {
  day = estimate.shift.working_minutes()
  sewing = work_in(days, estimate.order.learning) * day - 100 * estimate.filling_minutes
  max(0, min((sewing * estimate.shirts_a_day).floor_div(100 * day), estimate.order.quantity))
}

// The whole order is sewn once the estimate's days have been worked, and not before.
pub proof fn finished_just_after(days: Int, estimate: Estimate) {
  claim (total_after(days, estimate) == estimate.order.quantity) == (days >= estimate.days)

  spec learning = estimate.order.learning
  if days >= estimate.days {
    work_grows(estimate.days, days, learning)
  } else {
    work_grows(days, estimate.days - 1, learning)
  }

  prove makes_order(days, estimate) == (days >= estimate.days)
}

// The shirts that are sewn in the first so many working days.
pub fn Estimate.shirts_after(self, days: Int) -> Int {
  require days >= 0
  claim result == total_after(days, self)

  proof work_adds_up(days, @order.learning)
  (day, learning) = (@shift.working_minutes(), min(days, @order.learning.size))
  work = @order.learning[..learning].sum(it => Int(it)) + 100 * (days - learning)
  ((work * day - 100 * @filling_minutes) * @shirts_a_day).floor_div(100 * day)
    .clamp(0, @order.quantity)
}

pub type Outcome = ready(Estimate) | short_of(List<Shortage>) | no_time | no_work

pub fn Outcome.estimate(self) -> Estimate? {
  claim identical(result, if self is :ready(estimate) { some(estimate) } else { none })

  if self is :ready(estimate) { estimate } else { none }
}

// Any estimate in this outcome is for just what was asked about.
pub spec fn is_for(
  outcome: Outcome,
  style: Style,
  factory: Factory,
  shift: Shift,
  order: Order,
) -> Bool {
  if outcome is :ready(estimate) {
    estimate.line.style == style
      and identical(estimate.line.factory, factory)
      and estimate.shift == shift
      and estimate.order == order
  }
}

// The outcome is an estimate on this line, unless the shift has no time for even one shirt.
pub spec fn is_on(outcome: Outcome, line: Line, shift: Shift) -> Bool {
  match outcome {
    :ready(estimate) => identical(estimate.line, line)
    :no_time => is_most_a_day(0, line, shift)
    :short_of(_) | :no_work => false
  }
}

pub fn outcome_for(style: Style, factory: Factory, shift: Shift, order: Order) -> Outcome {
  claim is_for(result, style, factory, shift, order)
  claim if balance(style, factory) returns line { is_on(result, line, shift) }
  claim if result is :ready(estimate) { not estimate.is_by_hand }

  // All that the balancer found lacking is passed on.
  claim if balance(style, factory) fails :short_of(lacking) {
    result is :short_of(listed) and listed == lacking
  }

  line = balance(style, factory) catch fault {
    if fault is :no_work { return :no_work }
    :short_of(lacking) = fault else panic("the balancer broke a rule")
    return :short_of(lacking)
  }

  outcome_on(line, shift, order)
}

pub fn outcome_on(line: Line, shift: Shift, order: Order, is_by_hand: Bool = false) -> Outcome {
  claim is_for(result, line.style, line.factory, shift, order)
  claim is_on(result, line, shift)
  claim if result is :ready(estimate) { estimate.is_by_hand == is_by_hand }

  a_day = shirts_a_day(line, shift)
  if a_day < 1 { return :no_time }
  seconds = seconds_a_shirt(line)
  filling_minutes = minutes_to_fill(seconds, shift)
  at_full_pace = line_time(order.quantity, a_day, filling_minutes, shift)
  taken = at_full_pace.slowed_by(order.learning)
  days = taken.whole_days()

  // All of the line's operators are paid for as long as the order takes, even one with no station.
  payroll = line.factory.operators * order.day_rate.units
  order_cents = taken.cost(payroll)
  shirt_mills = (order_cents * 10 + order.quantity / 2) / order.quantity

  // The figures are all worked out. This is the proof that they keep the claims on Estimate.
  spec sums = Sums {
    quantity: order.quantity,
    learning: order.learning,
    day: shift.working_minutes(),
    a_day,
    filling: filling_minutes,
    at_full_pace,
    taken,
    days,
    payroll,
    cents: order_cents,
  }

  proof days_are_fewest(sums)
  proof no_station_is_overworked(sums, line)
  proof cost_is_least(sums)
  proof without_learning(sums)

  :ready(Estimate {
    line,
    is_by_hand,
    shift,
    order,
    pace: line_pace(line),
    seconds_a_shirt: seconds,
    shirts_a_day: a_day,
    filling_minutes,
    time_at_full_pace: at_full_pace,
    time_taken: taken,
    days,
    order_cents,
    shirt_mills,
  })
}
