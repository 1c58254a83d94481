// Puts the rules together into the figures that a buyer is given.
import json { Json }
import time
import ./balance { balance }
import ./factory { Factory, Shortage }
import ./line { Line }
import ./pace { Pace, line_pace, seconds_a_shirt }
import ./promise { Quantity, line_time, minutes_to_fill, shirts_a_day }
import ./shift { Shift }
import ./style { Style }

pub type Usd = Decimal(2)
pub type DayRate = Usd where 0 <= it <= 1000, "Enter from 0 to 1,000 dollars."

// `day_rate` is what one operator costs for a day, with overheads.
pub data Order { name: Text, quantity: Quantity, day_rate: DayRate, start: time.Date? = none }

pub Order is Json

pub data Estimate {
  line: Line,
  pace: Pace,
  seconds_a_shirt: Int,
  shirts_a_day: Int,
  filling_minutes: Int,
  days: Int,
  order_cents: Int,
  shirt_mills: Int,  // A mill is a tenth of a cent.
}

pub type Outcome = ready(Estimate) | short_of(List<Shortage>) | no_time

pub fn Outcome.estimate(self) -> Estimate? {
  if self is :ready(estimate) { estimate } else { none }
}

pub fn outcome_for(style: Style, factory: Factory, shift: Shift, order: Order) -> Outcome {
  claim if result is :ready(estimate) {
    estimate.line.style == style
      and identical(estimate.line.factory, factory)
      and estimate.shirts_a_day == shirts_a_day(estimate.line, shift)
  }

  line = balance(style, factory) catch fault {
    :short_of(lacking) = fault else panic("the balancer broke a rule")
    return :short_of(lacking)
  }

  outcome_on(line, shift, order)
}

spec fn makes_order(days: Int, estimate: Estimate, shift: Shift, order: Order) -> Bool {
  minutes_left = days * shift.working_minutes() - estimate.filling_minutes
  minutes_left * estimate.shirts_a_day >= order.quantity * shift.working_minutes()
}

pub fn outcome_on(line: Line, shift: Shift, order: Order) -> Outcome {
  claim (result is :ready(_)) == (shirts_a_day(line, shift) >= 1)
  claim if result is :ready(estimate) {
    identical(estimate.line, line)
      and estimate.shirts_a_day == shirts_a_day(line, shift)
      and estimate.filling_minutes == minutes_to_fill(seconds_a_shirt(line), shift)
  }

  // The days are the fewest in which the line can fill up and then make the whole order.
  claim if result is :ready(estimate) {
    makes_order(estimate.days, estimate, shift, order)
      and not makes_order(estimate.days - 1, estimate, shift, order)
  }

  a_day = shirts_a_day(line, shift)
  if a_day < 1 { return :no_time }
  (pace, seconds) = (line_pace(line), seconds_a_shirt(line))
  filling_minutes = minutes_to_fill(seconds, shift)
  taken = line_time(order.quantity, a_day, filling_minutes, shift)

  // All of the line's operators are paid for as long as the order takes, even one with no station.
  order_cents = taken.cost(line.factory.operators * order.day_rate.units)
  :ready(Estimate {
    line,
    pace,
    seconds_a_shirt: seconds,
    shirts_a_day: a_day,
    filling_minutes,
    days: taken.whole_days(),
    order_cents,
    shirt_mills: (order_cents * 10 + order.quantity / 2) / order.quantity,
  })
}
