// Why the sums in estimate.stet's `outcome_on` keep the claims on Estimate. None of this ever runs.
import ./line { Line }
import ./pace { work_at }
import ./promise { Learning, LineTime, ends_on, is_time_for, work_adds_up, work_in }

// What `outcome_on` has worked out. `day` is a day's working minutes, and `payroll` is its cents.
pub spec data Sums {
  quantity: Int,
  learning: Learning,
  day: Int,
  a_day: Int,
  filling: Int,
  at_full_pace: LineTime,
  taken: LineTime,
  days: Int,
  payroll: Int,
  cents: Int,
}

// Each of the sums follows from those before it.
spec fn are_worked_out(it: Sums) -> Bool {
  it.quantity >= 1
    and it.day >= 1
    and it.a_day >= 1
    and it.filling >= 0
    and is_time_for(it.at_full_pace, it.quantity, it.a_day, it.filling, it.day)
    and ends_on(it.days, it.at_full_pace, it.learning, it.taken)
    and (it.cents - 1) * it.taken.parts_a_day
      < it.payroll * it.taken.parts
      <= it.cents * it.taken.parts_a_day
}

// The work that's done before the last day falls short of the order, and with that day it doesn't.
pub proof fn days_are_fewest(sums: Sums) {
  require are_worked_out(sums)
  claim is_enough(work_in(sums.days, sums.learning), sums)
  claim not is_enough(work_in(sums.days - 1, sums.learning), sums)
}

spec fn is_enough(work: Int, it: Sums) -> Bool {
  (work * it.day - 100 * it.filling) * it.a_day >= 100 * it.quantity * it.day
}

// If each station has the time for a day's shirts, then it has the time for the order in its days.
pub proof fn no_station_is_overworked(sums: Sums, line: Line) {
  require are_worked_out(sums)
  require every station in line.stations {
    sums.a_day * work_at(line.factory, station) <= station.crew * sums.day * 60
  }

  claim every station in line.stations {
    sums.quantity * work_at(line.factory, station) <= sums.days * (station.crew * sums.day * 60)
  }

  // No day makes more than a full day's shirts.
  days_are_fewest(sums)
  prove sums.quantity * 100 <= work_in(sums.days, sums.learning) * sums.a_day
  prove sums.quantity <= sums.days * sums.a_day
}

// The cost covers each day but the last in full, and the part of the last that the rest takes.
pub proof fn cost_is_least(sums: Sums) {
  require are_worked_out(sums)

  spec needed = 100 * (sums.quantity * sums.day + sums.filling * sums.a_day)
  spec before = work_in(sums.days - 1, sums.learning) * (sums.a_day * sums.day)
  spec last = work_in(sums.days, sums.learning) * (sums.a_day * sums.day) - before
  claim (sums.cents - 1) * last
    < sums.payroll * ((sums.days - 1) * last + needed - before)
    <= sums.cents * last
}

// With no learning days, each day does a full day's work, so the time taken is that at full pace.
pub proof fn without_learning(sums: Sums) {
  require are_worked_out(sums)

  spec needed = sums.quantity * sums.day + sums.filling * sums.a_day
  claim if sums.learning.is_empty() {
    ((sums.days - 1) * sums.day - sums.filling) * sums.a_day
      < sums.quantity * sums.day
      <= (sums.days * sums.day - sums.filling) * sums.a_day
  }

  claim if sums.learning.is_empty() {
    (sums.cents - 1) * sums.a_day * sums.day
      < sums.payroll * needed
      <= sums.cents * sums.a_day * sums.day
  }

  if sums.learning.is_empty() {
    work_adds_up(sums.days - 1, sums.learning)
    prove work_in(sums.days - 1, sums.learning) == 100 * (sums.days - 1)
    prove sums.taken.parts == 100 * needed and sums.taken.parts_a_day == 100 * sums.a_day * sums.day
  }
}
