// What a factory can promise: its shirts a day, and the days that an order takes.
import ./line { Line, Station }
import ./pace { work_at, work_seconds }
import ./shift { Shift }

pub type Quantity = Int where 1 <= it <= 1_000_000, "Enter a whole number from 1 to 1,000,000."

pub const most_learning_days = 10

// The percentage of a full day's work that's done on each of the first working days.
pub type Share = Int where 10 <= it <= 100, "Enter a whole number from 10 to 100."
pub type Learning = List<Share> where it.size <= most_learning_days

// Whether a station's crew has the time for this many shirts in a day, at the shift's efficiency.
spec fn has_time_for(shirts: Int, line: Line, station: Station, shift: Shift) -> Bool {
  shirts * work_at(line.factory, station) * 100
    <= station.crew * shift.working_minutes() * 60 * shift.efficiency
}

// It's exactly the most that the slowest station can make.
pub spec fn is_most_a_day(shirts: Int, line: Line, shift: Shift) -> Bool {
  (every station in line.stations { has_time_for(shirts, line, station, shift) })
    and any station in line.stations { not has_time_for(shirts + 1, line, station, shift) }
}

pub fn shirts_a_day(line: Line, shift: Shift) -> Int {
  claim is_most_a_day(result, line, shift)

  // Nobody has to work through a break, or for more than eight hours, to keep the promise.
  claim every station in line.stations {
    worked = result * work_at(line.factory, station)
    worked <= station.crew * 60 * max(0, shift.minutes - shift.breaks.sum(it => it.minutes))
      and worked <= station.crew * 8 * 60 * 60
  }

  line.stations.map(station => capacity(line, station, shift)).min()
    else panic("a line has stations")
}

// What one station could make in a day if nothing held it up.
pub fn capacity(line: Line, station: Station, shift: Shift) -> Int {
  claim has_time_for(result, line, station, shift)
  claim not has_time_for(result + 1, line, station, shift)

  Int(station.crew) * shift.working_minutes() * 60 * shift.efficiency
    / (100 * work_seconds(line.factory, station))
}

// Nothing comes off a line until the first shirt has been through all of it. This is that wait.
pub fn minutes_to_fill(seconds_a_shirt: Size, shift: Shift) -> Int {
  claim result * 60 * shift.efficiency >= seconds_a_shirt * 100
  claim (result - 1) * 60 * shift.efficiency < seconds_a_shirt * 100

  (seconds_a_shirt * 100).ceil_div(60 * shift.efficiency)
}

// An order's time on the line, as the exact fraction `parts` / `parts_a_day` of a working day.
pub data LineTime { parts: Int, parts_a_day: Int } where parts_a_day >= 1

// It's the time to fill the line and then make the order, in days of `day` working minutes.
pub spec fn is_time_for(time: LineTime, quantity: Int, a_day: Int, filling: Int, day: Int) -> Bool {
  time.parts == quantity * day + filling * a_day and time.parts_a_day == a_day * day
}

pub fn line_time(quantity: Quantity, a_day: Int, filling_minutes: Size, shift: Shift) -> LineTime {
  require a_day >= 1 and shift.working_minutes() >= 1

  minutes = shift.working_minutes()
  LineTime { parts: quantity * minutes + filling_minutes * a_day, parts_a_day: a_day * minutes }
}

// The work that's done in the first so many working days, in hundredths of a full day's.
pub spec fn work_in(days: Int, learning: [Share]) -> Int {
  claim 0 <= result <= 100 * max(0, days)

  if days <= 0 { return 0 }
  work_in(days - 1, learning) + if days <= learning.size { Int(learning[days - 1]) } else { 100 }
}

pub proof fn work_adds_up(days: Int, learning: [Share]) {
  require days >= 0
  claim work_in(days, learning)
    == learning[..min(days, learning.size)].sum(it => Int(it)) + 100 * max(0, days - learning.size)

  if days > 0 { work_adds_up(days - 1, learning) }
}

pub proof fn work_grows(days: Int, later: Int, learning: [Share]) {
  require days <= later
  decreases later - days
  claim work_in(days, learning) <= work_in(later, learning)

  if days < later { work_grows(days, later - 1, learning) }
}

// The work is finished on this day and no sooner. `taken` is all of the days before it, and the
// part of it that the rest of the work takes at its pace.
pub spec fn ends_on(day: Int, work: LineTime, learning: [Share], taken: LineTime) -> Bool {
  before = work_in(day - 1, learning) * work.parts_a_day
  after = work_in(day, learning) * work.parts_a_day
  day >= 1
    and before < 100 * work.parts <= after
    and taken.parts_a_day == after - before
    and taken.parts == (day - 1) * taken.parts_a_day + 100 * work.parts - before
}

// The time that this much work at full pace takes a line that's still learning.
pub fn LineTime.slowed_by(self, learning: [Share]) -> LineTime {
  require @parts >= 1
  claim ends_on(result.parts.ceil_div(result.parts_a_day), self, learning, result)

  var left = 100 * @parts
  for done, share in learning {
    invariant left >= 1 and left == 100 * @parts - work_in(done, learning) * @parts_a_day

    parts_a_day = share * @parts_a_day
    if left <= parts_a_day {
      return LineTime { parts: done * parts_a_day + left, parts_a_day }
    }

    left -= parts_a_day
  }

  taken = LineTime {
    parts: learning.size * 100 * @parts_a_day + left,
    parts_a_day: 100 * @parts_a_day,
  }

  proof ends_at_full_pace(taken.parts.ceil_div(taken.parts_a_day), self, learning, taken)
  taken
}

proof fn ends_at_full_pace(day: Int, work: LineTime, learning: [Share], taken: LineTime) {
  spec left = 100 * work.parts - work_in(learning.size, learning) * work.parts_a_day

  require left >= 1 and taken.parts_a_day == 100 * work.parts_a_day
  require taken.parts == learning.size * taken.parts_a_day + left
  require (day - 1) * taken.parts_a_day < taken.parts <= day * taken.parts_a_day

  claim ends_on(day, work, learning, taken)

  prove work_in(day - 1, learning)
    == work_in(learning.size, learning) + 100 * (day - 1 - learning.size)
}

pub fn LineTime.whole_days(self) -> Int { @parts.ceil_div(@parts_a_day) }

pub fn LineTime.thousandths(self) -> Int { (1000 * @parts).ceil_div(@parts_a_day) }

// A line with little work is so fast that its day has too many parts for this to fit an Int.
pub fn LineTime.cost(self, cents_a_day: Int) -> Int {
  Int((i128(cents_a_day) * @parts + @parts_a_day - 1).floor_div(@parts_a_day))
}
