// What a factory can promise: its shirts a day, and the days that an order takes.
import ./line { Line, Station }
import ./pace { work_at, work_seconds }
import ./shift { Shift }

pub type Quantity = Int where 1 <= it <= 1_000_000, "Enter a whole number from 1 to 1,000,000."

// Whether a station's crew has the time for this many shirts in a day, at the shift's efficiency.
spec fn has_time_for(shirts: Int, line: Line, station: Station, shift: Shift) -> Bool {
  shirts * work_at(line.factory, station) * 100
    <= station.crew * shift.working_minutes() * 60 * shift.efficiency
}

// It's exactly the most that the slowest station can make.
pub spec fn is_most_a_day(shirts: Int, line: Line, shift: Shift) -> Bool {
  (every station in line.stations { has_time_for(shirts, line, station, shift) })
    and any station in line.stations { not has_time_for(shirts + 1, line, station, shift) }
}

pub fn shirts_a_day(line: Line, shift: Shift) -> Int {
  claim is_most_a_day(result, line, shift)

  // Nobody has to work through a break, or for more than eight hours, to keep the promise.
  claim every station in line.stations {
    worked = result * work_at(line.factory, station)
    worked <= station.crew * 60 * max(0, shift.minutes - shift.breaks.sum(it => it.minutes))
      and worked <= station.crew * 8 * 60 * 60
  }

  line.stations.map(station => capacity(line, station, shift)).min()
    else panic("a line has stations")
}

// What one station could make in a day if nothing held it up.
pub fn capacity(line: Line, station: Station, shift: Shift) -> Int {
  claim has_time_for(result, line, station, shift)
  claim not has_time_for(result + 1, line, station, shift)

  Int(station.crew) * shift.working_minutes() * 60 * shift.efficiency
    / (100 * work_seconds(line.factory, station))
}

// Nothing comes off a line until the first shirt has been through all of it. This is that wait.
pub fn minutes_to_fill(seconds_a_shirt: Size, shift: Shift) -> Int {
  claim result * 60 * shift.efficiency >= seconds_a_shirt * 100
  claim (result - 1) * 60 * shift.efficiency < seconds_a_shirt * 100

  (seconds_a_shirt * 100).ceil_div(60 * shift.efficiency)
}

// An order's time on the line, as the exact fraction `parts` / `parts_a_day` of a working day.
pub data LineTime { parts: Int, parts_a_day: Int } where parts_a_day >= 1

pub fn line_time(quantity: Quantity, a_day: Int, filling_minutes: Size, shift: Shift) -> LineTime {
  require a_day >= 1 and shift.working_minutes() >= 1

  minutes = shift.working_minutes()
  LineTime { parts: quantity * minutes + filling_minutes * a_day, parts_a_day: a_day * minutes }
}

pub fn LineTime.whole_days(self) -> Int { @parts.ceil_div(@parts_a_day) }

pub fn LineTime.thousandths(self) -> Int { (1000 * @parts).ceil_div(@parts_a_day) }

pub fn LineTime.cost(self, cents_a_day: Int) -> Int {
  (cents_a_day * @parts).ceil_div(@parts_a_day)
}
