// A day's shift.
import json { Json }

// A normal day's work is eight hours. Anything more is overtime, which a promise never counts on.
pub const normal_minutes = 480

pub type ShiftMinutes = Int where 240 <= it <= 720
pub type BreakMinutes = Int where 0 <= it <= 240, "Enter a whole number from 0 to 240."
pub type Percent = Int where 20 <= it <= 100, "Enter a whole number from 20 to 100."

pub data Break { key id: Int, name: Text, minutes: BreakMinutes }

// `efficiency` is how fast people really work, as a share of the standard times' pace.
pub data Shift { minutes: ShiftMinutes, breaks: List<Break>, efficiency: Percent }

pub Shift is Json

pub fn Shift.break_minutes(self) -> Int { @breaks.sum(it => it.minutes) }

pub fn Shift.working_minutes(self) -> Int {
  claim result == max(0, min(@minutes - @breaks.sum(it => it.minutes), 8 * 60))

  (@minutes - @break_minutes()).clamp(0, normal_minutes)
}

pub fn Shift.overtime_minutes(self) -> Int { max(0, @minutes - @break_minutes() - normal_minutes) }

pub fn Shift.add_break(edit self) {
  // Breaks are changed and removed by id, so a shared one would take another break with it.
  claim @breaks.size == old @breaks.size + 1 and @breaks[..@breaks.size - 1] == old @breaks
  claim every other in old @breaks { other.id != @breaks[@breaks.size - 1].id }

  id = (@breaks.map(it => it.id).max() else 0) + 1
  @breaks.push(Break { id, name: "Break", minutes: 15 })
}

pub fn example_shift() -> Shift {
  Shift {
    minutes: 540,
    breaks: [
      Break { id: 1, name: "Lunch", minutes: 60 },
      Break { id: 2, name: "Tea", minutes: 15 },
    ],
    efficiency: 80,
  }
}
