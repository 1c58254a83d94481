// The day's shift, its efficiency, and how much of it is left for sewing.
import ../job
import ../rules/shift { Shift }
import ../rules/wording/formats
import ../rules/wording/working
import ./breaks { Breaks }
import ./entry { WholeField }

pub view ShiftForm() {
  <label>
    "Shift, with breaks"
    <select value={job.shift.minutes} on.change={job.change_shift(it => it.minutes = value)}>
      for minutes in 240..=720 by 30 {
        <option value={minutes}>{formats.hours(minutes)}</option>
      }
    </select>
  </label>
  <label>
    "Efficiency (%)"
    <WholeField
      label="Efficiency (%)"
      number={job.shift.efficiency}
      on.enter={job.change_shift(it => it.efficiency = value)}
    />
  </label>
  <Breaks/>
  <Day shift={job.shift}/>
}

view Day(shift: Shift) {
  <div class="day">
    <div class="strip" aria-hidden="true">
      <span class="working" style.flex-grow={shift.working_minutes()}></span>
      <span class="resting" style.flex-grow={shift.break_minutes()}></span>
      <span class="overtime" style.flex-grow={shift.overtime_minutes()}></span>
    </div>
    <p class="hint">{working.day_sentence(shift)}</p>
  </div>
}
