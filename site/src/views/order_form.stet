// The order, and the shift in which it's sewn.
import icons { Icon }
import locale
import time
import ../job
import ../rules/estimate { Estimate }
import ../rules/promise { Share, most_learning_days }
import ../rules/shift { Break, Shift, ShiftMinutes }
import ../rules/wording/formats
import ../rules/wording/working
import ./date_field { DateField }
import ./entry { DollarField, WholeField }
import ./holidays { Holidays }

const most_breaks = 6

pub view OrderForm() {
  <section class="group">
    <label class="whole">
      "Style name"
      <input
        maxlength="60"
        value={job.order.name}
        on.input={job.change_order(it => it.name = copy value)}
      />
    </label>
    <label class="whole">
      "Shirts ordered"
      <WholeField
        label="Shirts ordered"
        number={job.order.quantity}
        on.enter={job.change_order(it => it.quantity = value)}
      />
    </label>
    // This is blank while sewing starts today, or picking today wouldn't be a change.
    <OptionalDate
      label="Sewing starts"
      noun="start date"
      hint="Sewing starts today, whichever day that is."
      in_use={job.order.start}
      on.set={job.change_order(it => it.start = value)}
    />
    <OptionalDate
      label="Sewing due"
      noun="due date"
      hint="Optional"
      in_use={job.order.due}
      on.set={job.change_order(it => it.due = value)}
    />
    <label class="whole">
      "An operator’s day, with overheads (US$)"
      <DollarField
        label="An operator’s day, with overheads (US$)"
        number={job.order.day_rate}
        on.enter={job.change_order(it => it.day_rate = value)}
      />
    </label>
  </section>
  <section class="group">
    <label>
      "Shift, with breaks"
      <select value={job.shift.minutes} on.change={job.change_shift(it => it.minutes = value)}>
        for minutes in 240..=720 by 30 {
          <option value={minutes}>{formats.hours(minutes)}</option>
        }
      </select>
    </label>
    <label>
      "Efficiency (%)"
      <WholeField
        label="Efficiency (%)"
        number={job.shift.efficiency}
        on.enter={job.change_shift(it => it.efficiency = value)}
      />
    </label>
    <Breaks/>
    <Day shift={job.shift}/>
  </section>
  <section class="group">
    <h2 class="whole">"Holidays"</h2>
    <div class="whole"><Holidays/></div>
  </section>
  <section class="group">
    <h2 class="whole">"Learning days"</h2>
    <LearningDays/>
  </section>
  if job.outcome is :ready(estimate) { <Timing estimate={estimate}/> }
}

// The hint stands where Clear would, while there's no date.
view OptionalDate(label: Str, noun: Str, hint: Str, in_use: time.Date?, on.set: time.Date?) {
  <div class="whole optional-date" tabindex="-1">
    <label>
      {label}
      <DateField
        named={label}
        wants="Enter a date that exists, with its day, month and year."
        in_use={in_use}
        on.enter={on.set(value)}
      />
    </label>
    if in_use is none {
      <span class="hint">{hint}</span>
    } else {
      <button class="ghost" aria-label="Clear the {noun}" on.click={on.set(none)}>
        <Icon name={icons.x}/>"Clear"
      </button>
    }
  </div>
}

view Breaks() {
  <div class="whole breaks" tabindex="-1">
    for at, pause in job.shift.breaks { <BreakRow pause={pause} number={at + 1}/> }
    <button
      class="small"
      disabled={job.shift.breaks.size >= most_breaks}
      on.click={job.change_shift(it => it.add_break())}
    >
      <Icon name={icons.plus}/>"Add a break"
    </button>
  </div>
}

view BreakRow(pause: Break, number: Int) {
  <div class="break">
    <input
      aria-label="Name of break {number}"
      maxlength="30"
      value={pause.name}
      on.input={job.change_break(pause.id, it => it.name = copy value)}
    />
    <WholeField
      label="Minutes of break {number}"
      number={pause.minutes}
      on.enter={job.change_break(pause.id, it => it.minutes = value)}
    />
    <span class="hint">"min"</span>
    <button
      class="icon small ghost"
      aria-label="Remove break {number}"
      on.click={job.change_shift(it => it.breaks.retain(other => other.id != pause.id))}
    >
      <Icon name={icons.x}/>
    </button>
  </div>
}

view Day(shift: Shift) {
  <div class="whole day">
    <div class="strip" aria-hidden="true">
      <span class="working" style.flex-grow={shift.working_minutes()}></span>
      <span class="resting" style.flex-grow={shift.break_minutes()}></span>
      <span class="overtime" style.flex-grow={shift.overtime_minutes()}></span>
    </div>
    <p class="hint">{working.day_sentence(shift)}</p>
  </div>
}

view LearningDays() {
  fn add() {
    job.change_order(it => if it.learning.size < most_learning_days { it.learning.push(50) })
  }

  <div class="whole learning" tabindex="-1">
    <p class="hint">"How much of a full day’s work is done on each of the first working days."</p>
    for at, share in job.order.learning key at { <LearningRow share={share} at={at}/> }
    <button class="small" disabled={job.order.learning.size >= most_learning_days} on.click={add()}>
      <Icon name={icons.plus}/>"Add a learning day"
    </button>
  </div>
}

// Another tab may have shortened the list since this was drawn.
view LearningRow(share: Share, at: Size) {
  <div class="learning-day">
    <span>"Day {at + 1}"</span>
    <WholeField
      label="Learning day {at + 1} (%)"
      number={share}
      on.enter={job.change_order(it => if at < it.learning.size { it.learning[at] = value })}
    />
    <span class="hint">"%"</span>
    <button
      class="icon small ghost"
      aria-label="Remove learning day {at + 1}"
      on.click={job.change_order(it => if at < it.learning.size { _ = it.learning.remove(at) })}
    >
      <Icon name={icons.x}/>
    </button>
  </div>
}

view Timing(estimate: Estimate) {
  <p class="timing">
    if job.last_day is some(day) {
      "Sewing ends on " <b>{locale.date(day)}</b> ", after "
    } else {
      "Sewing takes "
    }
    "{estimate.days.with_noun("working day", "working days")}. "
    if job.order.holidays.is_empty() {
      "Fridays are off, and public holidays would add to that."
    } else {
      "Fridays and the holidays are off."
    }
  </p>
}
