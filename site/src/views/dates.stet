// The day that sewing starts and the day that it's due, either of which can be left out.
import icons { Icon }
import time
import ../job
import ./date_field { DateField }

pub view Dates() {
  // This is blank while sewing starts today, or picking today wouldn't be a change.
  <OptionalDate
    label="Sewing starts"
    noun="start date"
    hint="Sewing starts today, whichever day that is."
    in_use={job.order.start}
    on.set={job.change_order(it => it.start = value)}
  />
  <OptionalDate
    label="Sewing due"
    noun="due date"
    hint="Optional"
    in_use={job.order.due}
    on.set={job.change_order(it => it.due = value)}
  />
}

// The hint stands where Clear would, while there's no date.
view OptionalDate(label: Str, noun: Str, hint: Str, in_use: time.Date?, on.set: time.Date?) {
  <div class="optional-date" tabindex="-1">
    <label>
      {label}
      <DateField
        named={label}
        wants="Enter a date that exists, with its day, month and year."
        in_use={in_use}
        on.enter={on.set(value)}
      />
    </label>
    if in_use is none {
      <span class="hint">{hint}</span>
    } else {
      <button class="ghost" aria-label="Clear the {noun}" on.click={on.set(none)}>
        <Icon name={icons.x}/>"Clear"
      </button>
    }
  </div>
}
