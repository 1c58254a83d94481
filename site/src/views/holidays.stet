// The holidays, on which nothing is sewn.
import icons { Icon }
import time { Date }
import widgets/toasts
import ../job
import ../rules/workdays { Holiday, add_holiday, most_holidays }

pub view Holidays() {
  <div class="holidays" tabindex="-1">
    for at, holiday in job.order.holidays { <HolidayRow holiday={holiday} number={at + 1}/> }
    if job.order.holidays.size < most_holidays {
      <NewHoliday/>
    } else {
      <p class="hint">"There’s room for {most_holidays} holidays. Remove one to add another."</p>
    }
  </div>
}

view HolidayRow(holiday: Holiday, number: Int) {
  fn move(first: Date?, last: Date?) {
    (from, to) = in_order("Holiday {number}", first, last) else return
    job.change_holiday(holiday.id, it => it = Holiday { ..it, first: from, last: to })
  }

  <div class="holiday">
    <div class="naming">
      <input
        aria-label="Name of holiday {number}"
        value={holiday.name}
        on.input={job.change_holiday(holiday.id, it => it.name = copy value)}
      />
      <button
        class="icon small ghost"
        aria-label="Remove holiday {number}"
        on.click={job.change_order(it => it.holidays.retain(other => other.id != holiday.id))}
      >
        <Icon name={icons.x}/>
      </button>
    </div>
    <DayField
      aria-label="First day of holiday {number}"
      in_use={holiday.first}
      on.enter={move(value, holiday.last)}
    />
    <DayField
      aria-label="Last day of holiday {number}"
      in_use={holiday.last}
      on.enter={move(holiday.first, value)}
    />
  </div>
}

// A date that's picked is entered at once. One that's typed waits for Enter or for the focus to
// leave, since on the way to the 20th the field holds the 2nd, which mustn't be kept or refused.
view DayField(in_use: Date, on.enter: Date?, ...input) {
  var day: Date? = in_use
  var is_typing = false
  var entries = 0

  // After an entry that's refused, nothing else has changed that would put the field back.
  task follow_job {
    restart on in_use, @is_typing, @entries

    if not @is_typing { @day = in_use }
  }

  fn finish() {
    if @day != in_use { on.enter(@day) }
    @is_typing = false
    @entries += 1
  }

  <input
    type="date"
    value={edit @day}
    on.keydown={if event.key == "Enter" { finish() } else { @is_typing = true }}
    on.change={if not @is_typing { finish() }}
    on.blur={finish()}
    ...
  />
}

view NewHoliday() {
  var name = ""
  var first: Date? = none
  var last: Date? = none

  fn add() {
    (from, to) = in_order("New holiday", @first, @last) else return
    entered = copy @name
    job.change_order(it => add_holiday(edit it.holidays, entered, from, to))
    (@name, @first, @last) = ("", none, none)
  }

  <form class="holiday new" on.submit={add()}>
    <label class="whole">"New holiday" <input placeholder="Its name" value={edit @name}/></label>
    <label>"First day" <input type="date" value={edit @first}/></label>
    <label>"Last day" <input type="date" value={edit @last}/></label>
    <button class="small whole"><Icon name={icons.plus}/>"Add the holiday"</button>
  </form>
}

// Returns none if these can't be a holiday's days, and says why.
fn in_order(label: Str, first: Date?, last: Date?) -> (Date, Date)? {
  var reason = "Enter its first day and its last day."
  if first is some(from) and last is some(to) {
    if from <= to { return (from, to) }
    reason = "The last day can’t be before the first."
  }

  toasts.show("{label}: {reason}", kind: :error, duration: 8s)
  none
}
