// The holidays, on which nothing is sewn.
import icons { Icon }
import time { Date }
import ../job
import ../rules/workdays { Holiday, add_holiday, most_holidays }
import ./date_field { DateField }
import ./notice

const wants_both_days = "Enter its first day and its last day."

pub view Holidays() {
  <div class="holidays" tabindex="-1">
    for at, holiday in job.order.holidays { <HolidayRow holiday={holiday} number={at + 1}/> }
    if job.order.holidays.size < most_holidays {
      <NewHoliday/>
    } else {
      <p class="hint">"There’s room for {most_holidays} holidays. Remove one to add another."</p>
    }
  </div>
}

view HolidayRow(holiday: Holiday, number: Int) {
  live named = "Holiday {number}"

  fn move(first: Date, last: Date) {
    (from, to) = in_order(@named, first, last) else return
    job.change_holiday(holiday.id, it => it = Holiday { ..it, first: from, last: to })
  }

  <div class="holiday">
    <div class="naming">
      <input
        aria-label="Name of holiday {number}"
        value={holiday.name}
        on.input={job.change_holiday(holiday.id, it => it.name = copy value)}
      />
      <button
        class="icon small ghost"
        aria-label="Remove holiday {number}"
        on.click={job.change_order(it => it.holidays.retain(other => other.id != holiday.id))}
      >
        <Icon name={icons.x}/>
      </button>
    </div>
    <DateField
      aria-label="First day of holiday {number}"
      named={@named}
      wants={wants_both_days}
      in_use={holiday.first}
      on.enter={move(value, holiday.last)}
    />
    <DateField
      aria-label="Last day of holiday {number}"
      named={@named}
      wants={wants_both_days}
      in_use={holiday.last}
      on.enter={move(holiday.first, value)}
    />
  </div>
}

view NewHoliday() {
  var name = ""
  var first: Date? = none
  var last: Date? = none

  fn add() {
    (from, to) = in_order("New holiday", @first, @last) else return
    entered = copy @name
    job.change_order(it => add_holiday(edit it.holidays, entered, from, to))
    (@name, @first, @last) = ("", none, none)
  }

  <form class="holiday new" on.submit={add()}>
    <label class="whole">"New holiday" <input placeholder="Its name" value={edit @name}/></label>
    <label>"First day" <input type="date" value={edit @first}/></label>
    <label>"Last day" <input type="date" value={edit @last}/></label>
    <button class="small whole"><Icon name={icons.plus}/>"Add the holiday"</button>
  </form>
}

// Returns none if these can't be a holiday's days, and says why.
fn in_order(label: Str, first: Date?, last: Date?) -> (Date, Date)? {
  var reason = wants_both_days
  if first is some(from) and last is some(to) {
    if from <= to { return (from, to) }
    reason = "The last day can’t be before the first."
  }

  notice.refuse_entry(label, reason)
  none
}
