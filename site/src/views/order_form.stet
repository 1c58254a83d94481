// The Order tab: the order itself, and then a form for each thing that sets its days.
import locale
import ../job
import ../rules/estimate { Estimate }
import ./dates { Dates }
import ./entry { DollarField, WholeField }
import ./holidays { Holidays }
import ./learning { LearningDays }
import ./shift_form { ShiftForm }

pub view OrderForm() {
  <section class="group">
    <label class="whole">
      "Style name"
      <input
        maxlength="60"
        value={job.order.name}
        on.input={job.change_order(it => it.name = copy value)}
      />
    </label>
    <label class="whole">
      "Shirts ordered"
      <WholeField
        label="Shirts ordered"
        number={job.order.quantity}
        on.enter={job.change_order(it => it.quantity = value)}
      />
    </label>
    <Dates/>
    <label class="whole">
      "An operator’s day, with overheads (US$)"
      <DollarField
        label="An operator’s day, with overheads (US$)"
        number={job.order.day_rate}
        on.enter={job.change_order(it => it.day_rate = value)}
      />
    </label>
  </section>
  <section class="group"><ShiftForm/></section>
  <section class="group">
    <h2 class="whole">"Holidays"</h2>
    <div class="whole"><Holidays/></div>
  </section>
  <section class="group">
    <h2 class="whole">"Learning days"</h2>
    <LearningDays/>
  </section>
  if job.outcome is :ready(estimate) { <Timing estimate={estimate}/> }
}

view Timing(estimate: Estimate) {
  <p class="timing">
    if job.last_day is some(day) {
      "Sewing ends on " <b>{locale.date(day)}</b> ", after "
    } else {
      "Sewing takes "
    }
    "{estimate.days.with_noun("working day", "working days")}. "
    if job.order.holidays.is_empty() {
      "Fridays are off, and public holidays would add to that."
    } else {
      "Fridays and the holidays are off."
    }
  </p>
}
