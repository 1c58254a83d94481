// The job that's being quoted, which is saved in the browser. Other files change it only through
// the functions here.
import json { Json }
import locale
import storage
import ./rules/choice { Choice, differences }
import ./rules/estimate { Order, Outcome, outcome_for }
import ./rules/factory { Count, Factory, Resource, Shortage, example_factory }
import ./rules/shift as shifts { Break, Shift, example_shift }
import ./rules/style { Style }

data Job { style: Style, quoted: Style, factory: Factory, shift: Shift, order: Order }
Job is Json

// A first visit opens on the buyer's question: the quote has one pocket, and they'd like two.
fn example_job() -> Job {
  Job {
    style: Style { pockets: :two },
    quoted: Style { pockets: :one },
    factory: example_factory(),
    shift: example_shift(),
    order: Order { name: "Men’s oxford shirt", quantity: 12_000, day_rate: 18 },
  }
}

live saved = storage.slot("shirt-line", example_job())

pub live style = @saved.value.style
pub live quoted = @saved.value.quoted
pub live factory = @saved.value.factory
pub live shift = @saved.value.shift
pub live order = @saved.value.order

pub live changes = differences(@quoted, @style)
pub live outcome = outcome_of(@style)
pub live quoted_estimate = outcome_of(@quoted).estimate()

var today = locale.local_date(Clock.now())

pub live first_day = if @order.start is none { @today } else { @order.start }

pub live last_day = if @first_day is some(start) and @outcome is :ready(estimate) {
  shifts.last_day(start, estimate.days)
} else {
  none
}

// What this factory, shift and order would make of any style.
pub fn outcome_of(candidate: Style) -> Outcome { outcome_for(candidate, @factory, @shift, @order) }

pub fn choose(choice: Choice) {
  @saved.change(job => job.style = choice.applied_to(job.style))
}

pub fn quote_this_style() { @saved.change(job => job.quoted = job.style) }

pub fn return_to_quote() { @saved.change(job => job.style = job.quoted) }

pub fn set_count(resource: Resource, count: Count) {
  @saved.change(job => job.factory.set_count(resource, count))
}

pub fn supply(lacking: [Shortage]) {
  @saved.change(job => job.factory = job.factory.supplied_with(lacking) else return)
}

pub fn change_order(change: fn(edit Order)) { @saved.change(job => change(edit job.order)) }

pub fn change_shift(change: fn(edit Shift)) { @saved.change(job => change(edit job.shift)) }

// Does nothing if another tab has removed the break.
pub fn change_break(id: Int, change: fn(edit Break)) {
  change_shift(it => {
    if edit it.breaks.first_where(pause => pause.id == id) is some(pause) { change(edit pause) }
  })
}
