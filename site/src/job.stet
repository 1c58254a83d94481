// The job that's being quoted, which is saved in the browser. Other files change it only through
// the functions here.
import locale
import storage
import time
import widgets/toasts
import ./rules/before { work_before }
import ./rules/choice { Choice, differences }
import ./rules/deadline { Deadline, deadline_for }
import ./rules/effect { Effect, balanced_output_of, effect_of }
import ./rules/estimate { Estimate, Order, Outcome }
import ./rules/factory { Count, Factory, Resource, Shortage, example_factory }
import ./rules/hiring
import ./rules/inquiry { Job, JobPart }
import ./rules/line { Line }
import ./rules/machine { Machine }
import ./rules/operation { Operation, Seconds }
import ./rules/shift { Break, Shift, example_shift }
import ./rules/style { Style }
import ./rules/workdays { Holiday }

// A first visit opens on the buyer's question: the quote has one pocket, and they'd like two.
fn example_job() -> Job {
  Job {
    style: Style { pockets: :two },
    quoted: Style { pockets: :one },
    factory: example_factory(),
    shift: example_shift(),
    order: Order { name: "Men’s oxford shirt", quantity: 12_000, day_rate: 18 },
  }
}

live saved = storage.slot("shirt-line", example_job())

// Unreadable text alone isn't enough, since a tab that was already open keeps the job that it had,
// and a change may have been made that couldn't be saved.
pub live is_example_standing_in = @saved.is_unreadable and @saved.value == example_job()

pub live style = @saved.value.style
pub live quoted = @saved.value.quoted
pub live factory = @saved.value.factory
pub live shift = @saved.value.shift
pub live order = @saved.value.order

pub live changes = differences(@quoted, @style)
pub live done_before = work_before(@style, @factory)
pub live outcome = outcome_of(@style)
pub live quoted_estimate = outcome_of(@quoted).estimate()

pub live arrangement = @saved.value.arrangement_state(@style)
pub live quoted_arrangement = @saved.value.arrangement_state(@quoted)
pub live balanced_output = balanced_output_of(@saved.value, @style)

var today = locale.local_date(Clock.now())

// One long wait for midnight would run late on a laptop that slept through some of it.
task follow_calendar {
  loop {
    await sleep(1m)
    @today = locale.local_date(Clock.now())
  }
}

pub live start = if @order.start is none { @today } else { @order.start }
pub live first_day = working_day(1)
pub live last_day = if @outcome is :ready(estimate) { working_day(estimate.days) } else { none }

pub live deadline = deadline_of(@outcome.estimate())
pub live quoted_deadline = deadline_of(@quoted_estimate)

fn deadline_of(estimate: Estimate?) -> Deadline? { deadline_for(try estimate, try @start) }

fn working_day(number: Int) -> time.Date? { workdays.last_day(try @start, number, @order.holidays) }

pub fn outcome_of(candidate: Style) -> Outcome { @saved.value.outcome(candidate) }

pub fn effect_of_choosing(candidate: Style) -> Effect {
  effect_of(@saved.value, candidate, @balanced_output)
}

// Without a due date, this doesn't go to the trouble of making a line.
pub fn would_be_late(candidate: Style) -> Bool {
  @order.due is not none and deadline_of(outcome_of(candidate).estimate())?.is_late() == true
}

pub fn operators_needed() -> Count? { hiring.operators_needed(@saved.value, try @start) }

// What the page would show if the factory were this one.
pub fn outcome_in(other: Factory) -> Outcome {
  Job { ..@saved.value, factory: other }.outcome(@style)
}

pub fn choose(choice: Choice) {
  @saved.change(job => job.style = choice.applied_to(job.style))
}

pub fn quote_this_style() { @saved.change(job => job.quoted = job.style) }

pub fn return_to_quote() { @saved.change(job => job.style = job.quoted) }

pub fn set_count(resource: Resource, count: Count) {
  @saved.change(job => job.factory.set_count(resource, count))
}

pub fn set_seconds(operation: Operation, machine: Machine, seconds: Seconds) {
  @saved.change(job => job.factory.set_seconds(operation, machine, seconds))
}

pub fn set_ticked(operation: Operation, is_ticked: Bool) {
  @saved.change(job => job.factory.set_ticked(operation, is_ticked))
}

pub fn reset_times() {
  discard_for(:times(Map()), "All the times are back to the examples.")
}

pub fn supply(lacking: [Shortage]) {
  @saved.change(job => job.factory = job.factory.supplied_with(lacking) else return)
}

pub fn change_order(change: fn(edit Order)) { @saved.change(job => change(edit job.order)) }

pub fn change_shift(change: fn(edit Shift)) { @saved.change(job => change(edit job.shift)) }

// Does nothing if another tab has removed the break.
pub fn change_break(id: Int, change: fn(edit Break)) {
  change_shift(it => {
    if edit it.breaks.first_where(pause => pause.id == id) is some(pause) { change(edit pause) }
  })
}

// Does nothing if another tab has removed the holiday.
pub fn change_holiday(id: Int, change: fn(edit Holiday)) {
  change_order(it => {
    if edit it.holidays.first_where(other => other.id == id) is some(holiday) {
      change(edit holiday)
    }
  })
}

pub fn keep_arrangement(line: Line) {
  fresh = JobPart.arrangement(line.style, line.stations)
  match @arrangement {
    :absent | :in_use => _ = exchange(fresh)

    // The line that was changed is the automatic one, so the saved arrangement would go unseen.
    :for_other_work | :too_big => discard_for(fresh, "That replaced your earlier arrangement.")
  }
}

pub fn forget_arrangement() {
  discard_for(:arrangement(@style, none), "Your arrangement was discarded.")
}

pub fn start_over() {
  discard_for(:everything(example_job()), "Everything is back to the example.")
}

// Puts `fresh` in place of that part of the job, and offers Undo. The job can change while that's
// on offer, in this tab or another, so Undo may discard something too. It then offers Redo.
action discard_for(fresh: JobPart, notice: Text) {
  overlap if running

  var earlier = exchange(fresh), latest_notice = copy notice
  if earlier == fresh { return }
  while await toasts.show_with_button(latest_notice, "Undo") {
    later = exchange(earlier)
    if later == fresh { return }
    if not await toasts.show_with_button("Undo also took back your later changes.", "Redo") {
      return
    }

    earlier = exchange(later)
    latest_notice = "Your later changes are back."
  }
}

fn exchange(part: JobPart) -> JobPart { @saved.change(job => job.exchange(part)) }
