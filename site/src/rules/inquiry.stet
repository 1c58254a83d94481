// All that a merchandiser has entered about a buyer's inquiry, and the figures that follow from it.
import json { Json }
import ./arrange { arranged }
import ./balance { balance, has_same_work }
import ./before { line_work }
import ./estimate { Order, Outcome, is_for, is_on, outcome_for, outcome_on }
import ./factory { Factory, OwnTimes }
import ./line { Line, Station }
import ./shift { Shift }
import ./style { Style }

// This is what's saved in the browser, with all the types inside it. After any change to them, the
// jobs in site/src/earlier_jobs.tests still have to open.
pub data Job {
  style: Style,
  quoted: Style,
  factory: Factory,
  shift: Shift,
  order: Order,

  // Each style keeps its own, so that trying another detail doesn't lose a person's work.
  arrangements: Map<Style, List<Station>> = Map(),
}

pub Job is Json

// What this factory, shift and order would make of any style.
pub fn Job.outcome(self, style: Style) -> Outcome {
  // Whoever arranged the line, the figures are for what was entered.
  claim is_for(result, style, @factory, @shift, @order)
  claim if @line_by_hand(style) is some(line) { is_on(result, line, @shift) }
  claim if @line_by_hand(style) is none and balance(style, @factory) returns line {
    is_on(result, line, @shift)
  }

  claim if result is :ready(estimate) { estimate.is_by_hand == (@line_by_hand(style) is not none) }

  if @line_by_hand(style) is some(line) {
    return outcome_on(line, @shift, @order, is_by_hand: true)
  }

  outcome_for(style, @factory, @shift, @order)
}

// A saved arrangement is checked each time, since the factory may have changed since it was made.
pub fn Job.line_by_hand(self, style: Style) -> Line? {
  claim if result is some(line) { line.style == style and identical(line.factory, @factory) }

  // It's the arrangement that was saved for this style, and not just any line that would do.
  claim if result is some(line) {
    @arrangements.get(style.as_sewn()) is some(saved) and has_same_work(line.stations, saved)
  }

  stations = try @arrangements.get(style.as_sewn())
  arranged(style, @factory, stations) catch _ { return none }
}

// What has become of the arrangement that a person made for a style. Unless it's in use, the style
// has the automatic line.
pub type ArrangementState =
  | absent
  | in_use
  | for_other_work  // The ticks now leave other work for the line. It may be too big as well.
  | too_big  // One that was damaged in storage, and so breaks another rule, counts as this too.

pub fn Job.arrangement_state(self, style: Style) -> ArrangementState {
  claim (result == :absent) == not @arrangements.has(style.as_sewn())
  claim (result == :in_use) == (@line_by_hand(style) is not none)

  stations = @arrangements.get(style.as_sewn()) else return :absent
  if @line_by_hand(style) is not none { return :in_use }
  arranged_work = Set.of(stations.flat_map(it => it.operations))
  if arranged_work == Set.of(line_work(style, @factory)) { :too_big } else { :for_other_work }
}

// A part of the job that one press can discard.
pub type JobPart =
  | everything(Job)
  | times(OwnTimes)
  | arrangement(style: Style, stations: List<Station>?)

// Puts this part in the job, and returns what was in its place.
pub fn Job.exchange(edit self, take part: JobPart) -> JobPart {
  match take part {
    :everything(job) => :everything(replace(edit self, job))
    :times(times) => :times(replace(edit @factory.own_times, times))
    :arrangement(style, stations) => {
      before = @arrangements.swap_remove(style.as_sewn())
      if stations is some(kept) { @arrangements[style.as_sewn()] = kept }
      :arrangement(style, before)
    }
  }
}

spec fn exchanged_and_back(job: Job, part: JobPart) -> Job {
  var changed = job
  removed = changed.exchange(part)
  _ = changed.exchange(removed)
  changed
}

// What an exchange returns is all that's needed to have the job as it was.
pub proof fn exchange_loses_nothing(job: Job, part: JobPart) {
  claim exchanged_and_back(job, part) == job
}
