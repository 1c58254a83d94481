// All that a merchandiser has entered about a buyer's inquiry, and the figures that follow from it.
import json { Json }
import ./arrange { arranged }
import ./balance { balance }
import ./estimate { Order, Outcome, is_for, is_on, outcome_for, outcome_on }
import ./factory { Factory }
import ./line { Line, Station }
import ./shift { Shift }
import ./style { Style }

pub data Job {
  style: Style,
  quoted: Style,
  factory: Factory,
  shift: Shift,
  order: Order,

  // Each style keeps its own, so that trying another detail doesn't lose a person's work.
  arrangements: Map<Style, List<Station>> = Map(),
}

pub Job is Json

// What this factory, shift and order would make of any style.
pub fn Job.outcome(self, style: Style) -> Outcome {
  // Whoever arranged the line, the figures are for what was entered.
  claim is_for(result, style, @factory, @shift, @order)
  claim if @line_by_hand(style) is some(line) { is_on(result, line, @shift) }
  claim if @line_by_hand(style) is none and balance(style, @factory) returns line {
    is_on(result, line, @shift)
  }

  if @line_by_hand(style) is some(line) { return outcome_on(line, @shift, @order) }
  outcome_for(style, @factory, @shift, @order)
}

// A saved arrangement is checked each time, since the factory may have changed since it was made.
pub fn Job.line_by_hand(self, style: Style) -> Line? {
  claim if result is some(line) { line.style == style and identical(line.factory, @factory) }

  stations = try @arrangements.get(style.as_sewn())
  arranged(style, @factory, stations) catch _ { return none }
}
