// Why a style has no estimate, in the words that each part of the page uses.
import ./estimate { Outcome }

pub table Obstacle | heading: Str                                      | brief: Str   | of_quote: Str {
  impossible       | "The factory can’t make this shirt."              | "can’t make" | "The factory can’t make the quoted style"
  too_small        | "The automatic line is too big for this factory." | "needs more" | "The quote’s automatic line is too big for this factory"
  no_time          | "The shift has no time for a shirt."              | "no time"    | "The shift has no time for the quoted style"
  no_work          | "No work is left for the line."                   | "no work"    | "The quoted style leaves no work for the line"
}

// Returns none if there's an estimate.
pub fn obstacle_to(outcome: Outcome) -> Obstacle? {
  // However much else is lacking, nobody is sent to try another order of work that can't help.
  claim if outcome is :short_of(lacking) {
    every it in lacking { it.available != 0 or result == Obstacle.impossible }
  }

  match outcome {
    :ready(_) => none
    // The balancer tries only the listed order, and another may need less. But no order can do
    // without something altogether, since the balancer uses a stand-in wherever there is one.
    :short_of(lacking) => if lacking.any(it => it.available == 0) {
      :impossible
    } else {
      :too_small
    }
    :no_time => :no_time
    :no_work => :no_work
  }
}
