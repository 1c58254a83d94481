// Why a style has no estimate, in the words that each part of the page uses.
import ./estimate { Outcome }

pub table Obstacle | heading: Str                         | brief: Str   | of_quote: Str {
  impossible       | "The factory can’t make this shirt." | "can’t make" | "The factory can’t make the quoted style"
  no_time          | "The shift has no time for a shirt." | "no time"    | "The shift has no time for the quoted style"
}

// Returns none if there's an estimate.
pub fn obstacle_to(outcome: Outcome) -> Obstacle? {
  match outcome {
    :ready(_) => none
    :short_of(_) => :impossible
    :no_time => :no_time
  }
}
