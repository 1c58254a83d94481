// How many operators it would take to meet the due date.
import time { Date }
import ./deadline { deadline_for }
import ./factory { Count, Factory, most_of_each }
import ./inquiry { Job }

// Whether the page would say on time, if the factory had this many operators and no other change.
fn is_on_time_with(operators: Count, job: Job, start: Date) -> Bool {
  larger = Job { ..job, factory: Factory { ..job.factory, operators } }
  estimate = larger.outcome(job.style).estimate() else return false
  deadline_for(estimate, start)?.is_late() == false
}

// Every count is tried, since more can be worse: they may bring back a slow arrangement that the
// factory has too few for now, or a faster line that takes longer to fill.
pub fn operators_needed(job: Job, start: Date) -> Count? {
  claim if result is some(needed) {
    needed > job.factory.operators and is_on_time_with(needed, job, start)
  }

  claim every operators: Count {
    if job.factory.operators < operators and (result is none or operators < (result else 0)) {
      not is_on_time_with(operators, job, start)
    }
  }

  for operators in job.factory.operators + 1..=most_of_each {
    if is_on_time_with(operators, job, start) { return operators }
  }

  none
}
