// What a tile says that its style would do to the day's output.
import ./estimate { outcome_for }
import ./inquiry { Job }
import ./obstacle { Obstacle, obstacle_to }
import ./style { Style }

pub type Effect = gain_or_loss(Int) | whole_output(Int) | blocked(Obstacle)

// The shirts a day on a style's automatic line, whether or not that line is the one in use.
pub fn balanced_output_of(job: Job, style: Style) -> Int? {
  outcome_for(style, job.factory, job.shift, job.order).estimate()?.shirts_a_day
}

// `balanced_now` is the chosen style's balanced output, which is worked out once for all the tiles.
pub fn effect_of(job: Job, style: Style, balanced_now: Int?) -> Effect {
  if balanced_now is some(now) and balanced_output_of(job, style) is some(shirts) {
    return :gain_or_loss(shirts - now)
  }

  outcome = job.outcome(style)
  if outcome is :ready(estimate) { return :whole_output(estimate.shirts_a_day) }
  :blocked(obstacle_to(outcome) else panic("there's a reason for having no estimate"))
}

// Arranging lines by hand never changes a gain or a loss, or whether a tile shows one.
pub proof fn gains_ignore_arrangements(job: Job, style: Style) {
  spec plain = Job { ..job, arrangements: Map() }
  claim if balanced_output_of(job, job.style) returns now
      and balanced_output_of(plain, job.style) returns plain_now
      and effect_of(job, style, now) returns effect
      and effect_of(plain, style, plain_now) returns plain_effect {
    if effect is :gain_or_loss(_) or plain_effect is :gain_or_loss(_) { effect == plain_effect }
  }
}
