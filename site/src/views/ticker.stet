// On a phone the sketch is out of sight while details are chosen, so this strip stands in for it.
import ../job
import ../rules/obstacle { obstacle_to }
import ../rules/wording/formats
import ./shirt { Shirt }

pub view Ticker() {
  <div class="ticker" aria-hidden="true">
    <svg viewBox="-240 20 480 464"><Shirt style={job.style}/></svg>
    if job.outcome is :ready(estimate) {
      <span><b>{estimate.shirts_a_day.with_commas()}</b>"a day"</span>
      <span><b>{estimate.days.with_commas()}</b>"working days"</span>
      <span><b>{formats.dollars(estimate.shirt_mills)}</b>"a shirt"</span>
    } else if obstacle_to(job.outcome) is some(obstacle) {
      <span class="danger">{obstacle.heading}</span>
    }
  </div>
}
