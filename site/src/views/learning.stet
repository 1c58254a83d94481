// The learning days, on which a line does only a share of a full day's work.
import icons { Icon }
import ../job
import ../rules/promise { Share, most_learning_days }
import ./entry { WholeField }

pub view LearningDays() {
  fn add() {
    job.change_order(it => if it.learning.size < most_learning_days { it.learning.push(50) })
  }

  <div class="learning" tabindex="-1">
    <p class="hint">"How much of a full day’s work is done on each of the first working days."</p>
    for at, share in job.order.learning key at { <LearningRow share={share} at={at}/> }
    <button class="small" disabled={job.order.learning.size >= most_learning_days} on.click={add()}>
      <Icon name={icons.plus}/>"Add a learning day"
    </button>
  </div>
}

// Another tab may have shortened the list since this was drawn.
view LearningRow(share: Share, at: Size) {
  <div class="learning-day">
    <span>"Day {at + 1}"</span>
    <WholeField
      label="Learning day {at + 1} (%)"
      number={share}
      on.enter={job.change_order(it => if at < it.learning.size { it.learning[at] = value })}
    />
    <span class="hint">"%"</span>
    <button
      class="icon small ghost"
      aria-label="Remove learning day {at + 1}"
      on.click={job.change_order(it => if at < it.learning.size { _ = it.learning.remove(at) })}
    >
      <Icon name={icons.x}/>
    </button>
  </div>
}
