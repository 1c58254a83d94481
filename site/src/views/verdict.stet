// The answer to the buyer's question, with the main figures beside those of the quote.
import icons { Icon }
import ../job
import ../rules/estimate { Estimate }
import ../rules/factory { Shortage }
import ../rules/obstacle { Obstacle, obstacle_to }
import ../rules/wording/comparison
import ../rules/wording/formats
import ../rules/wording/refusals
import ./due { Due }

pub view Verdict() {
  // When there are many changes, what each was before would crowd out the answer.
  live changes = if job.changes.size <= 2 {
    comparison.change_list(job.quoted, job.style)
  } else {
    job.changes.map(question => question.answer_in(job.style).title())
  }

  <section class="verdict" aria-label="What it costs">
    <ul class="changes">
      for change in @changes { <li>{change}</li> }
      if job.changes.is_empty() { <li class="plain-chip">"As quoted"</li> }
      if job.arrangement == :in_use { <li class="plain-chip">"Line arranged by hand"</li> }
      if not job.changes.is_empty() and job.quoted_arrangement == :in_use {
        <li class="plain-chip">"Quote’s line arranged by hand"</li>
      }
    </ul>
    <div class="answer" aria-live="polite">
      if obstacle_to(job.outcome) is some(obstacle) { <h2 class="problem">{obstacle.heading}</h2> }
      match job.outcome {
        :ready(estimate) => <Answer now={estimate}/>
        :short_of(lacking) => <Shortages lacking={lacking}/>
        :no_time => <NoTime/>
        :no_work => <p>
          "All of this shirt’s work is done before the line. Untick some, on Operation times."
        </p>
      }
      <Due/>
      if job.deadline?.is_late() == true { <Hiring/> }
    </div>
    if job.outcome is :ready(estimate) {
      <Figures now={estimate} quoted={job.quoted_estimate else estimate}/>
    }
    <div class="row">
      <button class="small" disabled={job.changes.is_empty()} on.click={job.quote_this_style()}>
        <Icon name={icons.pin}/>"Make this the quote"
      </button>
      <button
        class="small ghost"
        disabled={job.changes.is_empty()}
        on.click={job.return_to_quote()}
      >
        <Icon name={icons.undo_2}/>"Back to the quote"
      </button>
    </div>
  </section>
}

view Answer(now: Estimate) {
  if not job.changes.is_empty() and job.quoted_estimate is some(quoted) {
    <h2>{comparison.headline(quoted, now)}</h2>
    <p>{comparison.explanation(quoted, now)}</p>
  } else {
    <h2>"This shirt costs {formats.dollars(now.shirt_mills)} to sew."</h2>
    if job.changes.is_empty() {
      <p>"Choose any other detail to see what it would do to the line, the days and the cost."</p>
    } else if obstacle_to(job.outcome_of(job.quoted)) is some(obstacle) {
      <p>"{obstacle.of_quote}, so there’s nothing to compare it with."</p>
    }
  }
}

view Hiring() {
  live needed = job.operators_needed()

  if @needed is some(operators) {
    <button class="remedy hiring" on.click={job.set_count(:operators, operators)}>
      <Icon name={icons.user_plus}/>
      "Add {(operators - job.factory.operators).with_noun("operator", "operators")} to meet the date"
    </button>
  } else {
    <p class="hiring">"Operators alone can’t meet the date."</p>
  }
}

view Shortages(lacking: [Shortage]) {
  for at, shortage in lacking key at { <p>{refusals.shortage_sentence(shortage)}</p> }
  if obstacle_to(job.outcome) == Obstacle.too_small {
    <p>
      "Another order of work may need less. To try one, add what’s lacking, arrange the line by hand, "
      "and then put the counts back."
    </p>
  }
  <button class="primary remedy" on.click={job.supply(lacking)}>
    "Add {refusals.additions(lacking)}"
  </button>
}

view NoTime() {
  <p>"Shorten the breaks or lengthen the shift, on the Order tab."</p>

  // The board has this button too, but isn't drawn without an estimate.
  if job.arrangement == :in_use {
    <button class="remedy" on.click={job.forget_arrangement()}>
      <Icon name={icons.wand_sparkles}/>"Balance automatically"
    </button>
  }
}

view Figures(now: Estimate, quoted: Estimate) {
  <dl class="figures">
    <Figure
      label="Minutes per shirt"
      now={formats.hundredths(now.seconds_a_shirt)}
      quoted={formats.hundredths(quoted.seconds_a_shirt)}
      unit={:minutes}
    />
    <Figure
      label="Shirts a day"
      now={now.shirts_a_day}
      quoted={quoted.shirts_a_day}
      unit={:shirts}
    />
    <Figure label="Working days" now={now.days} quoted={quoted.days} unit={:days}/>
    <Figure label="Sewing cost" now={now.shirt_mills} quoted={quoted.shirt_mills} unit={:mills}/>
  </dl>
}

type Unit = minutes | shirts | days | mills

fn Unit.show(self, amount: Int) -> Text {
  match self {
    :minutes => formats.from_hundredths(amount)
    :shirts | :days => amount.with_commas()
    :mills => formats.dollars(amount)
  }
}

view Figure(label: Str, now: Int, quoted: Int, unit: Unit) {
  is_better = if unit == :shirts { now > quoted } else { now < quoted }

  <div>
    <dt>{label}</dt>
    <dd class="amount">{unit.show(now)}</dd>
    if now != quoted {
      <dd class="was" class.better={is_better}>
        <Icon name={if now > quoted { icons.arrow_up } else { icons.arrow_down }}/>
        "from {unit.show(quoted)}"
      </dd>
    }
  </div>
}
