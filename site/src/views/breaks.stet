// The breaks in a shift.
import icons { Icon }
import ../job
import ../rules/shift { Break }
import ./entry { WholeField }

const most_breaks = 6

pub view Breaks() {
  <div class="breaks" tabindex="-1">
    for at, pause in job.shift.breaks { <BreakRow pause={pause} number={at + 1}/> }
    <button
      class="small"
      disabled={job.shift.breaks.size >= most_breaks}
      on.click={job.change_shift(it => it.add_break())}
    >
      <Icon name={icons.plus}/>"Add a break"
    </button>
  </div>
}

view BreakRow(pause: Break, number: Int) {
  <div class="break">
    <input
      aria-label="Name of break {number}"
      maxlength="30"
      value={pause.name}
      on.input={job.change_break(pause.id, it => it.name = copy value)}
    />
    <WholeField
      label="Minutes of break {number}"
      number={pause.minutes}
      on.enter={job.change_break(pause.id, it => it.minutes = value)}
    />
    <span class="hint">"min"</span>
    <button
      class="icon small ghost"
      aria-label="Remove break {number}"
      on.click={job.change_shift(it => it.breaks.retain(other => other.id != pause.id))}
    >
      <Icon name={icons.x}/>
    </button>
  </div>
}
