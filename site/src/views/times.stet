// The operation bulletin, in which a factory can put its own times and tick what's done before the
// line.
import extra/data_table { column }
import ../job
import ../rules/before { awaited_on_line }
import ../rules/bulletin { Entry }
import ../rules/estimate { Estimate }
import ../rules/machine { Machine }
import ../rules/operation { Operation, Seconds }
import ../rules/wording/refusals
import ./entry { WholeField }

pub view Times(estimate: Estimate?) {
  // One page has room for every operation.
  var query = data_table.Query { page_size: 100 }
  live columns = [
    column("name", "Operation"),
    column("step", "Step", numeric: true, searchable: false),
    column("part", "Part", filter: true),
    column("machine_name", "Machine", filter: true),
    column("station", "Station", numeric: true, searchable: false),
    column("after", "After steps", sortable: false, searchable: false),
    column("seconds", "Seconds", numeric: true, searchable: false),
    column("is_before", "Done before the line", sortable: false, searchable: false),
  ]
  live entries = if estimate is some(ready) {
    bulletin.entries(ready.line)
  } else {
    bulletin.entries_without_line(job.style, job.factory)
  }

  live table = data_table.table(
    @entries,
    entry => entry.operation.name,
    @columns,
    @query,
    on.query: @query = value,
  )

  <div class="stack">
    <p class="hint">
      "These are example times for one shirt. Enter your own, and every figure follows. "
      if not job.factory.own_times.is_empty() {
        <button class="link" on.click={job.reset_times()}>
          "Reset {job.factory.own_times.size.with_noun("time", "times")} of your own"
        </button>
      }
    </p>
    <p class="hint">
      "Tick work that’s done before the line, as in the cutting room, and it gets no station and "
      "isn’t charged. The ticks count for every style."
    </p>
    <data_table.Toolbar table={@table}/>
    <data_table.Table table={@table} label="Operations" class="in-pane">
      view cell(entry, field) {
        match field {
          "seconds" => <TimeCell entry={entry}/>
          "is_before" => <TickCell operation={entry.operation}/>
          "station" => "{entry.station_text()}"
          "name" => {
            {entry.name}
            if not job.quoted.has(entry.operation.detail) { " " <mark>"new"</mark> }
          }
          else => "{@table.cell_text(entry, field)}"
        }
      }
    </data_table.Table>
  </div>
}

view TickCell(operation: Operation) {
  live is_ticked = job.factory.ticked.has(operation)
  live note_id: HtmlName = "waiting-{operation.name}"
  live awaited = if @is_ticked {
    awaited_on_line(operation, job.style, job.done_before)
  } else {
    []
  }

  <label class="tick">
    <input
      type="checkbox"
      aria-label="Done before the line: {operation.label}"
      aria-describedby={if @awaited.is_empty() { none } else { @note_id }}
      checked={@is_ticked}
      on.change={job.set_ticked(operation, checked)}
    />
    <span>"Done before the line"</span>
  </label>
  if not @awaited.is_empty() {
    <small class="waiting" id={@note_id}>{refusals.waiting_sentence(@awaited)}</small>
  }
}

view TimeCell(entry: Entry) {
  label = "Seconds to {entry.name.lower_ascii()}"

  <TimeField
    label={label}
    operation={entry.operation}
    machine={entry.machine}
    seconds={entry.seconds}
  />

  // A time can send its work to another machine, and still has to be there to mend.
  for machine in Machine.all if machine != entry.machine {
    seconds = job.factory.own_times.get((entry.operation, machine)) else continue
    <div class="unused">
      <small>"{machine.label}, not used"</small>
      <TimeField
        label="{label} ({machine.label})"
        operation={entry.operation}
        machine={machine}
        seconds={seconds}
      />
    </div>
  }
}

view TimeField(label: Str, operation: Operation, machine: Machine, seconds: Seconds) {
  <span class="time">
    if operation.seconds_on(machine) is some(standard) and standard != seconds {
      <button
        class="link"
        aria-label="Reset {operation.label} to {standard} seconds"
        on.click={job.set_seconds(operation, machine, standard)}
      >
        "Reset to {standard}"
      </button>
    }
    <WholeField
      label={label}
      number={seconds}
      on.enter={job.set_seconds(operation, machine, value)}
    />
  </span>
}
