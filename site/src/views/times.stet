// The operation bulletin, in which a factory can put its own times and tick what's done before the
// line.
import fields
import extra/data_table { column }
import ../job
import ../rules/before { awaited_on_line }
import ../rules/bulletin { OperationRow }
import ../rules/estimate { Estimate }
import ../rules/machine { Machine }
import ../rules/operation { Operation, Seconds }
import ../rules/wording/refusals
import ./entry { WholeField }

// A table can't sort by the number inside a Place. It puts none last, whichever way it's sorted.
data SortableRow { row: OperationRow, station_order: Int? }

SortableRow is fields.Fields

fn sortable(row: OperationRow) -> SortableRow {
  SortableRow { row, station_order: if row.place is :station(number) { number } else { none } }
}

pub view Times(estimate: Estimate?) {
  // One page has room for every operation.
  var query = data_table.Query { page_size: 100 }
  live columns = [
    column("row.name", "Operation"),
    column("row.step", "Step", numeric: true, searchable: false),
    column("row.part", "Part", filter: true),
    column("row.machine_name", "Machine", filter: true),
    column("station_order", "Station", numeric: true, searchable: false),
    column("row.after", "After steps", sortable: false, searchable: false),
    column("row.seconds", "Seconds", numeric: true, searchable: false),
    column("tick", "Done before the line", has_data: false),
  ]
  live rows = if estimate is some(ready) {
    bulletin.operation_rows(ready.line)
  } else {
    bulletin.rows_without_line(job.style, job.factory)
  }

  live sortable_rows = @rows.map(it => sortable(it))
  live table = data_table.table(
    @sortable_rows,
    it => it.row.operation.name,
    @columns,
    @query,
    on.query: @query = value,
  )

  <div class="stack">
    <p class="hint">
      "These are example times for one shirt. Enter your own, and every figure follows. "
      if not job.factory.own_times.is_empty() {
        <button class="link" on.click={job.reset_times()}>
          "Reset {job.factory.own_times.size.with_noun("time", "times")} of your own"
        </button>
      }
    </p>
    <p class="hint">
      "Tick work that’s done before the line, as in the cutting room, and it gets no station and "
      "isn’t charged. The ticks count for every style."
    </p>
    <data_table.Toolbar table={@table}/>
    <data_table.Table table={@table} label="Operations" class="in-pane">
      view cell(listed, field) {
        row = listed.row
        match field {
          "row.seconds" => <TimeCell row={row}/>
          "tick" => <TickCell operation={row.operation}/>
          "station_order" => "{row.place.text()}"
          "row.name" => {
            {row.name}
            if not job.quoted.has(row.operation.detail) { " " <mark>"new"</mark> }
          }
          else => "{@table.cell_text(listed, field)}"
        }
      }
    </data_table.Table>
  </div>
}

view TickCell(operation: Operation) {
  live is_ticked = job.factory.ticked.has(operation)
  live note_id: HtmlName = "waiting-{operation.name}"
  live awaited = if @is_ticked {
    awaited_on_line(operation, job.style, job.done_before)
  } else {
    []
  }

  <label class="tick">
    <input
      type="checkbox"
      aria-label="Done before the line: {operation.label}"
      aria-describedby={if @awaited.is_empty() { none } else { @note_id }}
      checked={@is_ticked}
      on.change={job.set_ticked(operation, checked)}
    />
    <span>"Done before the line"</span>
  </label>
  if not @awaited.is_empty() {
    <small class="waiting" id={@note_id}>{refusals.waiting_sentence(@awaited)}</small>
  }
}

view TimeCell(row: OperationRow) {
  label = "Seconds to {row.name.lower_ascii()}"

  <TimeField label={label} operation={row.operation} machine={row.machine} seconds={row.seconds}/>

  // A time can send its work to another machine, and still has to be there to mend.
  for machine in Machine.all if machine != row.machine {
    seconds = job.factory.own_times.get((row.operation, machine)) else continue
    <div class="unused">
      <small>"{machine.label}, not used"</small>
      <TimeField
        label="{label} ({machine.label})"
        operation={row.operation}
        machine={machine}
        seconds={seconds}
      />
    </div>
  }
}

view TimeField(label: Str, operation: Operation, machine: Machine, seconds: Seconds) {
  <span class="time">
    if operation.seconds_on(machine) is some(standard) and standard != seconds {
      <button
        class="link"
        aria-label="Reset {operation.label} to {standard} seconds"
        on.click={job.set_seconds(operation, machine, standard)}
      >
        "Reset to {standard}"
      </button>
    }
    <WholeField
      label={label}
      number={seconds}
      on.enter={job.set_seconds(operation, machine, value)}
    />
  </span>
}
