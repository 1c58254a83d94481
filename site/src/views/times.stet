// The operation bulletin, in which a factory can put its own times.
import extra/data_table { column }
import ../job
import ../rules/bulletin { Entry }
import ../rules/line { Line }
import ../rules/operation { Seconds }
import ./entry { in_range }

pub view Times(line: Line) {
  // One page has room for every operation.
  var query = data_table.Query { page_size: 100 }
  live columns = [
    column("name", "Operation"),
    column("step", "Step", numeric: true, searchable: false),
    column("part", "Part", filter: true),
    column("machine_name", "Machine", filter: true),
    column("station", "Station", numeric: true, searchable: false),
    column("after", "After steps", sortable: false, searchable: false),
    column("seconds", "Seconds", numeric: true, searchable: false),
  ]
  live table = data_table.table(
    bulletin.entries(line),
    entry => entry.operation.name,
    @columns,
    @query,
    on.query: @query = value,
  )

  <div class="stack">
    <p class="hint">
      "These are example times for one shirt. Enter your own, and every figure follows. "
      if not job.factory.own_times.is_empty() {
        <button class="link" on.click={job.reset_times()}>
          "Reset {job.factory.own_times.size.with_noun("time", "times")} of your own"
        </button>
      }
    </p>
    <data_table.Toolbar table={@table}/>
    <data_table.Table table={@table} label="Operations" class="in-pane">
      view cell(entry, field) {
        match field {
          "seconds" => <TimeField entry={entry}/>
          "name" => {
            {entry.name}
            if not job.quoted.has(entry.operation.detail) { " " <mark>"new"</mark> }
          }
          else => "{@table.cell_text(entry, field)}"
        }
      }
    </data_table.Table>
  </div>
}

view TimeField(entry: Entry) {
  live label = "Seconds to {entry.name.lower_ascii()}"

  fn enter(typed: Int) {
    seconds = in_range<Seconds>(@label, "{typed}") else return
    job.set_seconds(entry.operation, entry.machine, seconds)
  }

  <span class="time">
    if entry.operation.seconds_on(entry.machine) is some(standard) and standard != entry.seconds {
      <button
        class="link"
        aria-label="Reset {entry.name} to {standard} seconds"
        on.click={job.set_seconds(entry.operation, entry.machine, standard)}
      >
        "Reset to {standard}"
      </button>
    }
    <input
      inputmode="numeric"
      aria-label={@label}
      value={Int(entry.seconds)}
      on.change={enter(value)}
    />
  </span>
}
