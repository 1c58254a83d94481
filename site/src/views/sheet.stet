// The style sheet, which is laid out to be printed and sent to the buyer.
import browser
import icons { Icon }
import locale
import extra/data_table { column }
import ../job
import ../rules/bulletin
import ../rules/estimate { Estimate }
import ../rules/line { Line, operators_in }
import ../rules/sheet_tables { machine_rows, station_rows }
import ../rules/wording/comparison
import ../rules/wording/examples
import ../rules/wording/formats
import ../rules/wording/working
import ./daily { DailyPlan }
import ./due { Due }
import ./sketch { Sketch }

pub view Sheet(estimate: Estimate) {
  <article class="sheet">
    <header>
      <div>
        <p class="kind">"Style sheet"</p>
        <h2>
          if job.order.name.is_blank() { "Untitled shirt" } else { {job.order.name} }
        </h2>
      </div>
      <button
        class="screen-only"
        on.click={Files.download(File([bulletin.as_csv(estimate.line)], "operations.csv"))}
      >
        <Icon name={icons.download}/>"Operations as CSV"
      </button>
      <button class="screen-only" on.click={Window.print()}>
        <Icon name={icons.printer}/>"Print"
      </button>
    </header>
    <div class="pair">
      <Sketch style={job.style} quoted={job.quoted}/>
      <Facts estimate={estimate}/>
    </div>
    <Due/>
    if examples.examples_sentence(estimate.line) is some(sentence) {
      <p class="examples">{sentence}</p>
    }
    if not job.changes.is_empty() and job.quoted_estimate is some(quoted) {
      <p class="against-quote">
        <b>{comparison.headline(quoted, estimate)}</b>
        " {comparison.change_list(job.quoted, job.style).join("; ")}. {comparison.explanation(quoted, estimate)}"
      </p>
      if examples.quoted_examples_sentence(quoted.line, estimate.line) is some(sentence) {
        <p class="examples">{sentence}</p>
      }
    }
    <div class="pair">
      <section><h3>"Machines needed"</h3><Machines line={estimate.line}/></section>
      <section><h3>"How it’s worked out"</h3><Working estimate={estimate}/></section>
    </div>
    if not estimate.line.before.is_empty() { <WorkBefore line={estimate.line}/> }
    <section><h3>"Workstations"</h3><Stations line={estimate.line}/></section>
    if job.start is some(start) {
      <section class="daily">
        <h3>"Daily plan"</h3>
        <DailyPlan estimate={estimate} start={start}/>
      </section>
    }
  </article>
}

view Facts(estimate: Estimate) {
  <dl class="facts">
    <Fact label="Order" figure={estimate.order.quantity.with_noun("shirt", "shirts")}/>
    <Fact label="Minutes per shirt" figure={formats.minutes(estimate.seconds_a_shirt)}/>
    <Fact label="Operators at stations" figure="{operators_in(estimate.line.stations)}"/>
    <Fact label="Shirts a day" figure={estimate.shirts_a_day.with_commas()}/>
    <Fact label="Working days" figure={estimate.days.with_commas()}/>
    if job.first_day is some(first) and job.last_day is some(last) {
      <Fact label="Sewing dates" figure="{locale.date(first)} to {locale.date(last)}"/>
    }
    <Fact label="Sewing cost a shirt" figure={formats.dollars(estimate.shirt_mills)}/>
    <Fact
      label="Sewing cost of the order"
      figure="${formats.whole_dollars(estimate.order_cents).with_commas()}"
    />
  </dl>
}

view Fact(label: Str, figure: Str) {
  <div><dt>{label}</dt><dd>{figure}</dd></div>
}

view Working(estimate: Estimate) {
  <ol class="working">
    for step in working.steps_to_cost(estimate, day => locale.date(day)) { <li>{step}</li> }
  </ol>
}

view Machines(line: Line) {
  live columns = [
    column("machine", "Machine", sortable: false),
    column("needed", "Needed", sortable: false, numeric: true),
    column("owned", "Factory has", sortable: false, numeric: true),
  ]
  live table = data_table.table(machine_rows(line), row => row.machine, @columns)

  <data_table.Table table={@table} label="Machines needed" cards={false} class="machines"/>
}

view WorkBefore(line: Line) {
  <section class="before">
    <h3>"Done before the line"</h3>
    <ul>
      for operation in line.before { <li>{operation.label}</li> }
    </ul>
    <p>"The minutes per shirt and the cost leave this work out."</p>
  </section>
}

view Stations(line: Line) {
  live columns = [
    column("number", "Station", sortable: false, numeric: true),
    column("machine", "Machine", sortable: false),
    column("operations", "Operations, in order", sortable: false),
    column("crew", "Operators", sortable: false, numeric: true),
    column("pace", "A shirt", sortable: false, numeric: true),
  ]

  // One page has room for every station that there could be, so that all of them are printed.
  live table = data_table.table(
    station_rows(line),
    row => "{row.number}",
    @columns,
    data_table.Query { page_size: 100 },
  )

  <data_table.Table table={@table} label="Workstations" class="stations">
    view cell(row, field) {
      if field == "pace" and row.is_slowest {
        <b class="slowest">"{row.pace}, slowest"</b>
      } else {
        "{@table.cell_text(row, field)}"
      }
    }
  </data_table.Table>
}
