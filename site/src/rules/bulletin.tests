import ./balance { balance }
import ./factory { example_factory }
import ./style { Style }

// The example factory has no pocket setter, so its pockets are set on another machine.
fn line_for(style: Style) -> Line {
  var factory = example_factory()
  factory.set_seconds(:inspect, :hand, 77)
  balance(style, factory)
}

data Row { step: Int, name: Text, machine: Text, station: Int, after: Text, seconds: Int }

Row is csv.Csv {
  step as "Step"
  name as "Operation"
  machine as "Machine"
  station as "Station"
  after as "After steps"
  seconds as "Seconds"
}

test "the CSV has each operation once, with its station's machine and time" (style: Style) {
  line = line_for(style)
  rows = csv.decode<Row>(as_csv(line), ',')
  var step = 0
  for at, station in line.stations {
    for operation in station.operations {
      row = rows[step]
      step += 1
      expect (row.step, row.name, row.station) == (step, operation.label, at + 1)
      expect row.machine == station.machine.label
      expect row.seconds
        == if operation == :inspect { 77 } else { operation.seconds_on(station.machine) }

      awaited = rows.filter(it => prerequisites(operation).any(first => first.label == it.name))
      expect row.after == awaited.map(it => "{it.step}").join(", ")
    }
  }

  expect rows.size == step
}

test "the sheet has each station's own machine, crew and operations" (style: Style) {
  line = line_for(style)
  rows = station_rows(line)
  expect rows.size == line.stations.size
  for at, station in line.stations {
    row = rows[at]
    expect (row.number, row.crew) == (at + 1, Int(station.crew))
    expect row.machine == station.machine.label
    expect row.operations == station.operations.map(it => it.label).join(" · ")
  }
}
