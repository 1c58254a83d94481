import ./arrange { arranged }
import ./balance { balance }
import ./factory { example_factory }
import ./operation { operations_for }
import ./samples { Ticks, ample_factory, packed_stations }
import ./style { Style }
import ./tailor

// The example factory has no pocket setter, so its pockets are set on another machine.
fn line_for(style: Style) -> Line {
  var factory = example_factory()
  factory.set_seconds(:inspect, :hand, 77)
  balance(style, factory)
}

data Row { step: Int, name: Text, machine: Text, station: Int, after: Text, seconds: Int }

Row is csv.Csv {
  step as "Step"
  name as "Operation"
  machine as "Machine"
  station as "Station"
  after as "After steps"
  seconds as "Seconds"
}

test "the CSV has each operation once, with its station's machine and time" (style: Style) {
  line = line_for(style)
  rows = csv.decode<Row>(as_csv(line), ',')
  var step = 0
  for at, station in line.stations {
    for operation in station.operations {
      row = rows[step]
      step += 1
      expect (row.step, row.name, row.station) == (step, operation.label, at + 1)
      expect row.machine == station.machine.label
      expect row.seconds
        == if operation == :inspect { 77 } else { operation.seconds_on(station.machine) }

      awaited = rows.filter(it => prerequisites(operation).any(first => first.label == it.name))
      expect row.after == awaited.map(it => "{it.step}").join(", ")
    }
  }

  expect rows.size == step
}

data TickedRow { name: Text, station: Text, after: Text }

TickedRow is csv.Csv {
  name as "Operation"
  station as "Station"
  after as "After steps"
}

fn factory_ticking(ticks: Ticks) -> Factory {
  var factory = Factory { ..ample_factory(operators: 70), ticked: ticks.operations() }
  factory.set_ticked(:inspect, false)
  factory
}

test "work that's done before the line keeps its row and its step in the CSV" (
  style: Style,
  ticks: Ticks,
) {
  line = balance(style, factory_ticking(ticks))
  rows = csv.decode<TickedRow>(as_csv(line), ',')
  unticked = csv.decode<TickedRow>(as_csv(line_for(style)), ',')
  expect rows.map(it => (it.name, it.after)) == unticked.map(it => (it.name, it.after))

  before = tailor.done_first(style, line.factory.ticked)
  for at, operation in operations_for(style) {
    station = line.stations.find_where(it => it.operations.has(operation))
    expect rows[at].station
      == if before.has(operation) { "before" } else { "{(station else -9) + 1}" }
  }
}

test "in any arrangement, no step is listed ahead of one that it waits for" (
  style: Style,
  ticks: Ticks,
  seed: u64,
) {
  factory = factory_ticking(ticks)
  before = tailor.done_first(style, factory.ticked)
  var stations = packed_stations(style, seed)
  for edit station in stations { station.operations.retain(it => not before.has(it)) }
  stations.retain(it => not it.operations.is_empty())

  work = operation_rows(arranged(style, factory, stations)).map(it => it.operation)
  for sequence in tailor.sequences(style) { expect work.filter(it => sequence.has(it)) == sequence }
}

test "work that's done before the line is listed on a machine that would do it, at your time" {
  var factory = Factory { ..example_factory(), ticked: Set.of(Operation.all) }
  factory.set_ticked(:inspect, false)
  factory.set_seconds(:set_pocket, :lockstitch, 50)
  factory.machines[:fusing] = 0
  listed = operation_rows(balance(Style {}, factory))
    .map(it => (it.operation, it.machine, Int(it.seconds)))
  expect listed.has((:set_pocket, :lockstitch, 50)) and listed.has((:set_placket, :placket, 26))
  expect listed.has((:fuse_cuffs, :fusing, 14))
}
