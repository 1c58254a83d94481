// The operation bulletin: a row for each of a style's operations, for Operation times and the CSV.
import csv
import fields
import ./before { is_done_before, work_before }
import ./factory { Factory }
import ./line { Line }
import ./machine { Machine }
import ./operation { Operation, Seconds, lockstitch_seconds, operations_for }
import ./precedence { prerequisites }
import ./style { Style }

// Where an operation is done. It's `unplaced` if it's for the line, and the style has no line.
pub type Place = station(number: Int) | before_line | unplaced

pub fn Place.text(self) -> Text {
  match self {
    :station(number) => "{number}"
    :before_line => "before"
    :unplaced => "—"
  }
}

// `after` has the steps that the operation waits for.
pub data OperationRow {
  step: Int,
  operation: Operation,
  machine: Machine,
  name: Text,
  part: Text,
  machine_name: Text,
  place: Place,
  after: Text,
  seconds: Seconds,
}

pub OperationRow is fields.Fields

// What's known of a row before the steps are numbered.
data Assignment { operation: Operation, machine: Machine, place: Place }

// That place is one of the line's stations, which does the operation on that machine.
spec fn is_at(place: Place, operation: Operation, machine: Machine, line: Line) -> Bool {
  :station(number) = place else return false
  station = line.stations.get(number - 1) else return false
  station.operations.has(operation) and machine == station.machine
}

// The line's operations in the order that a shirt meets them, and among them those that are done
// before it.
pub fn operation_rows(line: Line) -> List<OperationRow> {
  claim result.filter(it => it.place != :before_line).map(it => it.operation)
    == line.stations.flat_map(it => it.operations)
  claim every operation: Operation {
    result.count(it => it.place == :before_line and it.operation == operation)
      == line.before.count(it => it == operation)
  }

  claim every it in result {
    it.machine_name == it.machine.label
      and (it.place == :before_line or is_at(it.place, it.operation, it.machine, line))
  }

  var assigned = at_stations(line)

  // Each goes where the listed order has it, so that a tick doesn't move its row. That's ahead of
  // all that waits for it.
  for done, operation in line.before {
    invariant assigned.filter(it => it.place != :before_line).map(it => it.operation)
      == line.stations.flat_map(it => it.operations)
    invariant every other: Operation {
      assigned.count(it => it.place == :before_line and it.operation == other)
        == line.before[..done].count(it => it == other)
    }

    invariant every it in assigned {
      it.place == :before_line or is_at(it.place, it.operation, it.machine, line)
    }

    at = assigned.find_where(it => Int(it.operation) > Int(operation)) else assigned.size
    assigned.insert(at, without_station(operation, line.factory, :before_line))
  }

  rows = numbered(assigned, line.factory)
  proof same_line_work(rows, assigned)
  rows
}

// Numbering the operations changes neither their order nor which of them are on the line.
proof fn same_line_work(rows: [OperationRow], assigned: [Assignment]) {
  require rows.size == assigned.size
  require every at, it in rows {
    it.operation == assigned[at].operation and it.place == assigned[at].place
  }

  claim rows.filter(it => it.place != :before_line).map(it => it.operation)
    == assigned.filter(it => it.place != :before_line).map(it => it.operation)

  if rows.size > 0 { same_line_work(rows[1..], assigned[1..]) }
}

// A style that has no line still has times and ticks to change.
pub fn rows_without_line(style: Style, factory: Factory) -> List<OperationRow> {
  claim result.map(it => it.operation) == operations_for(style)
  claim every it in result {
    it.place == if is_done_before(it.operation, style, factory) { :before_line } else { :unplaced }
  }

  before = work_before(style, factory)
  assigned = operations_for(style).map(it => {
    without_station(it, factory, if before.has(it) { :before_line } else { :unplaced })
  })

  numbered(assigned, factory)
}

fn at_stations(line: Line) -> List<Assignment> {
  claim result.map(it => it.operation) == line.stations.flat_map(it => it.operations)
  claim every it in result { is_at(it.place, it.operation, it.machine, line) }

  var found = List<Assignment>()
  for at, station in line.stations {
    invariant found.map(it => it.operation) == line.stations[..at].flat_map(it => it.operations)

    found.append(station.operations.map(operation => {
      Assignment { operation, machine: station.machine, place: :station(at + 1) }
    }))
  }

  found
}

// Work with no station is listed on its own machine, unless lockstitch would have to stand in.
fn without_station(operation: Operation, factory: Factory, place: Place) -> Assignment {
  stands_in = factory.owned(operation.machine) == 0 and lockstitch_seconds(operation) is not none
  machine = if stands_in { Machine.lockstitch } else { operation.machine }
  Assignment { operation, machine, place }
}

fn numbered(assigned: [Assignment], factory: Factory) -> List<OperationRow> {
  work = assigned.map(it => it.operation)
  assigned.map(assignment => {
    Assignment { operation, machine, place } = assignment
    steps_before = prerequisites(operation).filter_map(it => work.find(it)).sorted()
    OperationRow {
      step: (work.find(operation) else panic("it's assigned")) + 1,
      operation,
      machine,
      name: operation.label,
      part: operation.part.label,
      machine_name: machine.label,
      place,
      after: steps_before.map(it => "{it + 1}").join(", "),
      seconds: factory.seconds(operation, machine) else panic("that machine can do this"),
    }
  })
}

pub fn as_csv(line: Line) -> Text {
  var sheet = csv.Writer.for_people(',')
  sheet.write_row(["Step", "Operation", "Part", "Machine", "Station", "After steps", "Seconds"])
  for it in operation_rows(line) {
    sheet.write_row([
      "{it.step}",
      it.name,
      it.part,
      it.machine_name,
      it.place.text(),
      it.after,
      "{it.seconds}",
    ])
  }

  sheet.take_text()
}
