// The operation bulletin, which lists the work of a line step by step.
import fields
import ./line { Line }
import ./machine { Machine }
import ./operation { Operation, Seconds }
import ./pace { operation_seconds }
import ./precedence { prerequisites }

pub data Entry {
  step: Int,
  operation: Operation,
  machine: Machine,
  name: Text,
  part: Text,
  machine_name: Text,
  station: Int,
  after: Text,
  seconds: Seconds,
}

pub Entry is fields.Fields

// The operations in the order that a shirt meets them. `after` has the steps that each waits for.
pub fn entries(line: Line) -> List<Entry> {
  work = line.stations.flat_map(station => station.operations)
  var found = List<Entry>()
  for at, station in line.stations {
    for operation in station.operations {
      steps_before = prerequisites(operation).filter_map(it => work.find(it)).sorted()
      found.push(Entry {
        step: found.size + 1,
        operation,
        machine: station.machine,
        name: operation.label,
        part: operation.part.label,
        machine_name: station.machine.label,
        station: at + 1,
        after: steps_before.map(it => "{it + 1}").join(", "),
        seconds: operation_seconds(line.factory, station, operation),
      })
    }
  }

  found
}
