// The lists that describe a line on paper: its operations, its machines and its stations.
import csv
import fields
import ./line { Line, machines_in, need_for }
import ./machine { Machine }
import ./operation { Operation, Seconds }
import ./pace { bottlenecks, operation_seconds, pace_of }
import ./precedence { prerequisites }
import ./wording

pub data Entry {
  step: Int,
  operation: Operation,
  machine: Machine,
  name: Text,
  part: Text,
  machine_name: Text,
  station: Int,
  after: Text,
  seconds: Seconds,
}

pub Entry is fields.Fields

// The entry names a station that does its operation, and that station's machine.
spec fn is_placed(entry: Entry, line: Line) -> Bool {
  station = line.stations.get(entry.station - 1) else return false
  station.operations.has(entry.operation)
    and entry.machine == station.machine
    and entry.machine_name == station.machine.label
}

// The operations in the order that a shirt meets them. `after` has the steps that each waits for.
pub fn entries(line: Line) -> List<Entry> {
  claim result.map(it => it.operation) == line.stations.flat_map(it => it.operations)
  claim every entry in result { is_placed(entry, line) }

  work = line.stations.flat_map(station => station.operations)
  var found = List<Entry>()
  for at, station in line.stations {
    invariant found.map(it => it.operation) == line.stations[..at].flat_map(it => it.operations)
    invariant every entry in found { is_placed(entry, line) }

    for done, operation in station.operations {
      invariant found.map(it => it.operation)
        == line.stations[..at].flat_map(it => it.operations) + station.operations[..done]
      invariant every entry in found { is_placed(entry, line) }

      steps_before = prerequisites(operation).filter_map(it => work.find(it)).sorted()
      found.push(Entry {
        step: found.size + 1,
        operation,
        machine: station.machine,
        name: operation.label,
        part: operation.part.label,
        machine_name: station.machine.label,
        station: at + 1,
        after: steps_before.map(it => "{it + 1}").join(", "),
        seconds: operation_seconds(line.factory, station, operation),
      })
    }
  }

  found
}

// The work that the line does at an example's time. A factory's time counts as its own only if it's
// for the machine that does the work, and differs from the example.
pub fn example_work(line: Line) -> List<(Operation, Machine)> {
  claim every station in line.stations {
    every operation in station.operations {
      own = line.factory.own_times.get((operation, station.machine))
      result.has((operation, station.machine))
        == (own is none or own == operation.seconds_on(station.machine))
    }
  }

  work_of(line).filter(((operation, machine)) => {
    line.factory.seconds(operation, machine) == operation.seconds_on(machine)
  })
}

pub fn work_of(line: Line) -> List<(Operation, Machine)> {
  line.stations.flat_map(station => station.operations.map(it => (it, station.machine)))
}

pub fn as_csv(line: Line) -> Text {
  var sheet = csv.Writer.for_people(',')
  sheet.write_row(["Step", "Operation", "Part", "Machine", "Station", "After steps", "Seconds"])
  for it in entries(line) {
    sheet.write_row([
      "{it.step}",
      it.name,
      it.part,
      it.machine_name,
      "{it.station}",
      it.after,
      "{it.seconds}",
    ])
  }

  sheet.take_text()
}

pub data MachineRow { machine: Text, needed: Int, owned: Int }

pub MachineRow is fields.Fields

spec fn is_row_for(row: MachineRow, line: Line, machine: Machine) -> Bool {
  row.machine == machine.label
    and row.needed == need_for(line.stations, :machines(machine))
    and row.owned == (line.factory.machines.get(machine) else 0)
}

pub fn machine_rows(line: Line) -> List<MachineRow> {
  // Every kind of machine that the line uses is listed with its count, and no other is.
  claim every machine: Machine {
    need_for(line.stations, :machines(machine)) == 0
      or any row in result { is_row_for(row, line, machine) }
  }

  claim every row in result {
    1 <= row.needed <= row.owned and any machine: Machine { is_row_for(row, line, machine) }
  }

  rows = Machine.all.map(machine => MachineRow {
    machine: machine.label,
    needed: machines_in(line.stations, machine),
    owned: line.factory.owned(machine),
  })

  rows.filter(row => row.needed > 0)
}

pub data StationRow {
  number: Int,
  machine: Text,
  operations: Text,
  crew: Int,
  pace: Text,
  is_slowest: Bool,
}

pub StationRow is fields.Fields

pub fn station_rows(line: Line) -> List<StationRow> {
  slowest = bottlenecks(line)
  List.filled_by(line.stations.size, at => {
    station = line.stations[at]
    StationRow {
      number: at + 1,
      machine: station.machine.label,
      operations: station.operations.map(it => it.label).join(" · "),
      crew: station.crew,
      pace: wording.seconds_each(pace_of(line.factory, station)),
      is_slowest: slowest.has(Size(at)),
    }
  })
}
