// The rows of the sheet's tables of machines and of workstations.
import fields
import ./line { Line, machines_in, need_for }
import ./machine { Machine }
import ./pace { bottlenecks, pace_of }
import ./wording/formats

pub data MachineRow { machine: Text, needed: Int, owned: Int }

pub MachineRow is fields.Fields

spec fn is_row_for(row: MachineRow, line: Line, machine: Machine) -> Bool {
  row.machine == machine.label
    and row.needed == need_for(line.stations, :machines(machine))
    and row.owned == (line.factory.machines.get(machine) else 0)
}

pub fn machine_rows(line: Line) -> List<MachineRow> {
  // Every kind of machine that the line uses is listed with its count, and no other is.
  claim every machine: Machine {
    need_for(line.stations, :machines(machine)) == 0
      or any row in result { is_row_for(row, line, machine) }
  }

  claim every row in result {
    1 <= row.needed <= row.owned and any machine: Machine { is_row_for(row, line, machine) }
  }

  rows = Machine.all.map(machine => MachineRow {
    machine: machine.label,
    needed: machines_in(line.stations, machine),
    owned: line.factory.owned(machine),
  })

  rows.filter(row => row.needed > 0)
}

pub data StationRow {
  number: Int,
  machine: Text,
  operations: Text,
  crew: Int,
  pace: Text,
  is_slowest: Bool,
}

pub StationRow is fields.Fields

pub fn station_rows(line: Line) -> List<StationRow> {
  slowest = bottlenecks(line)
  List.filled_by(line.stations.size, at => {
    station = line.stations[at]
    StationRow {
      number: at + 1,
      machine: station.machine.label,
      operations: station.operations.map(it => it.label).join(" · "),
      crew: station.crew,
      pace: formats.seconds_each(pace_of(line.factory, station)),
      is_slowest: slowest.has(Size(at)),
    }
  })
}
