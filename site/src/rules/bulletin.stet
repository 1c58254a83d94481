// The lists that describe a line on paper: its operations, its machines and its stations.
import csv
import fields
import ./before { is_done_before, work_before }
import ./factory { Factory }
import ./line { Line, machines_in, need_for }
import ./machine { Machine }
import ./operation { Operation, Seconds, lockstitch_seconds, operations_for }
import ./pace { bottlenecks, pace_of }
import ./precedence { prerequisites }
import ./style { Style }
import ./wording/formats

// `station` is none for work that's done before the line, and for any other if there's no line.
pub data Entry {
  step: Int,
  operation: Operation,
  machine: Machine,
  name: Text,
  part: Text,
  machine_name: Text,
  station: Int?,
  is_before: Bool,
  after: Text,
  seconds: Seconds,
}

pub Entry is fields.Fields

pub fn Entry.station_text(self) -> Text {
  if @is_before { return "before" }
  if @station is some(number) { "{number}" } else { "—" }
}

// Where an operation is done, and on what.
data Place { operation: Operation, machine: Machine, station: Int?, is_before: Bool }

// That station does the operation, on that machine.
spec fn is_at(number: Int?, operation: Operation, machine: Machine, line: Line) -> Bool {
  station = line.stations.get((number else 0) - 1) else return false
  station.operations.has(operation) and machine == station.machine
}

// The line's operations in the order that a shirt meets them, and among them those that are done
// before it. `after` has the steps that each waits for.
pub fn entries(line: Line) -> List<Entry> {
  claim result.filter(it => not it.is_before).map(it => it.operation)
    == line.stations.flat_map(it => it.operations)
  claim every operation: Operation {
    result.count(it => it.is_before and it.operation == operation)
      == line.before.count(it => it == operation)
  }

  claim every it in result {
    it.machine_name == it.machine.label
      and if it.is_before {
        it.station is none
      } else {
        is_at(it.station, it.operation, it.machine, line)
      }
  }

  var places = places_on(line)

  // Each goes where the listed order has it, so that a tick doesn't move its row. That's ahead of
  // all that waits for it.
  for done, operation in line.before {
    invariant places.filter(it => not it.is_before).map(it => it.operation)
      == line.stations.flat_map(it => it.operations)
    invariant every other: Operation {
      places.count(it => it.is_before and it.operation == other)
        == line.before[..done].count(it => it == other)
    }

    invariant every it in places {
      if it.is_before {
        it.station is none
      } else {
        is_at(it.station, it.operation, it.machine, line)
      }
    }

    at = places.find_where(it => Int(it.operation) > Int(operation)) else places.size
    places.insert(at, unplaced(operation, line.factory, is_before: true))
  }

  listed = numbered(places, line.factory)
  proof same_line_work(listed, places)
  listed
}

// Numbering the places changes neither their order nor which of them are on the line.
proof fn same_line_work(listed: [Entry], places: [Place]) {
  require listed.size == places.size
  require every at, it in listed {
    it.operation == places[at].operation and it.is_before == places[at].is_before
  }

  claim listed.filter(it => not it.is_before).map(it => it.operation)
    == places.filter(it => not it.is_before).map(it => it.operation)

  if listed.size > 0 { same_line_work(listed[1..], places[1..]) }
}

// A style that has no line still has times and ticks to change.
pub fn entries_without_line(style: Style, factory: Factory) -> List<Entry> {
  claim result.map(it => it.operation) == operations_for(style)
  claim every it in result {
    it.station is none and it.is_before == is_done_before(it.operation, style, factory)
  }

  before = work_before(style, factory)
  places = operations_for(style).map(it => unplaced(it, factory, is_before: before.has(it)))
  numbered(places, factory)
}

fn places_on(line: Line) -> List<Place> {
  claim result.map(it => it.operation) == line.stations.flat_map(it => it.operations)
  claim every it in result {
    not it.is_before and is_at(it.station, it.operation, it.machine, line)
  }

  var found = List<Place>()
  for at, station in line.stations {
    invariant found.map(it => it.operation) == line.stations[..at].flat_map(it => it.operations)

    found.append(station.operations.map(operation => {
      Place { operation, machine: station.machine, station: at + 1, is_before: false }
    }))
  }

  found
}

// Work with no station is listed on its own machine, unless lockstitch would have to stand in.
fn unplaced(operation: Operation, factory: Factory, is_before: Bool) -> Place {
  stands_in = factory.owned(operation.machine) == 0 and lockstitch_seconds(operation) is not none
  machine = if stands_in { Machine.lockstitch } else { operation.machine }
  Place { operation, machine, station: none, is_before }
}

fn numbered(places: [Place], factory: Factory) -> List<Entry> {
  work = places.map(it => it.operation)
  places.map(place => {
    Place { operation, machine, station, is_before } = place
    steps_before = prerequisites(operation).filter_map(it => work.find(it)).sorted()
    Entry {
      step: (work.find(operation) else panic("it has a place")) + 1,
      operation,
      machine,
      name: operation.label,
      part: operation.part.label,
      machine_name: machine.label,
      station,
      is_before,
      after: steps_before.map(it => "{it + 1}").join(", "),
      seconds: factory.seconds(operation, machine) else panic("that machine can do this"),
    }
  })
}

// The work that the line does at an example's time. A factory's time counts as its own only if it's
// for the machine that does the work, and differs from the example.
pub fn example_work(line: Line) -> List<(Operation, Machine)> {
  claim every station in line.stations {
    every operation in station.operations {
      own = line.factory.own_times.get((operation, station.machine))
      result.has((operation, station.machine))
        == (own is none or own == operation.seconds_on(station.machine))
    }
  }

  work_of(line).filter(((operation, machine)) => {
    line.factory.seconds(operation, machine) == operation.seconds_on(machine)
  })
}

pub fn work_of(line: Line) -> List<(Operation, Machine)> {
  line.stations.flat_map(station => station.operations.map(it => (it, station.machine)))
}

pub fn as_csv(line: Line) -> Text {
  var sheet = csv.Writer.for_people(',')
  sheet.write_row(["Step", "Operation", "Part", "Machine", "Station", "After steps", "Seconds"])
  for it in entries(line) {
    sheet.write_row([
      "{it.step}",
      it.name,
      it.part,
      it.machine_name,
      it.station_text(),
      it.after,
      "{it.seconds}",
    ])
  }

  sheet.take_text()
}

pub data MachineRow { machine: Text, needed: Int, owned: Int }

pub MachineRow is fields.Fields

spec fn is_row_for(row: MachineRow, line: Line, machine: Machine) -> Bool {
  row.machine == machine.label
    and row.needed == need_for(line.stations, :machines(machine))
    and row.owned == (line.factory.machines.get(machine) else 0)
}

pub fn machine_rows(line: Line) -> List<MachineRow> {
  // Every kind of machine that the line uses is listed with its count, and no other is.
  claim every machine: Machine {
    need_for(line.stations, :machines(machine)) == 0
      or any row in result { is_row_for(row, line, machine) }
  }

  claim every row in result {
    1 <= row.needed <= row.owned and any machine: Machine { is_row_for(row, line, machine) }
  }

  rows = Machine.all.map(machine => MachineRow {
    machine: machine.label,
    needed: machines_in(line.stations, machine),
    owned: line.factory.owned(machine),
  })

  rows.filter(row => row.needed > 0)
}

pub data StationRow {
  number: Int,
  machine: Text,
  operations: Text,
  crew: Int,
  pace: Text,
  is_slowest: Bool,
}

pub StationRow is fields.Fields

pub fn station_rows(line: Line) -> List<StationRow> {
  slowest = bottlenecks(line)
  List.filled_by(line.stations.size, at => {
    station = line.stations[at]
    StationRow {
      number: at + 1,
      machine: station.machine.label,
      operations: station.operations.map(it => it.label).join(" · "),
      crew: station.crew,
      pace: formats.seconds_each(pace_of(line.factory, station)),
      is_slowest: slowest.has(Size(at)),
    }
  })
}
