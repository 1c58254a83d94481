// The operation bulletin: a row for each of a style's operations, for Operation times and the CSV.
import csv
import fields
import ./before { is_done_before, work_before }
import ./factory { Factory }
import ./line { Line }
import ./machine { Machine }
import ./operation { Operation, Seconds, lockstitch_seconds, operations_for }
import ./precedence { prerequisites }
import ./style { Style }

// `station` is none for work that's done before the line, and for any other if there's no line.
pub data Entry {
  step: Int,
  operation: Operation,
  machine: Machine,
  name: Text,
  part: Text,
  machine_name: Text,
  station: Int?,
  is_before: Bool,
  after: Text,
  seconds: Seconds,
}

pub Entry is fields.Fields

pub fn Entry.station_text(self) -> Text {
  if @is_before { return "before" }
  if @station is some(number) { "{number}" } else { "—" }
}

// Where an operation is done, and on what.
data Place { operation: Operation, machine: Machine, station: Int?, is_before: Bool }

// That station does the operation, on that machine.
spec fn is_at(number: Int?, operation: Operation, machine: Machine, line: Line) -> Bool {
  station = line.stations.get((number else 0) - 1) else return false
  station.operations.has(operation) and machine == station.machine
}

// The line's operations in the order that a shirt meets them, and among them those that are done
// before it. `after` has the steps that each waits for.
pub fn entries(line: Line) -> List<Entry> {
  claim result.filter(it => not it.is_before).map(it => it.operation)
    == line.stations.flat_map(it => it.operations)
  claim every operation: Operation {
    result.count(it => it.is_before and it.operation == operation)
      == line.before.count(it => it == operation)
  }

  claim every it in result {
    it.machine_name == it.machine.label
      and if it.is_before {
        it.station is none
      } else {
        is_at(it.station, it.operation, it.machine, line)
      }
  }

  var places = places_on(line)

  // Each goes where the listed order has it, so that a tick doesn't move its row. That's ahead of
  // all that waits for it.
  for done, operation in line.before {
    invariant places.filter(it => not it.is_before).map(it => it.operation)
      == line.stations.flat_map(it => it.operations)
    invariant every other: Operation {
      places.count(it => it.is_before and it.operation == other)
        == line.before[..done].count(it => it == other)
    }

    invariant every it in places {
      if it.is_before {
        it.station is none
      } else {
        is_at(it.station, it.operation, it.machine, line)
      }
    }

    at = places.find_where(it => Int(it.operation) > Int(operation)) else places.size
    places.insert(at, unplaced(operation, line.factory, is_before: true))
  }

  listed = numbered(places, line.factory)
  proof same_line_work(listed, places)
  listed
}

// Numbering the places changes neither their order nor which of them are on the line.
proof fn same_line_work(listed: [Entry], places: [Place]) {
  require listed.size == places.size
  require every at, it in listed {
    it.operation == places[at].operation and it.is_before == places[at].is_before
  }

  claim listed.filter(it => not it.is_before).map(it => it.operation)
    == places.filter(it => not it.is_before).map(it => it.operation)

  if listed.size > 0 { same_line_work(listed[1..], places[1..]) }
}

// A style that has no line still has times and ticks to change.
pub fn entries_without_line(style: Style, factory: Factory) -> List<Entry> {
  claim result.map(it => it.operation) == operations_for(style)
  claim every it in result {
    it.station is none and it.is_before == is_done_before(it.operation, style, factory)
  }

  before = work_before(style, factory)
  places = operations_for(style).map(it => unplaced(it, factory, is_before: before.has(it)))
  numbered(places, factory)
}

fn places_on(line: Line) -> List<Place> {
  claim result.map(it => it.operation) == line.stations.flat_map(it => it.operations)
  claim every it in result {
    not it.is_before and is_at(it.station, it.operation, it.machine, line)
  }

  var found = List<Place>()
  for at, station in line.stations {
    invariant found.map(it => it.operation) == line.stations[..at].flat_map(it => it.operations)

    found.append(station.operations.map(operation => {
      Place { operation, machine: station.machine, station: at + 1, is_before: false }
    }))
  }

  found
}

// Work with no station is listed on its own machine, unless lockstitch would have to stand in.
fn unplaced(operation: Operation, factory: Factory, is_before: Bool) -> Place {
  stands_in = factory.owned(operation.machine) == 0 and lockstitch_seconds(operation) is not none
  machine = if stands_in { Machine.lockstitch } else { operation.machine }
  Place { operation, machine, station: none, is_before }
}

fn numbered(places: [Place], factory: Factory) -> List<Entry> {
  work = places.map(it => it.operation)
  places.map(place => {
    Place { operation, machine, station, is_before } = place
    steps_before = prerequisites(operation).filter_map(it => work.find(it)).sorted()
    Entry {
      step: (work.find(operation) else panic("it has a place")) + 1,
      operation,
      machine,
      name: operation.label,
      part: operation.part.label,
      machine_name: machine.label,
      station,
      is_before,
      after: steps_before.map(it => "{it + 1}").join(", "),
      seconds: factory.seconds(operation, machine) else panic("that machine can do this"),
    }
  })
}

pub fn as_csv(line: Line) -> Text {
  var sheet = csv.Writer.for_people(',')
  sheet.write_row(["Step", "Operation", "Part", "Machine", "Station", "After steps", "Seconds"])
  for it in entries(line) {
    sheet.write_row([
      "{it.step}",
      it.name,
      it.part,
      it.machine_name,
      it.station_text(),
      it.after,
      "{it.seconds}",
    ])
  }

  sheet.take_text()
}
