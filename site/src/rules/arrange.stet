// Changes that a person makes to a line by hand. Each gives a new line, or fails with the rule that
// it would break.
import ./balance { has_same_work, staff }
import ./factory { Factory }
import ./line { Line, Station }
import ./operation { Operation }
import ./style { Style }

// Keeps the grouping, and shares the factory's operators among the stations afresh.
pub fn arranged(style: Style, factory: Factory, stations: [Station]) -> Line {
  claim if succeeds { result.style == style and identical(result.factory, factory) }
  claim if succeeds { has_same_work(result.stations, stations) }

  smallest = Line(style, factory, stations.map(station => Station { ..station, crew: 1 }))
  Line(style, factory, staff(factory, smallest.stations))
}

// `place` counts the operations that will be ahead of this one. A station that's left empty goes.
pub fn moved(line: Line, operation: Operation, station: Size, place: Size) -> Line {
  var stations = line.stations
  for edit each in stations { each.operations.retain(it => it != operation) }
  stations[station].operations.insert(place, operation)
  stations.retain(it => not it.operations.is_empty())
  arranged(line.style, line.factory, stations)
}

// Gives a station's last operation a new station, just after it.
pub fn split(line: Line, station: Size) -> Line {
  var stations = line.stations
  last = stations[station].operations.pop() else panic("a station has an operation")
  stations.insert(station + 1, Station { machine: stations[station].machine, operations: [last] })
  arranged(line.style, line.factory, stations)
}
