// How fast a station works, and which one holds up a line.
import ./factory { Factory }
import ./line { Line, Station }
import ./operation { Operation }

// A station finishes `crew` shirts in `seconds`. That's kept as a fraction, so that ties are exact.
pub data Pace { seconds: Int, crew: Int }
  where 1 <= seconds <= 1_000_000 and 1 <= crew <= u32.max_value()

pub fn Pace.is_slower_than(self, other: Pace) -> Bool {
  @seconds * other.crew > other.seconds * @crew
}

// The seconds between one finished shirt and the next.
pub fn Pace.interval(self) -> F64 { F64(@seconds) / F64(@crew) }

// The smallest crew that does this much work at a faster pace than this one.
pub fn Pace.crew_to_beat(self, seconds: Size) -> Int {
  claim seconds * @crew < @seconds * result
  claim seconds * @crew >= @seconds * (result - 1)

  seconds * @crew / @seconds + 1
}

pub fn operation_seconds(factory: Factory, station: Station, operation: Operation) -> Int {
  factory.seconds(operation, station.machine) else panic("the station's machine can't do this")
}

// The time that one shirt spends being worked on at this station.
pub fn work_seconds(factory: Factory, station: Station) -> Int {
  station.operations.sum(operation => operation_seconds(factory, station, operation))
}

pub fn pace_of(factory: Factory, station: Station) -> Pace {
  Pace { seconds: work_seconds(factory, station), crew: station.crew }
}

pub fn slowest_of(paces: [Pace]) -> Pace {
  require not paces.is_empty()
  claim paces.has(result)
  claim every pace in paces { not pace.is_slower_than(result) }

  var slowest = paces[0]
  for pace in paces {
    if pace.is_slower_than(slowest) { slowest = pace }
  }

  slowest
}

pub fn slowest_pace(factory: Factory, stations: [Station]) -> Pace {
  slowest_of(stations.map(station => pace_of(factory, station)))
}

pub fn line_pace(line: Line) -> Pace { slowest_pace(line.factory, line.stations) }

// Several stations can tie for slowest, and then all of them hold up the line.
pub fn bottlenecks(line: Line) -> List<Size> {
  pace = line_pace(line)
  var found = List<Size>()
  for at, station in line.stations {
    if not pace.is_slower_than(pace_of(line.factory, station)) { found.push(at) }
  }

  found
}

pub fn seconds_a_shirt(line: Line) -> Int {
  line.stations.sum(station => work_seconds(line.factory, station))
}
