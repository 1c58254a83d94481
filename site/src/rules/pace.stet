// How fast a station works, and which one holds up a line.
import ./factory { Factory }
import ./line { Line, Station }
import ./machine { Machine }
import ./operation { Operation, lockstitch_seconds }

// A station finishes `crew` shirts in `seconds`. That's kept as a fraction, so that ties are exact.
pub data Pace { seconds: Int, crew: Int }
  where 1 <= seconds <= 1_000_000 and 1 <= crew <= u32.max_value()

pub fn Pace.is_slower_than(self, other: Pace) -> Bool {
  @seconds * other.crew > other.seconds * @crew
}

// The seconds between one finished shirt and the next.
pub fn Pace.interval(self) -> F64 { F64(@seconds) / F64(@crew) }

// The smallest crew that does this much work at a faster pace than this one.
pub fn Pace.crew_to_beat(self, seconds: Size) -> Int {
  claim seconds * @crew < @seconds * result
  claim seconds * @crew >= @seconds * (result - 1)

  seconds * @crew / @seconds + 1
}

// The time that the factory entered for this work on this machine, or else the one in the tables.
spec fn time_for(factory: Factory, operation: Operation, machine: Machine) -> Int {
  if factory.own_times.get((operation, machine)) is some(own) { return own }
  if machine == operation.machine {
    operation.seconds
  } else {
    lockstitch_seconds(operation) else 0
  }
}

// The claims about output go by this, so that they don't rest on the code that looks up the times.
pub spec fn work_at(factory: Factory, station: Station) -> Int {
  station.operations.sum(operation => time_for(factory, operation, station.machine))
}

pub fn operation_seconds(factory: Factory, station: Station, operation: Operation) -> Int {
  claim result == time_for(factory, operation, station.machine)

  factory.seconds(operation, station.machine) else panic("the station's machine can't do this")
}

// The time that one shirt spends being worked on at this station.
pub fn work_seconds(factory: Factory, station: Station) -> Int {
  claim result == work_at(factory, station)

  station.operations.sum(operation => operation_seconds(factory, station, operation))
}

pub fn pace_of(factory: Factory, station: Station) -> Pace {
  claim result.seconds == work_at(factory, station) and result.crew == station.crew

  Pace { seconds: work_seconds(factory, station), crew: station.crew }
}

pub fn slowest_of(paces: [Pace]) -> Pace {
  require not paces.is_empty()
  claim paces.has(result)
  claim every pace in paces { not pace.is_slower_than(result) }

  var slowest = paces[0]
  for pace in paces {
    if pace.is_slower_than(slowest) { slowest = pace }
  }

  slowest
}

pub fn slowest_pace(factory: Factory, stations: [Station]) -> Pace {
  slowest_of(stations.map(station => pace_of(factory, station)))
}

// No station takes longer between one shirt and the next than this one does.
spec fn is_slowest(line: Line, station: Station) -> Bool {
  every other in line.stations {
    work_at(line.factory, other) * station.crew <= work_at(line.factory, station) * other.crew
  }
}

pub spec fn is_slowest_pace(line: Line, pace: Pace) -> Bool {
  any station in line.stations {
    pace.seconds == work_at(line.factory, station)
      and pace.crew == station.crew
      and is_slowest(line, station)
  }
}

pub fn line_pace(line: Line) -> Pace {
  claim is_slowest_pace(line, result)

  slowest_pace(line.factory, line.stations)
}

// Several stations can tie for slowest, and then all of them hold up the line.
pub fn bottlenecks(line: Line) -> List<Size> {
  claim every at in result { at < line.stations.size }
  claim every at, station in line.stations { result.has(at) == is_slowest(line, station) }

  pace = line_pace(line)
  var found = List<Size>()
  for at, station in line.stations {
    if not pace.is_slower_than(pace_of(line.factory, station)) { found.push(at) }
  }

  found
}

pub fn seconds_a_shirt(line: Line) -> Int {
  claim result == line.stations.sum(station => work_at(line.factory, station))

  line.stations.sum(station => work_seconds(line.factory, station))
}
