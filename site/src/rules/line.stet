// A sewing line, and the rules that every line keeps. The balancer and a person's own arrangement
// only propose stations. `Line.new` decides, and it's the only way to make a Line.
import json { Json }
import ./before { is_done_before, is_line_work, work_before }
import ./factory { Factory, Resource, Shortage }
import ./machine { Machine }
import ./operation { Operation }
import ./precedence { depends_on }
import ./style { Style }

// This is as many operations as one operator is asked to learn for a style.
pub const most_operations = 4

// Each of the crew has a machine, and does all of the station's operations on a share of the
// shirts.
pub data Station { machine: Machine, operations: List<Operation>, crew: u32 = 1 } where crew >= 1

pub Station is Json

pub type Fault =
  | miscounted(Operation)
  | too_early(operation: Operation, needs: Operation)
  | wrong_machine(operation: Operation, machine: Machine)
  | bad_station_size
  | no_work
  | short_of(List<Shortage>)

pub type Line {
  pub readonly style: Style,
  pub readonly factory: Factory,
  pub readonly before: List<Operation>,
  pub readonly stations: List<Station>,
}
  claim assigns_each_once(@style, @factory, @stations)
  claim not @stations.is_empty()
  claim keeps_order(@stations)
  claim can_be_worked(@stations)
  claim fits_in(@factory, @stations)
  claim every operation: Operation {
    @before.count(it => it == operation)
      == if is_done_before(operation, @style, @factory) { 1 } else { 0 }
  }

// Whatever is ticked, no work is lost or done twice, and none leaves the line unless it's ticked.
pub proof fn all_work_is_done_once(line: Line, operation: Operation) {
  spec work = line.stations.flat_map(it => it.operations)
  claim line.before.count(it => it == operation) + work.count(it => it == operation)
    == if line.style.has(operation.detail) { 1 } else { 0 }
  claim if line.before.has(operation) { line.factory.ticked.has(operation) }
}

// Work that's done before the line is at no station, and doesn't wait for anything that is.
pub proof fn work_before_needs_no_station(line: Line, operation: Operation) {
  require line.before.has(operation)
  claim every station in line.stations {
    every other in station.operations { other != operation and not depends_on(operation, other) }
  }

  prove every station in line.stations {
    every other in station.operations { is_line_work(other, line.style, line.factory) }
  }
}

// Every operation that the style leaves for the line is assigned exactly once, and no other is.
spec fn assigns_each_once(style: Style, factory: Factory, stations: [Station]) -> Bool {
  every operation: Operation {
    stations.flat_map(it => it.operations).count(it => it == operation)
      == if is_line_work(operation, style, factory) { 1 } else { 0 }
  }
}

// No operation comes before one that it depends on, within a station or between two.
spec fn keeps_order(stations: [Station]) -> Bool {
  work = stations.flat_map(it => it.operations)
  every early in 0..work.size {
    every late in early + 1..work.size { not depends_on(work[early], work[late]) }
  }
}

// Each station has a few operations, all of which its machine can do.
spec fn can_be_worked(stations: [Station]) -> Bool {
  every station in stations {
    1 <= station.operations.size <= most_operations and every operation in station.operations {
      operation.seconds_on(station.machine) is not none
    }
  }
}

// Taken together, the stations need no more operators, or machines of any kind, than there are.
spec fn fits_in(factory: Factory, stations: [Station]) -> Bool {
  stations.sum(it => Int(it.crew)) <= factory.operators and every machine: Machine {
    stations.sum(it => if it.machine == machine { Int(it.crew) } else { 0 })
      <= (factory.machines.get(machine) else 0)
  }
}

pub fn Line.new(take style: Style, take factory: Factory, take stations: List<Station>) -> Line {
  claim succeeds
    == (assigns_each_once(style, factory, stations)
      and not stations.is_empty()
      and keeps_order(stations)
      and can_be_worked(stations)
      and fits_in(factory, stations))
  claim if succeeds {
    result.style == style and identical(result.factory, factory) and result.stations == stations
  }

  claim if fails :short_of(lacking) { lacking == shortages(factory, stations) }

  check_counts(style, factory, stations)
  if stations.is_empty() { fail Fault.no_work }
  check_order(stations)
  check_stations(stations)
  lacking = shortages(factory, stations)
  if not lacking.is_empty() { fail Fault.short_of(lacking) }
  Line { before: work_before(style, factory), style, factory, stations }
}

fn check_counts(style: Style, factory: Factory, stations: [Station]) {
  claim succeeds == assigns_each_once(style, factory, stations)

  before = work_before(style, factory)
  work = stations.flat_map(it => it.operations)
  for at, operation in Operation.all {
    invariant every done: Operation {
      if Int(done) < at {
        work.count(it => it == done) == if is_line_work(done, style, factory) { 1 } else { 0 }
      }
    }

    wanted = if style.has(operation.detail) and not before.has(operation) { 1 } else { 0 }
    if work.count(it => it == operation) != wanted { fail Fault.miscounted(operation) }
  }
}

fn check_order(stations: [Station]) {
  claim succeeds == keeps_order(stations)

  work = stations.flat_map(it => it.operations)
  for early in 0..work.size {
    for late in early + 1..work.size {
      if depends_on(work[early], work[late]) { fail Fault.too_early(work[early], work[late]) }
    }
  }
}

fn check_stations(stations: [Station]) {
  claim succeeds == can_be_worked(stations)

  for station in stations {
    for operation in station.operations {
      if operation.seconds_on(station.machine) is none {
        fail Fault.wrong_machine(operation, station.machine)
      }
    }

    if not (1 <= station.operations.size <= most_operations) { fail Fault.bad_station_size }
  }
}

pub fn operators_in(stations: [Station]) -> Int { stations.sum(it => Int(it.crew)) }

pub fn machines_in(stations: [Station], machine: Machine) -> Int {
  stations.sum(it => if it.machine == machine { Int(it.crew) } else { 0 })
}

// Each of a crew is one operator, at one of the station's machines.
pub spec fn need_for(stations: [Station], resource: Resource) -> Int {
  match resource {
    :operators => stations.sum(it => Int(it.crew))
    :machines(machine) => stations.sum(it => if it.machine == machine { Int(it.crew) } else { 0 })
  }
}

// Lists all that these stations need more of than the factory has.
pub fn shortages(factory: Factory, stations: [Station]) -> List<Shortage> {
  claim result.is_empty() == fits_in(factory, stations)
  claim every it in result {
    it.needed == need_for(stations, it.resource)
      and it.available == factory.count_of(it.resource)
      and it.needed > it.available
  }

  claim every resource: Resource {
    need_for(stations, resource) <= factory.count_of(resource)
      or any it in result { it.resource == resource }
  }

  var found = List<Shortage>()
  operators = operators_in(stations)
  if operators > factory.operators {
    found.push(Shortage { resource: :operators, needed: operators, available: factory.operators })
  }

  for machine in Machine.all {
    (needed, available) = (machines_in(stations, machine), factory.owned(machine))
    if needed > available {
      found.push(Shortage { resource: :machines(machine), needed, available })
    }
  }

  found
}
