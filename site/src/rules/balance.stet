// Groups a style's operations into stations, and shares out the operators.
//
// The search is exact among lines that follow the bulletin's order. That matters for a quote, since
// with a rule of thumb an added detail could make the line look faster by luck.
import ./before { line_work }
import ./factory { Factory, Shortage }
import ./line { Fault, Line, Station, most_operations, shortages }
import ./machine { Machine }
import ./operation { Operation, Seconds }
import ./pace { Pace, slowest_pace, work_seconds }
import ./style { Style }

// A route is a list of these, and so has chosen a machine for each operation.
data Step { operation: Operation, machine: Machine, seconds: Seconds }

// One operator beats this pace at any station.
const crawl = Pace { seconds: 1_000_000, crew: 1 }

// Fails with the least that the factory would have to add, if no line in that order fits it.
pub fn balance(style: Style, factory: Factory) -> Line {
  claim if succeeds { result.style == style and identical(result.factory, factory) }

  choices = routes(style, factory)
  if choices[0].is_empty() { fail Fault.no_work }
  var best = choices
      .map(route => group(route, crawl))
      .min_by(it => shortfall(shortages(factory, it)))
    else panic("there's always a route")
  for route in choices { speed_up(edit best, factory, pace => group(route, pace)) }
  Line(style, factory, best)
}

// The stations differ in nothing but their crews.
pub spec fn has_same_work(one: [Station], other: [Station]) -> Bool {
  one.size == other.size and every at, station in one {
    station.machine == other[at].machine and station.operations == other[at].operations
  }
}

// Keeps these stations as they are, and gives them the crews that make the line fastest.
pub fn staff(factory: Factory, stations: [Station]) -> List<Station> {
  claim has_same_work(result, stations)

  var best = stations.map(station => Station { ..station, crew: 1 })
  speed_up(edit best, factory, pace => stations.map(station => {
    Station { ..station, crew: u32(pace.crew_to_beat(work_seconds(factory, station))) }
  }))

  best
}

// The least that the factory would have to add, for a balanced line to go any faster. That's never
// its first of a special machine.
pub fn needs_to_speed_up(line: Line) -> List<Shortage> {
  pace = slowest_pace(line.factory, line.stations)
  options =
    routes(line.style, line.factory).map(route => shortages(line.factory, group(route, pace)))
  options.min_by(option => shortfall(option)) else panic("there's always a route")
}

fn shortfall(lacking: [Shortage]) -> Int { lacking.sum(it => it.needed - it.available) }

// A factory's only special machine can be slower than several lockstitch machines, so both are
// tried. The routes with the least work come first, and so win ties.
fn routes(style: Style, factory: Factory) -> List<List<Step>> {
  var found: List<List<Step>> = [[]]
  for operation in line_work(style, factory) {
    steps = ways_to_do(operation, factory)
    found = found.flat_map(route => steps.map(step => route + [step]))
  }

  found.sorted_by(route => route.sum(step => Int(step.seconds)))
}

fn ways_to_do(operation: Operation, factory: Factory) -> List<Step> {
  var ways = List<Step>()
  for machine in Machine.all {
    seconds = factory.seconds(operation, machine) else continue
    ways.push(Step { operation, machine, seconds })
  }

  // An operation with a choice can fall back on lockstitch, so it never calls for a purchase.
  if ways.size > 1 {
    ways.retain(way => way.machine == :lockstitch or factory.owned(way.machine) > 0)
  }

  ways
}

// Keeps asking for stations that beat the best so far, until the factory can't supply them.
fn speed_up(
  edit best: List<Station>,
  factory: Factory,
  stations_to_beat: fn(Pace) -> List<Station>,
) {
  loop {
    faster = stations_to_beat(slowest_pace(factory, best))
    if not shortages(factory, faster).is_empty() { return }
    best = faster
  }
}

// The best way to group a route's first steps, of which the last station begins at `start`.
data Grouping { operators: Int, start: Size, crew: Int }

// Cuts a route into stations that all beat `pace`, with as few operators as possible. No station
// spans two kinds of machine, so that takes the fewest machines of each kind too.
fn group(route: [Step], pace: Pace) -> List<Station> {
  var best: List<Grouping> = [Grouping { operators: 0, start: 0, crew: 0 }]
  for end in 1..=route.size { best.push(extend(best, route[..end], pace)) }

  var stations = List<Station>(), end = route.size
  while end > 0 {
    Grouping { start, crew, .. } = best[end]
    operations = route[start..end].map(step => step.operation)
    stations.push(Station { machine: route[start].machine, operations, crew: u32(crew) })
    end = start
  }

  stations.reversed()
}

// Tries each size of last station. `shorter[n]` is the best grouping of the first n steps.
fn extend(shorter: [Grouping], steps: [Step], pace: Pace) -> Grouping {
  var best = Grouping { operators: Int.max_value(), start: 0, crew: 0 }, seconds = 0
  for start in reverse max(0, steps.size - most_operations)..steps.size {
    if steps[start].machine != steps[steps.size - 1].machine { break }
    seconds += steps[start].seconds
    crew = pace.crew_to_beat(seconds)
    operators = shorter[start].operators + crew
    if operators <= best.operators { best = Grouping { operators, start, crew } }
  }

  best
}
