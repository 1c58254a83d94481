import ./factory { Count, Resource, example_factory }
import ./line { Fault, operators_in }
import ./operation { operations_for }
import ./pace { line_pace, pace_of }
import ./samples { Ticks, ample_factory, every_style }
import ./tailor

type Few = Int where 0 <= it <= 4
type Crowd = Int where 20 <= it <= 70

fn factory_with(operators: Crowd, changes: [(Machine, Few)]) -> Factory {
  var factory = Factory { ..example_factory(), operators }
  for (machine, count) in changes {
    if machine != :lockstitch { factory.machines[machine] = count }
  }

  factory
}

// Returns none if the factory is short of something. Any other fault is the balancer's mistake.
fn pace_for(style: Style, factory: Factory) -> Pace? {
  line_pace(balance(style, factory) catch :short_of(_) { return none })
}

fn is_no_slower(one: Pace?, other: Pace?) -> Bool {
  rival = other else return true
  one is some(pace) and not pace.is_slower_than(rival)
}

test "the example factory can make every style" {
  set_time_limit(120s)
  for style in every_style() { expect pace_for(style, example_factory()) is not none }
}

test "a second pocket never speeds up a line" (
  style: Style,
  operators: Crowd,
  changes: [(Machine, Few)],
) {
  factory = factory_with(operators, changes)
  one = pace_for(Style { ..style, pockets: :one }, factory)
  expect is_no_slower(one, pace_for(Style { ..style, pockets: :two }, factory))
}

test "one more operator or machine never slows a line" (
  style: Style,
  operators: Crowd,
  changes: [(Machine, Few)],
  bought: Machine,
) {
  factory = factory_with(operators, changes)
  var larger = copy factory
  larger.machines[bought] = factory.owned(bought) + 1
  before = pace_for(style, factory)
  expect is_no_slower(pace_for(style, larger), before)
  expect is_no_slower(pace_for(style, Factory { ..factory, operators: operators + 1 }), before)
}

test "adding what's said to be lacking is enough to make a line" (
  style: Style,
  operators: Few,
  changes: [(Machine, Few)],
) {
  factory = Factory { ..factory_with(20, changes), operators }
  _ = balance(style, factory) catch :short_of(lacking) {
    supplied = factory.supplied_with(lacking) else panic("that's within the limits")
    expect pace_for(style, supplied) is not none
    return
  }

  panic("four operators can't make a shirt")
}

// The fewest stations in the listed order, with the operations in `by_lockstitch` done on that.
fn model_smallest(style: Style, factory: Factory, by_lockstitch: [Operation]) -> List<Station> {
  before = tailor.done_first(style, factory.ticked)
  var stations = List<Station>()
  for operation in operations_for(style) {
    if before.has(operation) { continue }
    machine = if by_lockstitch.has(operation) { Machine.lockstitch } else { operation.machine }
    if not (stations.last() is some(last)
        and last.machine == machine
        and last.operations.size < 4) {
      stations.push(Station { machine, operations: [] })
    }

    stations[stations.size - 1].operations.push(operation)
  }

  stations
}

fn stand_in_choices() -> List<List<Operation>> {
  var choices: List<List<Operation>> = [[]]
  for operation in [Operation.set_placket, :set_pocket, :set_pocket_2, :fell_sides] {
    choices = choices.flat_map(chosen => [chosen, chosen + [operation]])
  }

  choices
}

fn model_can_make(style: Style, factory: Factory) -> Bool {
  stand_in_choices()
    .any(chosen => shortages(factory, model_smallest(style, factory, chosen)).is_empty())
}

test "a factory is turned away only if no line in the listed order would fit it" (
  style: Style,
  factory: Factory,
  spared: Resource,
) {
  // What it's told to add is just enough, so one fewer of something tries the very edge.
  var enough = copy factory
  _ = balance(style, factory) catch :short_of(lacking) {
    expect not model_can_make(style, factory)
    enough = factory.supplied_with(lacking) else panic("that's within the limits")
    balance(style, enough)
  }

  enough.set_count(spared, max(0, enough.count_of(spared) - 1))
  expect (pace_for(style, enough) is not none) == model_can_make(style, enough)
}

test "adding what's advised does speed up the line" (style: Style, operators: Crowd) {
  factory = factory_with(operators, [])
  line = balance(style, factory) catch :short_of(_) { return }
  supplied = factory.supplied_with(needs_to_speed_up(line)) else panic("that's within the limits")
  expect line_pace(line).is_slower_than(line_pace(balance(style, supplied)))
}

test "without a feed-off-the-arm machine, the sides are felled on lockstitch" {
  line = balance(Style {}, factory_with(42, [(:feed_off_arm, 0)]))
  expect line.stations.first_where(it => it.operations.has(:fell_sides))?.machine == :lockstitch
}

test "a special machine is left idle if it would hold up the line" {
  machines = [1, 2].map(count => {
    line = balance(Style {}, factory_with(42, [(:feed_off_arm, count)]))
    line.stations.first_where(it => it.operations.has(:fell_sides))?.machine
      else panic("the sides are felled")
  })

  expect machines == [:lockstitch, :feed_off_arm]
}

test "without a buttonhole machine there's no line" {
  expect balance(Style {}, factory_with(42, [(:buttonhole, 0)])) fails Fault.short_of([
    Shortage { resource: :machines(:buttonhole), needed: 1, available: 0 },
  ])
}

test "the largest factory is balanced" {
  expect operators_in(balance(Style { pockets: :two }, ample_factory()).stations) > 190
}

// The model tries every way to cut a route, and hands out operators one at a time to the slowest.
fn model_pace(route: [Step], factory: Factory) -> Pace? {
  var best: Pace? = none
  for cuts in 0..1 << (route.size - 1) {
    pace = model_staffed(model_cut(route, cuts) else continue, factory)
    if not is_no_slower(best, pace) { best = pace }
  }

  best
}

fn model_cut(route: [Step], cuts: Int) -> List<Station>? {
  var stations = List<Station>()
  for at, step in route {
    if at == 0 or (cuts >> (at - 1)) & 1 == 1 {
      stations.push(Station { machine: step.machine, operations: [] })
    }

    edit last = stations[stations.size - 1]
    if last.machine != step.machine or last.operations.size == 4 { return none }
    last.operations.push(step.operation)
  }

  stations
}

fn model_staffed(take stations: List<Station>, factory: Factory) -> Pace? {
  var reached: Pace? = none
  while shortages(factory, stations).is_empty() {
    pace = slowest_pace(factory, stations)
    reached = pace
    slowest =
      stations.find_where(it => pace_of(factory, it) == pace) else panic("one has that pace")
    stations[slowest].crew += 1
  }

  reached
}

test "no way to cut a stretch of the route is faster" (
  style: Style,
  start: u8,
  operators: u8,
  changes: [(Machine, Few)],
) {
  factory = Factory { ..factory_with(20, changes), operators: Count(operators % 16 + 3) }
  whole = routes(style, factory)[0]
  route = whole[start % (whole.size - 7)..][..8]
  var stations = group(route, crawl)
  speed_up(edit stations, factory, pace => group(route, pace))
  expect stations.flat_map(it => it.operations) == route.map(it => it.operation)
  found = if shortages(factory, stations).is_empty() {
    some(slowest_pace(factory, stations))
  } else {
    none
  }

  expected = model_pace(route, factory)
  expect is_no_slower(found, expected) and is_no_slower(expected, found)
}

// The fewest operators who could do this work on one machine, in order, faster than `pace`.
fn model_crew(times: [Seconds], pace: Pace) -> Int {
  var fewest_from = List.filled(times.size + 1, 0)
  for start in reverse 0..times.size {
    fewest_from[start] = Int.max_value()
    for end in start + 1..=min(start + 4, times.size) {
      var crew = 1
      while times[start..end].sum(it => Int(it)) * pace.crew >= pace.seconds * crew { crew += 1 }
      fewest_from[start] = min(fewest_from[start], crew + fewest_from[end])
    }
  }

  fewest_from[0]
}

fn model_can_beat(pace: Pace, stations: [Station], factory: Factory) -> Bool {
  var needs = Map<Machine, Int>(), times = List<Seconds>()
  for at, station in stations {
    times.append(station.operations.filter_map(it => factory.seconds(it, station.machine)))
    if stations.get(at + 1)?.machine != station.machine {
      needs.get_or_insert(station.machine, 0) += model_crew(times, pace)
      times.clear()
    }
  }

  needs.values().sum() <= factory.operators
    and needs.all((machine, count) => count <= factory.owned(machine))
}

test "no whole line in the listed order is faster, on any choice of machines" (
  style: Style,
  operators: Crowd,
  changes: [(Machine, Few)],
  times: [(Operation, Seconds)],
) {
  var factory = factory_with(operators, [(Machine.pocket_setter, Few(1))] + changes)
  for (operation, seconds) in times { factory.set_seconds(operation, operation.machine, seconds) }
  pace = pace_for(style, factory) else return
  for chosen in stand_in_choices() {
    expect not model_can_beat(pace, model_smallest(style, factory, chosen), factory)
  }
}

test "with work done before it, a line is still the fastest, and the advice still speeds it up" (
  style: Style,
  operators: Crowd,
  ticks: Ticks,
) {
  var factory = Factory { ..factory_with(operators, []), ticked: ticks.operations() }
  factory.set_ticked(:inspect, false)
  line = balance(style, factory)
  for chosen in stand_in_choices() {
    expect not model_can_beat(line_pace(line), model_smallest(style, factory, chosen), factory)
  }

  supplied = factory.supplied_with(needs_to_speed_up(line)) else panic("that's within the limits")
  expect line_pace(line).is_slower_than(line_pace(balance(style, supplied)))
}

test "whatever is ticked, a second pocket never speeds up a line" (style: Style, ticks: Ticks) {
  var factory = Factory { ..example_factory(), ticked: ticks.operations() }
  factory.set_ticked(:inspect, false)
  one = pace_for(Style { ..style, pockets: :one }, factory)
  expect is_no_slower(one, pace_for(Style { ..style, pockets: :two }, factory))
}
