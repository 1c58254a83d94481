import random
import ./estimate { Order, outcome_for }
import ./factory { Count, Factory, example_factory }
import ./line { Line, Station, machines_in, operators_in }
import ./machine { Machine }
import ./operation { operations_for }
import ./precedence { prerequisites }
import ./shift { example_shift }
import ./style { Style }

fn obstacle_for(style: Style, factory: Factory) -> Obstacle? {
  order = Order { name: "", quantity: 1, day_rate: 18 }
  obstacle_to(outcome_for(style, factory, example_shift(), order))
}

// Takes the operations in any order that's allowed, and fills each station before it opens another.
fn packed_stations(style: Style, seed: u64) -> List<Station> {
  var rng = random.new(seed), left = operations_for(style), stations = List<Station>()
  while not left.is_empty() {
    ready = left.filter(it => not prerequisites(it).any(earlier => left.has(earlier)))
    fitting = ready.filter(it => {
      stations.last() is some(last)
        and last.operations.size < 4
        and it.seconds_on(last.machine) is not none
    })

    choices = if fitting.is_empty() { ready } else { fitting }
    next = choices[rng.below(choices.size)]
    if fitting.is_empty() {
      stations.push(Station { machine: next.machine, operations: [] })
    }

    stations[stations.size - 1].operations.push(next)
    left.retain(it => it != next)
  }

  stations
}

test "a factory with just enough for some line is never told that it can't make the shirt" (
  style: Style,
  seed: u64,
) {
  stations = packed_stations(style, seed)
  factory = Factory {
    operators: Count(operators_in(stations)),
    machines: Map.of(Machine.all, machine => (machine, Count(machines_in(stations, machine)))),
  }

  expect Line(style, factory, stations) succeeds
  expect obstacle_for(style, factory) != Obstacle.impossible
}

test "a factory is told that it can't make a shirt that has work for none of its machines" (
  style: Style,
  lacked: Machine,
) {
  var factory = example_factory()
  factory.machines[lacked] = 0
  is_possible = operations_for(style).all(operation => {
    Machine.all.any(it => factory.owned(it) > 0 and operation.seconds_on(it) is not none)
  })

  expect (obstacle_for(style, factory) == Obstacle.impossible) == not is_possible
}
