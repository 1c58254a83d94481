import ./estimate { Order, outcome_for }
import ./factory { Count, Factory, example_factory }
import ./line { Line, machines_in, operators_in }
import ./machine { Machine }
import ./operation { operations_for }
import ./samples { packed_stations }
import ./shift { example_shift }
import ./style { Style }

fn obstacle_for(style: Style, factory: Factory) -> Obstacle? {
  order = Order { name: "", quantity: 1, day_rate: 18 }
  obstacle_to(outcome_for(style, factory, example_shift(), order))
}

test "a factory with just enough for some line is never told that it can't make the shirt" (
  style: Style,
  seed: u64,
) {
  stations = packed_stations(style, seed)
  factory = Factory {
    operators: Count(operators_in(stations)),
    machines: Map.of(Machine.all, machine => (machine, Count(machines_in(stations, machine)))),
  }

  expect Line(style, factory, stations) succeeds
  expect obstacle_for(style, factory) != Obstacle.impossible
}

test "a factory is told that it can't make a shirt that has work for none of its machines" (
  style: Style,
  lacked: Machine,
) {
  var factory = example_factory()
  factory.machines[lacked] = 0
  is_possible = operations_for(style).all(operation => {
    Machine.all.any(it => factory.owned(it) > 0 and operation.seconds_on(it) is not none)
  })

  expect (obstacle_for(style, factory) == Obstacle.impossible) == not is_possible
}

test "a factory is told that it can't make a shirt just if it has none of something needed" (
  style: Style,
  operators: Count,
  lacked: List<Machine>,
  scarce: List<Machine>,
) {
  var factory = Factory { ..example_factory(), operators }
  for machine in scarce { factory.machines[machine] = 1 }
  for machine in lacked { factory.machines[machine] = 0 }
  is_possible = operators > 0 and operations_for(style).all(operation => {
    Machine.all.any(it => factory.owned(it) > 0 and operation.seconds_on(it) is not none)
  })

  expect (obstacle_for(style, factory) == Obstacle.impossible) == not is_possible
}
