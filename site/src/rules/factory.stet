// What a factory can put on one line: its operators, its machines and its own times.
import json { Json }
import ./machine { Machine }
import ./operation { Operation, Seconds }

pub const most_of_each = 200

pub type Count = Int where 0 <= it <= most_of_each, "Enter a whole number from 0 to 200."

pub type OwnTimes = Map<(Operation, Machine), Seconds>

pub data Factory {
  operators: Count,
  machines: Map<Machine, Count>,
  own_times: OwnTimes = Map(),

  // The operations that are ticked as done before the line, in any style that has them.
  ticked: Set<Operation> = Set(),
}

pub Factory is Json

pub type Resource = operators | machines(Machine)

pub data Shortage { resource: Resource, needed: Int, available: Int }

pub fn Factory.owned(self, machine: Machine) -> Count { @machines.get(machine) else 0 }

pub fn Factory.count_of(self, resource: Resource) -> Count {
  if resource is :machines(machine) { @owned(machine) } else { @operators }
}

pub fn Factory.set_count(edit self, resource: Resource, count: Count) {
  claim every other: Resource {
    @count_of(other) == if other == resource { count } else { old @count_of(other) }
  }

  claim identical(@own_times, old @own_times) and identical(@ticked, old @ticked)

  match resource {
    :operators => @operators = count
    :machines(machine) => @machines[machine] = count
  }
}

// The factory's own time, or else the standard one. It's none if the machine can't do the work.
pub fn Factory.seconds(self, operation: Operation, machine: Machine) -> Seconds? {
  claim (result is none) == (operation.seconds_on(machine) is none)

  standard = try operation.seconds_on(machine)
  @own_times.get((operation, machine)) else standard
}

pub fn Factory.set_seconds(edit self, operation: Operation, machine: Machine, seconds: Seconds) {
  claim if operation.seconds_on(machine) is not none { @seconds(operation, machine) == seconds }
  claim every other: (Operation, Machine) {
    other == (operation, machine) or @own_times.get(other) == (old @own_times).get(other)
  }

  claim @operators == old @operators and identical(@machines, old @machines)
  claim identical(@ticked, old @ticked)

  if operation.seconds_on(machine) == seconds {
    _ = @own_times.swap_remove((operation, machine))
  } else {
    @own_times[(operation, machine)] = seconds
  }
}

pub fn Factory.set_ticked(edit self, operation: Operation, is_ticked: Bool) {
  claim every other: Operation {
    @ticked.has(other) == if other == operation { is_ticked } else { (old @ticked).has(other) }
  }

  claim identical(self, Factory { ..old self, ticked: @ticked })

  if is_ticked { @ticked.add(operation) } else { @ticked.swap_remove(operation) }
}

// Returns none if that would take more of something than the page allows.
pub fn Factory.supplied_with(self, shortages: [Shortage]) -> Factory? {
  var supplied = copy self
  for shortage in shortages {
    supplied.set_count(shortage.resource, try Count.of(shortage.needed))
  }

  supplied
}

pub fn example_factory() -> Factory {
  machines: List<(Machine, Count)> = [
    (:lockstitch, 32),
    (:overlock, 4),
    (:feed_off_arm, 2),
    (:placket, 1),
    (:buttonhole, 4),
    (:button, 3),
    (:fusing, 2),
    (:iron, 6),
    (:hand, 6),
  ]
  Factory { operators: 42, machines: Map.of(machines, entry => entry) }
}
