// Which of a line's times are still the page's examples.
import ./line { Line }
import ./machine { Machine }
import ./operation { Operation }

// The work that the line does at an example's time. A factory's time counts as its own only if it's
// for the machine that does the work, and differs from the example.
pub fn example_work(line: Line) -> List<(Operation, Machine)> {
  claim every station in line.stations {
    every operation in station.operations {
      own = line.factory.own_times.get((operation, station.machine))
      result.has((operation, station.machine))
        == (own is none or own == operation.seconds_on(station.machine))
    }
  }

  work_of(line).filter(((operation, machine)) => {
    line.factory.seconds(operation, machine) == operation.seconds_on(machine)
  })
}

pub fn work_of(line: Line) -> List<(Operation, Machine)> {
  line.stations.flat_map(station => station.operations.map(it => (it, station.machine)))
}
