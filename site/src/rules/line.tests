import ./samples { ample_factory, one_each }

fn position_of(stations: [Station], operation: Operation) -> Size {
  stations.find_where(it => it.operations.has(operation)) else panic("it isn't on the line")
}

test "a station for each operation, in the bulletin's order, is a line" (style: Style) {
  expect Line(style, ample_factory(), one_each(style)).stations == one_each(style)
}

test "an operation can't be left out, done twice, or done for no reason" {
  var missing = one_each(Style {})
  _ = missing.pop()
  expect Line(Style {}, ample_factory(), missing) fails Fault.miscounted(:inspect)

  doubled = one_each(Style {}) + [Station { machine: :hand, operations: [:inspect] }]
  expect Line(Style {}, ample_factory(), doubled) fails Fault.miscounted(:inspect)

  needless = one_each(Style { pockets: :two })
  expect Line(Style {}, ample_factory(), needless) fails Fault.miscounted(:hem_pocket_2)
}

test "order matters between stations, and inside one" {
  var stations = one_each(Style {})
  stations.swap(position_of(stations, :fuse_collar), position_of(stations, :run_collar))
  expect Line(Style {}, ample_factory(), stations) fails Fault.too_early(:run_collar, :fuse_collar)

  stations = one_each(Style {})
  stations.truncate(stations.size - 2)
  stations.push(Station { machine: :hand, operations: [:inspect, :trim] })
  expect Line(Style {}, ample_factory(), stations) fails Fault.too_early(:inspect, :trim)
}

test "a station can't be empty, or have a machine that can't do its work" {
  var stations = one_each(Style {})
  idle = stations + [Station { machine: :hand, operations: [] }]
  expect Line(Style {}, ample_factory(), idle) fails Fault.bad_station_size

  stations[0].machine = :lockstitch
  expect Line(Style {}, ample_factory(), stations) fails Fault.wrong_machine(
    :fuse_collar, :lockstitch,
  )
}

test "machines are counted over all the stations, and for each of a crew" {
  var factory = ample_factory(), stations = one_each(Style {})
  factory.machines[:button] = 2
  expect shortages(factory, stations).is_empty()

  stations[position_of(stations, :button_front)].crew = 2
  factory.operators = 41  // That is one for each operation, and so one too few.
  expect Line(Style {}, factory, stations) fails Fault.short_of(_)
  expect shortages(factory, stations) == [
    Shortage { resource: :operators, needed: 42, available: 41 },
    Shortage { resource: :machines(:button), needed: 3, available: 2 },
  ]
}

test "work that's done before the line can't have a station, and other ticked work must" {
  factory = Factory { ..ample_factory(), ticked: Set.of([Operation.fuse_collar, :inspect]) }
  stations = one_each(Style {})
  expect Line(Style {}, factory, stations) fails Fault.miscounted(:fuse_collar)
  expect Line(Style {}, factory, stations[1..]).before == [:fuse_collar]
  expect Line(Style {}, factory, stations[1..stations.size - 1]) fails Fault.miscounted(:inspect)
}

test "there's no line without a station, even if no work is left" {
  factory = Factory { ..ample_factory(), ticked: Set.of(Operation.all) }
  expect Line(Style {}, factory, []) fails Fault.no_work
}
