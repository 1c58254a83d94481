import ./balance { balance }
import ./factory { example_factory }
import ./style { Style }

test "the sheet has each station's own machine, crew and operations" (style: Style) {
  line = balance(style, example_factory())
  rows = station_rows(line)
  expect rows.size == line.stations.size
  for at, station in line.stations {
    row = rows[at]
    expect (row.number, row.crew) == (at + 1, Int(station.crew))
    expect row.machine == station.machine.label
    expect row.operations == station.operations.map(it => it.label).join(" · ")
  }
}
