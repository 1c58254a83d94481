import ./balance { balance }
import ./factory { example_factory }
import ./line { Fault }
import ./pace { line_pace }
import ./samples { ample_factory }
import ./tailor

// Its stations begin with four to fuse, three to stitch, three more to stitch, and one to press.
fn example_line() -> Line { balance(Style { pockets: :two }, example_factory()) }

test "an operation can move to another station with the same machine" {
  line = moved(example_line(), :hem_pocket, 1, 0)
  expect line.stations[1].operations == [:hem_pocket, :run_collar, :hem_band, :hem_cuffs]
  expect line.stations[2].operations == [:run_cuffs, :hem_pocket_2]
}

test "a move that would break a rule is refused, with that rule" {
  line = example_line()
  expect moved(line, :run_cuffs, 1, 0) fails Fault.too_early(:run_cuffs, :hem_cuffs)
  expect moved(line, :hem_pocket, 3, 0) fails Fault.wrong_machine(:hem_pocket, :iron)
  expect moved(line, :sew_label, 6, 0) fails Fault.bad_station_size
}

test "a station that loses its last operation is closed" {
  line = moved(example_line(), :set_placket, 5, 0)
  expect line.stations.size == 16 and not line.stations.any(it => it.machine == :placket)
}

test "a split needs a machine for the new station" {
  line = split(example_line(), 0)
  expect line.stations[1].operations == [:fuse_placket]
  expect split(line, 0) fails Fault.short_of(_)
}

test "the balancer's own stations get the same pace by hand" (style: Style) {
  line = balance(style, example_factory())
  again = line_pace(arranged(style, line.factory, line.stations))
  expect not again.is_slower_than(line_pace(line)) and not line_pace(line).is_slower_than(again)
}

// Whether a tailor could work these stations, if there were machines and operators enough.
fn is_workable(style: Style, stations: [Station]) -> Bool {
  work = stations.flat_map(it => it.operations)
  tailor.sequences(style).all(sequence => work.filter(it => sequence.has(it)) == sequence)
    and stations.all(station => {
      station.operations.size <= 4
        and station.operations.all(it => it.seconds_on(station.machine) is not none)
    })
}

// The stations that a person asks for, by dropping an operation there.
fn asked_for(line: Line, operation: Operation, to: Size, place: Size) -> List<Station> {
  var stations = List<Station>()
  for at, station in line.stations {
    var operations = station.operations.filter(it => it != operation)
    if at == to { operations.insert(place, operation) }
    if not operations.is_empty() {
      stations.push(Station { machine: station.machine, operations })
    }
  }

  stations
}

test "a move is made as asked if a tailor could work it, and otherwise refused" (
  style: Style,
  picks: [u8; 3],
) {
  var line = balance(style, ample_factory(operators: 60))
  for pick in picks {
    work = line.stations.flat_map(it => it.operations)
    operation = work[pick % work.size]
    var last_made = line
    for to, station in line.stations {
      for place in 0..=station.operations.count(it => it != operation) {
        wanted = asked_for(line, operation, to, place)
        made = moved(line, operation, to, place) catch _ {
          expect not is_workable(style, wanted)
          continue
        }

        expect is_workable(style, wanted)
        expect made.stations.map(it => Station { ..it, crew: 1 }) == wanted
        last_made = made
      }
    }

    line = last_made
  }
}
