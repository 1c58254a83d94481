import ./balance { balance }
import ./factory { example_factory }
import ./line { Fault }
import ./pace { line_pace }

// Its stations begin with four to fuse, three to stitch, three more to stitch, and one to press.
fn example_line() -> Line { balance(Style { pockets: :two }, example_factory()) }

test "an operation can move to another station with the same machine" {
  line = moved(example_line(), :hem_pocket, 1, 0)
  expect line.stations[1].operations == [:hem_pocket, :run_collar, :hem_band, :hem_cuffs]
  expect line.stations[2].operations == [:run_cuffs, :hem_pocket_2]
}

test "a move that would break a rule is refused, with that rule" {
  line = example_line()
  expect moved(line, :run_cuffs, 1, 0) fails Fault.too_early(:run_cuffs, :hem_cuffs)
  expect moved(line, :hem_pocket, 3, 0) fails Fault.wrong_machine(:hem_pocket, :iron)
  expect moved(line, :sew_label, 6, 0) fails Fault.bad_station_size
}

test "a station that loses its last operation is closed" {
  line = moved(example_line(), :set_placket, 5, 0)
  expect line.stations.size == 16 and not line.stations.any(it => it.machine == :placket)
}

test "a split needs a machine for the new station" {
  line = split(example_line(), 0)
  expect line.stations[1].operations == [:fuse_placket]
  expect split(line, 0) fails Fault.short_of(_)
}

test "the balancer's own stations get the same pace by hand" (style: Style) {
  line = balance(style, example_factory())
  again = line_pace(arranged(style, line.factory, line.stations))
  expect not again.is_slower_than(line_pace(line)) and not line_pace(line).is_slower_than(again)
}
