import ../samples { ample_factory, one_each }
import ../style { Style }

test "a line with the factory's own times has no sentence on examples, but its quote may" {
  var factory = ample_factory()
  for station in one_each(Style {}) {
    factory.set_seconds(station.operations[0], station.machine, 99)
  }

  (measured, quoted) = (Style {}, Style { pockets: :two })
  line = Line(measured, factory, one_each(measured))
  expect examples_sentence(line) is none
  expect quoted_examples_sentence(Line(quoted, factory, one_each(quoted)), line)
    == "That comparison rests on 4 example times that only the quote’s line uses."

  factory.set_seconds(:inspect, :hand, 45)
  expect examples_sentence(Line(measured, factory, one_each(measured)))
    == "For this line’s operations, 1 of 41 times is an example, and not the factory’s own."
}
