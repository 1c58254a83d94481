import ./estimate { Order }
import ./line { Line }
import ./samples { ample_factory, estimate_for, estimate_in, one_each, plain_order }

fn headline_for(quoted: Style, style: Style, order: Order = plain_order) -> Text {
  headline(estimate_for(order, quoted, operators: 60), estimate_for(order, style, operators: 60))
}

test "a cost is put down to the second pocket only if that's the one change" {
  expect headline_for(Style {}, Style { pockets: :two }).starts_with("A second pocket ")
  expect headline_for(Style {}, Style { pockets: :two, seams: :french })
    .starts_with("This version adds ")
  expect headline_for(Style { pockets: :zero }, Style { pockets: :two })
    .starts_with("This version ")
}

test "even a tenth of a cent is reported" {
  // The pocket takes the line's filling from 25 minutes to 27. At $1,080 a day, that's $4.65.
  (one, two) = (Style {}, Style { pockets: :two })
  expect headline_for(one, two, Order { ..plain_order, quantity: 4650 })
    == "A second pocket adds 0.1¢ a shirt."
  expect headline_for(one, two, Order { ..plain_order, day_rate: 0 })
    == "A second pocket leaves the cost of a shirt as it was."
}

test "a change that costs nothing says so" {
  expect explanation(estimate_for(plain_order), estimate_for(plain_order))
    == "It takes as much work as before, and the line makes just as many shirts a day. "
      + "The order ends on the same day and costs the same."
}

test "a pocket's shape isn't said to have changed from a pocket that wasn't there" {
  expect change_list(Style { pockets: :zero }, Style { pocket_shape: :flap })
    == ["No pockets → One pocket", "Flap pocket"]
}

test "a refusal says what's lacking, and how much of it to add" {
  lacking: List<Shortage> = [
    Shortage { resource: :operators, needed: 17, available: 12 },
    Shortage { resource: :machines(:iron), needed: 2, available: 1 },
  ]
  expect additions(lacking) == "5 operators and 1 iron"
  expect fault_sentence(:short_of(lacking))
    == "It needs 17 operators, and the factory has 12. It needs 2 irons, and the factory has 1."
}

test fault_sentence {
  :bad_station_size  => "A station takes from 1 to 4 operations."
  :miscounted(:trim) => "“Trim threads” has to be done exactly once."
}

// The last number in this text that's followed by this word.
fn figure_before(word: Str, text: Str) -> F64 {
  words = text.words().list()
  var found: F64? = none
  for at in 1..words.size {
    if words[at] == word
        and words[at - 1].replace(",", "").replace("$", "").to_float() is some(figure) {
      found = figure
    }
  }

  found else panic("the working gives that figure")
}

test "a buyer who follows the working comes to the order's cost" (
  style: Style,
  shift: Shift,
  order: Order,
) {
  estimate = estimate_in(shift, order, style, operators: 70) else return
  steps = working(estimate, day => "{day}")
  time_and_cost = steps[2..].join(" ")
  day_cost = figure_before("operators", time_and_cost) * figure_before("a", time_and_cost)
  checked = figure_before("working", time_and_cost) * day_cost

  // The time may be rounded by a thousandth of a day, and the cost by a cent.
  expect (checked - F64(estimate.order_cents) / 100.0).abs() <= day_cost / 1000.0 + 0.01
}

test "a line with the factory's own times has no sentence on examples, but its quote may" {
  var factory = ample_factory()
  for station in one_each(Style {}) {
    factory.set_seconds(station.operations[0], station.machine, 99)
  }

  (measured, quoted) = (Style {}, Style { pockets: :two })
  line = Line(measured, factory, one_each(measured))
  expect examples_sentence(line) is none
  expect quoted_examples_sentence(Line(quoted, factory, one_each(quoted)), line)
    == "That comparison rests on 4 example times that only the quote’s line uses."

  factory.set_seconds(:inspect, :hand, 45)
  expect examples_sentence(Line(measured, factory, one_each(measured)))
    == "For this line’s operations, 1 of 41 times is an example, and not the factory’s own."
}
