import ../estimate { Order }
import ../samples { estimate_in }
import ../style { Style }

// The last number in this text that's followed by this word.
fn figure_before(word: Str, text: Str) -> F64 {
  words = text.words().list()
  var found: F64? = none
  for at in 1..words.size {
    if words[at] == word
        and words[at - 1].replace(",", "").replace("$", "").to_float() is some(figure) {
      found = figure
    }
  }

  found else panic("the working gives that figure")
}

test "a buyer who follows the working comes to the order's cost" (
  style: Style,
  shift: Shift,
  order: Order,
) {
  estimate = estimate_in(shift, order, style, operators: 70) else return
  steps = steps_to_cost(estimate, day => "{day}")
  time_and_cost = steps[2..].join(" ")
  day_cost = figure_before("operators", time_and_cost) * figure_before("a", time_and_cost)
  checked = figure_before("working", time_and_cost) * day_cost

  // The time may be rounded by a thousandth of a day, and the cost by a cent.
  expect (checked - F64(estimate.order_cents) / 100.0).abs() <= day_cost / 1000.0 + 0.01
}
