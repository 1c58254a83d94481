import ../estimate { Order }
import ../samples { estimate_for, plain_order }

fn headline_for(quoted: Style, style: Style, order: Order = plain_order) -> Text {
  headline(estimate_for(order, quoted, operators: 60), estimate_for(order, style, operators: 60))
}

test "a cost is put down to the second pocket only if that's the one change" {
  expect headline_for(Style {}, Style { pockets: :two }).starts_with("A second pocket ")
  expect headline_for(Style {}, Style { pockets: :two, seams: :french })
    .starts_with("This version adds ")
  expect headline_for(Style { pockets: :zero }, Style { pockets: :two })
    .starts_with("This version ")
}

test "even a tenth of a cent is reported" {
  // The pocket takes the line's filling from 25 minutes to 27. At $1,080 a day, that's $4.65.
  (one, two) = (Style {}, Style { pockets: :two })
  expect headline_for(one, two, Order { ..plain_order, quantity: 4650 })
    == "A second pocket adds 0.1¢ a shirt."
  expect headline_for(one, two, Order { ..plain_order, day_rate: 0 })
    == "A second pocket leaves the cost of a shirt as it was."
}

test "a change that costs nothing says so" {
  expect explanation(estimate_for(plain_order), estimate_for(plain_order))
    == "It takes as much work as before, and the line makes just as many shirts a day. "
      + "The order ends on the same day and costs the same."
}

test "a pocket's shape isn't said to have changed from a pocket that wasn't there" {
  expect change_list(Style { pockets: :zero }, Style { pocket_shape: :flap })
    == ["No pockets → One pocket", "Flap pocket"]
}
