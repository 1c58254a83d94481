// A click that also ends an entry. The step fails if its target moves between press and release.
import test_tabs { BrowserTab, css, open_tab }
import ./steps { box_for, days_and_cost, enter, open_order, the_four }

with test_tabs

// Asking where something is also moves a test to Chromium, where things can move.
fn widen(tab: BrowserTab, width: Int) {
  tab.resize(width, 900)
  expect tab.bounding_box(css(".app")).width <= F64(width)
}

test "a tick that's clicked just after a time is typed is taken, and so is the time" {
  set_time_limit(120s)
  tab = open_tab("/")
  widen(tab, each(1280, 1366, 1440))
  tab.click("Operation times")
  tab.type("Seconds to fuse cuffs", "40")
  for operation in the_four { tab.click(box_for(operation)) }
  expect the_four.all(it => tab.is_checked(box_for(it)))
  expect tab.texts(css(".amount")) == ["21.12", "637", "19", "$1.190"]
  expect tab.value("Seconds to fuse cuffs") == "40"
}

fn open_tight_order(width: Int) -> BrowserTab {
  tab = open_order()
  widen(tab, width)
  enter(tab, "Sewing starts", "2027-03-01")
  enter(tab, "Sewing due", "2027-03-25")
  expect tab.texts(css(".sheet .due b")) == ["The order is on time, with 1 working day to spare."]
  tab
}

test "a click just after a quantity that makes the order late takes it, and presses its button" {
  set_time_limit(120s)
  tab = open_tight_order(each(1366, 1440))
  button = each("Print", "Make this the quote")
  tab.type("Shirts ordered", "20000")
  tab.click(button)
  expect tab.texts(css(".facts dd"))[0] == "20,000 shirts" and days_and_cost(tab)[0] == "34"
  expect tab.texts(css(".sheet .due b")) == ["The order is 12 working days late."]
  expect tab.is_visible("As quoted") == (button != "Print")
}
