// A click that also ends an entry. The step fails if its target moves between press and release.
import test_tabs { BrowserTab, css, open_tab, wait }
import ./steps {
  box_for, enter, enter_holiday, fact, figures, fusing, open_order, saved_text, type_date,
}

with test_tabs

// Asking where something is also moves a test to Chromium, where things can move.
fn widen(tab: BrowserTab, width: Int) {
  tab.resize(width, 900)
  expect tab.bounding_box(css(".app")).width <= F64(width)
}

test "a tick that's clicked just after a time is typed is taken, and so is the time" {
  set_time_limit(120s)
  tab = open_tab("/")
  widen(tab, each(1280, 1366, 1440))
  tab.click("Operation times")
  tab.type("Seconds to fuse cuffs", "40")
  for operation in fusing { tab.click(box_for(operation)) }
  expect fusing.all(it => tab.is_checked(box_for(it)))
  expect figures(tab) == ["21.12", "637", "19", "$1.190"]
  expect tab.value("Seconds to fuse cuffs") == "40"
}

fn open_tight_order(width: Int) -> BrowserTab {
  tab = open_order()
  widen(tab, width)
  enter(tab, "Sewing starts", "2027-03-01")
  enter(tab, "Sewing due", "2027-03-25")
  expect tab.texts(css(".sheet .due b")) == ["The order is on time, with 1 working day to spare."]
  tab
}

test "a click just after a quantity that makes the order late takes it, and presses its button" {
  set_time_limit(120s)
  tab = open_tight_order(each(1366, 1440))
  button = each("Print", "Make this the quote")
  tab.type("Shirts ordered", "20000")
  tab.click(button)
  expect fact(tab, "Order") == "20,000 shirts" and fact(tab, "Working days") == "34"
  expect tab.texts(css(".sheet .due b")) == ["The order is 12 working days late."]
  expect tab.is_visible("As quoted") == (button != "Print")
}

// An entry that isn't ended, on these screens, and the control that's then clicked.
data Haste { screens: List<Text>, field: Text, text: Text, target: Text }

fn haste(screens: List<Text>, field: Str, text: Str, target: Str) -> Haste {
  Haste { screens, field, text, target }
}

// There's an entry of each kind, both taken and refused, and a control of each kind.
const hastes: List<Haste> = [
  haste(["Order", "Style sheet"], "Sewing due", "0310", "Back to the quote"),
  haste(["Order", "Sewing line"], "Sewing starts", "0320", "Split station 13"),
  haste(["Order", "Sewing line"], "Last day of holiday 1", "0320", "Operation times"),
  haste(["Order", "Sewing line"], "Sewing due", "0231", "Clear the due date"),
  haste(["Order", "Sewing line"], "Efficiency (%)", "50", "Factory"),
  haste(["Order", "Sewing line"], "Minutes of break 1", "240", "Remove break 1"),
  haste(["Order", "Start over"], "Shirts ordered", "many", "Undo"),
  haste(["Order", "Sewing line"], "An operator’s day, with overheads (US$)", "9", "Start over"),
  haste(["Factory", "Style sheet"], "Fusing press", "1", "Operations as CSV"),
  haste(["Factory", "Sewing line"], "Operators", "30", "Operators: one more"),
  haste(["Shirt", "Operation times"], "Seconds to fuse collar", "90", "One pocket"),
]

fn begin(it: Haste, browser: Str) -> BrowserTab {
  tab = open_tab("/", browser: browser)
  tab.resize(1366, 900)
  tab.click("Order")
  enter(tab, "Sewing starts", "2027-03-01")
  enter(tab, "Sewing due", "2027-03-25")
  enter_holiday(tab, "Eid", "2027-03-05", "2027-03-05")
  for screen in it.screens { tab.click(screen) }
  if tab.attribute(it.field, "type") == "date" {
    type_date(tab, it.field, it.text)
  } else {
    tab.type(it.field, it.text)
  }

  tab
}

// A button shrinks a little about its middle while it's held down.
fn middles(tab: BrowserTab) -> List<(F64, F64)> {
  boxes = tab.bounding_boxes(css("button, input"))
  boxes.map(box => (box.x + box.width / 2.0, box.y + box.height / 2.0))
}

test "nothing moves during a click that ends an entry, and it does what it would after Enter" {
  set_time_limit(120s)
  it = hastes[each(0..hastes.size)]
  careful = begin(it, "careful")
  careful.press("enter")
  careful.click(it.target)

  hasty = begin(it, "hasty")
  hasty.hover(it.target)
  before = middles(hasty)
  hasty.pointer_down()
  during = middles(hasty)
  expect during.size == before.size
  for at, (x, y) in before {
    expect (during[at].0 - x).abs() + (during[at].1 - y).abs() < 0.5
  }

  hasty.pointer_up()

  expect saved_text(hasty) == saved_text(careful)
  expect hasty.screen() == careful.screen() and hasty.downloads() == careful.downloads()
}

test "an entry is still taken if the press that ends it is never a click" {
  tab = open_order()
  tab.type("Shirts ordered", "20000")
  tab.hover("Print")
  tab.pointer_down()
  wait(4s)
  expect fact(tab, "Order") == "20,000 shirts"
}
