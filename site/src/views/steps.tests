// Steps for the page tests. A test's clock starts on Monday, March 1, 2027.
import test_tabs { BrowserTab, css, open_tab, wait }

// The Order tab and the sheet are side by side.
pub fn open_order() -> BrowserTab {
  tab = open_tab("/")
  for screen in ["Order", "Style sheet"] { tab.click(screen) }
  tab
}

pub fn enter(tab: BrowserTab, field: Str, text: Str) {
  tab.type(field, text)
  tab.press("enter")
}

// Clicks a date's month, and presses a key for each digit. "<" is Backspace, ">" is the right arrow
// and "^" is the up arrow.
pub fn type_date(tab: BrowserTab, field: Str, keys: Str) {
  tab.point_at(field, 18.0, 16.0)
  tab.pointer_down()
  tab.pointer_up()
  for key in keys.chars {
    tab.press(match key {
      '<' => "backspace"
      '>' => "right"
      '^' => "up"
      else => "{key}"
    })
  }
}

// Opens the field's calendar, presses these arrow keys in it, and picks the day that they reach.
pub fn pick(tab: BrowserTab, field: Str, arrows: [Str] = []) {
  tab.press_in(field, "space")
  wait(1s)
  for key in arrows { tab.press(key) }
  tab.press("enter")
  wait(1s)
}

pub fn enter_holiday(tab: BrowserTab, name: Str, first: Str, last: Str) {
  tab.type("New holiday", name)
  tab.type("First day", first)
  tab.type("Last day", last)
  tab.click("Add the holiday")
}

// The sheet's working days, sewing dates, cost a shirt and cost of the order.
pub fn days_and_cost(tab: BrowserTab) -> List<Text> { tab.texts(css(".facts dd"))[4..] }

pub fn enter_learning(tab: BrowserTab, shares: [Str]) {
  for at, share in shares {
    tab.click("Add a learning day")
    enter(tab, "Learning day {at + 1} (%)", share)
  }
}

pub const the_four: List<Text> = [
  "Fuse collar", "Fuse collar band", "Fuse cuffs", "Fuse front placket",
]

pub fn box_for(operation: Str) -> Text { "Done before the line: {operation}" }

// Ticks or unticks each of these, and leaves Operation times open.
pub fn toggle(tab: BrowserTab, operations: [Text]) {
  tab.click("Operation times")
  for operation in operations { tab.click(box_for(operation)) }
}
