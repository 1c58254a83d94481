// Steps for the page tests, and ways to read the page back.
// A test's clock starts on Monday, March 1, 2027.
import json
import test_tabs { BrowserTab, css, open_tab, wait }
import ../rules/inquiry { Job }

// This is spelled out again here, since a page that changed it would lose every saved job.
const storage_key = "shirt-line"

// Returns none until something has been changed.
pub fn saved_text(tab: BrowserTab) -> Text? { tab.stored(:local, storage_key) }

pub fn saved_job(tab: BrowserTab) -> Job {
  json.decode<Job>(saved_text(tab) else panic("the job was saved"))
}

// The page hears of these as it would of another tab's change.
pub fn store_text(tab: BrowserTab, text: Str) { tab.store(:local, storage_key, text) }

pub fn store_job(tab: BrowserTab, job: Job) { store_text(tab, json.encode(job)) }

pub fn open_job(job: Job) -> BrowserTab {
  tab = open_tab("/")
  store_job(tab, job)
  tab
}

pub fn open_on(screen: Str) -> BrowserTab {
  tab = open_tab("/")
  tab.click(screen)
  tab
}

// The Order tab and the sheet are side by side.
pub fn open_order() -> BrowserTab {
  tab = open_on("Order")
  tab.click("Style sheet")
  tab
}

pub fn enter(tab: BrowserTab, field: Str, text: Str) {
  tab.type(field, text)
  tab.press("enter")
}

// The ways in which a person ends what they're typing in a field.
pub type Ending = enter | tab | click

pub fn end_entry(tab: BrowserTab, ending: Ending, clicked: Text = css("h1")) {
  if ending == :click { tab.click(clicked) } else { tab.press(ending.name) }
}

// Leaves Operation times open.
pub fn enter_time(tab: BrowserTab, work: Str, seconds: Str) {
  tab.click("Operation times")
  enter(tab, "Seconds to {work}", seconds)
}

// Clicks a date's month, and presses a key for each digit. "<" is Backspace, ">" is the right arrow
// and "^" is the up arrow.
pub fn type_date(tab: BrowserTab, field: Str, keys: Str) {
  tab.point_at(field, 18.0, 16.0)
  tab.pointer_down()
  tab.pointer_up()
  for key in keys.chars {
    tab.press(match key {
      '<' => "backspace"
      '>' => "right"
      '^' => "up"
      else => "{key}"
    })
  }
}

// Opens the field's calendar, presses these arrow keys in it, and picks the day that they reach.
pub fn pick(tab: BrowserTab, field: Str, arrows: [Str] = []) {
  tab.press_in(field, "space")
  wait(1s)
  for key in arrows { tab.press(key) }
  tab.press("enter")
  wait(1s)
}

pub fn enter_holiday(tab: BrowserTab, name: Str, first: Str, last: Str) {
  tab.type("New holiday", name)
  tab.type("First day", first)
  tab.type("Last day", last)
  tab.click("Add the holiday")
}

pub fn enter_learning(tab: BrowserTab, shares: [Str]) {
  for at, share in shares {
    tab.click("Add a learning day")
    enter(tab, "Learning day {at + 1} (%)", share)
  }
}

// All of the example's work on the fusing press.
pub const fusing: List<Text> = [
  "Fuse collar", "Fuse collar band", "Fuse cuffs", "Fuse front placket",
]

pub fn box_for(operation: Str) -> Text { "Done before the line: {operation}" }

// Ticks or unticks each of these, and leaves Operation times open.
pub fn toggle(tab: BrowserTab, operations: [Text]) {
  tab.click("Operation times")
  for operation in operations { tab.click(box_for(operation)) }
}

// Each of these is something that a person can make, and that one press can discard.
pub type Made = time | arrangement | name

pub fn make_more(tab: BrowserTab, made: Made) {
  match made {
    :time => enter_time(tab, "trim threads", "33")
    :arrangement => {
      tab.click("Sewing line")
      tab.click("Split station 2")
    }
    :name => {
      tab.click("Order")
      tab.type("Style name", "Safari")
    }
  }
}

// The main answer's four figures, in the order of the functions below. A style with no estimate has
// none.
pub fn figures(tab: BrowserTab) -> List<Text> { tab.texts(css(".amount")) }

pub fn minutes_per_shirt(tab: BrowserTab) -> Text { figures(tab)[0] }

pub fn shirts_a_day(tab: BrowserTab) -> Text { figures(tab)[1] }

pub fn working_days(tab: BrowserTab) -> Text { figures(tab)[2] }

pub fn sewing_cost(tab: BrowserTab) -> Text { figures(tab)[3] }

// What a tile says that pressing it would do to the day's output.
pub fn effect_of(tab: BrowserTab, tile: Str) -> Text {
  [effect] = tab.texts(css(".tile:has([aria-label='{tile}']) .effect"))
    else panic("just one tile has that name")
  effect
}

// The figure that the sheet has under this label.
pub fn fact(tab: BrowserTab, label: Str) -> Text {
  at = tab.texts(css(".facts dt")).find(label) else panic("the sheet has that label")
  tab.texts(css(".facts dd"))[at]
}

pub fn sewing_dates(tab: BrowserTab) -> Text { fact(tab, "Sewing dates") }

// The sheet's working days, sewing dates, cost a shirt and cost of the order.
pub fn days_and_cost(tab: BrowserTab) -> List<Text> { tab.texts(css(".facts dd"))[4..] }

pub fn says_late_or_on_time(tab: BrowserTab) -> Bool {
  screen = tab.screen().lower_ascii().replace("later", "")
  screen.contains("late") or screen.contains(" on time")
}

pub fn tick_count(tab: BrowserTab) -> Int { tab.count(css(".tick input:checked")) }
