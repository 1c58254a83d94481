// Undo and Redo: what they bring back, and that they can always be seen and pressed.
import test_tabs { BoundingBox, BrowserTab, css, open_tab, wait }
import ../rules/inquiry { Job }
import ./steps { Made, enter, enter_time, make_more, saved_job, shirts_a_day, type_date }

with test_tabs

test "starting over clears everything, and can be undone" {
  tab = open_tab("/")
  tab.click("Band collar")
  tab.click("Order")
  tab.type("Sewing starts", "2030-05-05")
  tab.click("Start over")
  expect shirts_a_day(tab) == "600" and tab.value("Sewing starts") == ""

  // A second press has nothing to clear, and so mustn't take the place of the first one's Undo.
  tab.click("Start over")
  tab.click("Undo")
  expect shirts_a_day(tab) == "646" and tab.value("Sewing starts") == "2030-05-05"
}

test "undoing a fresh start doesn't erase for good what another tab has entered since" {
  (first, second) = (open_tab("/"), open_tab("/"))
  first.click("Band collar")
  first.click("Start over")
  second.click("Order")
  second.type("Style name", "Safari")

  first.click("Undo")
  expect first.is_checked("Band collar")
  expect first.is_visible("Undo also took back your later changes.")
  first.click("Redo")
  expect second.value("Style name") == "Safari" and first.is_checked("Classic collar")
  expect first.is_visible("Your later changes are back.")
}

test "Undo gives an arrangement back to its own style, whichever is chosen by then" {
  tab = open_tab("/")
  for button in ["Split station 13", "Balance automatically", "One pocket", "Undo", "Two pockets"] {
    tab.click(button)
  }

  expect shirts_a_day(tab) == "525"
}

fn are_same(made: Made, one: Job, other: Job) -> Bool {
  match made {
    :time => one.factory.own_times == other.factory.own_times
    :arrangement => one.arrangements == other.arrangements
    :name => one.order.name == other.order.name
  }
}

fn discard_all(tab: BrowserTab, made: Made) {
  buttons: List<Text> = match made {
    :time => ["Operation times", "Reset 1 time of your own"]
    :arrangement => ["Sewing line", "Balance automatically"]
    :name => ["Start over"]
  }

  for button in buttons { tab.click(button) }
}

test "Undo brings work back, and whatever was made since is kept or can be had again" {
  set_time_limit(120s)
  (discarded, made_since) = (each(Made.all), each(Made.all))
  tab = open_tab("/")
  other = if each(false, true) { open_tab("/") } else { tab }
  tab.click("Split station 13")
  enter_time(tab, "inspect", "44")
  earlier = saved_job(tab)
  discard_all(tab, discarded)
  make_more(other, made_since)
  later = saved_job(tab)

  tab.click("Undo")
  undone = saved_job(tab)
  expect are_same(discarded, undone, earlier)
  expect tab.is_visible("Redo") == not are_same(made_since, undone, later)
  if not tab.is_visible("Redo") { return }

  tab.click("Redo")
  expect saved_job(tab) == later
  tab.click("Undo")
  expect saved_job(tab) == undone
}

type Step = split | drag | fewer_presses | more_presses | one_pocket | two_pockets

fn take_step(tab: BrowserTab, step: Step) {
  match step {
    :split => tab.click(css(".workstation:last-child header button"))
    :drag => {
      tab.focus("Move Fuse collar")
      for key in ["space", "down", "space"] { tab.press(key) }
    }
    :fewer_presses | :more_presses => {
      tab.click("Factory")
      enter(tab, "Fusing press", if step == :more_presses { "2" } else { "1" })
    }
    :one_pocket | :two_pockets => {
      tab.click("Shirt")
      tab.click(if step == :one_pocket { "One pocket" } else { "Two pockets" })
    }
  }
}

test "an arrangement that isn't on the board is never lost without an Undo" {
  set_time_limit(120s)
  steps = [
    each(Step.fewer_presses, Step.more_presses),
    each(Step.one_pocket, Step.two_pockets),
    each(Step.split, Step.drag),
  ]
  tab = open_tab("/")
  tab.click("Split station 1")
  for step in steps {
    before = saved_job(tab)
    shown = if tab.is_visible("Line arranged by hand") { some(before.style) } else { none }
    take_step(tab, step)
    if tab.is_visible("Undo") { tab.click("Undo") }
    for owner, stations in before.arrangements {
      expect owner == shown or saved_job(tab).arrangements.get(owner) == stations
    }
  }
}

const unsaved = "Your changes couldn't be saved on this device"
const offer_button = "button:not(.toast-dismiss)"

fn is_inside(box: BoundingBox, width: Int, height: Int) -> Bool {
  box.x >= 0.0
    and box.y >= 0.0
    and box.x + box.width <= F64(width)
    and box.y + box.height <= F64(height)
}

// Each toast and each of Stet's own notices is in the window, and none is over another.
fn expect_all_in_sight(tab: BrowserTab, width: Int, height: Int) {
  boxes = tab.bounding_boxes(css(".toast, #notices p"))
  expect boxes.all(box => boxes.count(other => other.overlaps(box)) == 1)
  expect boxes.all(box => is_inside(box, width, height))
}

// A step fails if something covers its target.
test "a notice that's left showing doesn't cover Undo, and stays in sight" {
  set_time_limit(120s)
  (width, is_full) = (each(390, 320, 600, 800), each(true, false))
  tab = open_tab("/")
  tab.resize(width, 740)
  tab.set_storage_full(is_full)
  tab.click("Order")
  enter(tab, "Shirts ordered", "5000")
  if not is_full {
    type_date(tab, "Sewing due", "02292027")
    tab.click("Style name")
  }

  tab.click("Start over")
  expect tab.has_text(css("body"), if is_full { unsaved } else { "Sewing due: " })
  expect_all_in_sight(tab, width, 740)
  expect tab.value("Shirts ordered") == "12000"
  tab.tap("Undo")
  expect tab.value("Shirts ordered") == "5000"
}

fn refuse_entries(tab: BrowserTab, count: Int) {
  for entry in 0..count {
    for key in ["x", "enter"] { tab.press_in("Shirts ordered", key) }
  }
}

// Each offer is in sight without scrolling, and so are Stet's own notices, clear of all the toasts.
fn expect_offers_in_sight(tab: BrowserTab, width: Int, height: Int) {
  list = tab.bounding_box(css(".toasts"))
  for offer in tab.bounding_boxes(css(".toast:has({offer_button})")) {
    expect is_inside(offer, width, height)
    expect list.y <= offer.y and offer.y + offer.height <= list.y + list.height
  }

  if not tab.is_visible(css("#notices p")) { return }
  for notice in tab.bounding_boxes(css("#notices p")) {
    expect is_inside(notice, width, height) and not notice.overlaps(list)
  }
}

test "whatever else is showing, in any window, each Undo and Redo can be seen and pressed" {
  set_time_limit(120s)
  (width, height) = each((320, 568), (683, 320), (1366, 768))
  (is_full, refusals_first) = each((true, 0), (true, 12), (false, 6))
  tab = open_tab("/")
  tab.resize(width, height)
  tab.set_storage_full(is_full)
  for button in ["Split station 13", "Balance automatically", "Order"] { tab.click(button) }
  enter(tab, "Shirts ordered", "5000")
  refuse_entries(tab, refusals_first)
  tab.press_in("Start over", "enter")
  refuse_entries(tab, 12 - refusals_first)
  enter(tab, "Shirts ordered", "7000")
  expect tab.count(css(".toast")) == 14 and tab.is_visible(css("#notices p")) == is_full

  // The newest offer is Undo, then Redo and then Undo again, and the older one is there throughout.
  for quantity in ["5000", "7000", "5000"] {
    expect tab.count(css(".toast {offer_button}")) >= 2
    expect_offers_in_sight(tab, width, height)
    tab.click(css(".toast [aria-keyshortcuts]"))
    expect tab.value("Shirts ordered") == quantity
    wait(600ms)
  }
}
