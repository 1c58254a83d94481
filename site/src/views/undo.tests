// Whether Undo and Redo can be seen and pressed. A step fails if something covers its target.
import test_tabs { BoundingBox, BrowserTab, css, open_tab, wait }
import ./steps { enter, type_date }

with test_tabs

const unsaved = "Your changes couldn't be saved on this device"
const offer_button = "button:not(.toast-dismiss)"

fn is_inside(box: BoundingBox, width: Int, height: Int) -> Bool {
  box.x >= 0.0
    and box.y >= 0.0
    and box.x + box.width <= F64(width)
    and box.y + box.height <= F64(height)
}

// Each toast and each of Stet's own notices is in the window, and none is over another.
fn expect_all_in_sight(tab: BrowserTab, width: Int, height: Int) {
  boxes = tab.bounding_boxes(css(".toast, #notices p"))
  expect boxes.all(box => boxes.count(other => other.overlaps(box)) == 1)
  expect boxes.all(box => is_inside(box, width, height))
}

test "a notice that's left showing doesn't cover Undo, and stays in sight" {
  set_time_limit(120s)
  (width, is_full) = (each(390, 320, 600, 800), each(true, false))
  tab = open_tab("/")
  tab.resize(width, 740)
  tab.set_storage_full(is_full)
  tab.click("Order")
  enter(tab, "Shirts ordered", "5000")
  if not is_full {
    type_date(tab, "Sewing due", "02292027")
    tab.click("Style name")
  }

  tab.click("Start over")
  expect tab.has_text(css("body"), if is_full { unsaved } else { "Sewing due: " })
  expect_all_in_sight(tab, width, 740)
  expect tab.value("Shirts ordered") == "12000"
  tab.tap("Undo")
  expect tab.value("Shirts ordered") == "5000"
}

fn refuse_entries(tab: BrowserTab, count: Int) {
  for entry in 0..count {
    for key in ["x", "enter"] { tab.press_in("Shirts ordered", key) }
  }
}

// Each offer is in sight without scrolling, and so are Stet's own notices, clear of all the toasts.
fn expect_offers_in_sight(tab: BrowserTab, width: Int, height: Int) {
  list = tab.bounding_box(css(".toasts"))
  for offer in tab.bounding_boxes(css(".toast:has({offer_button})")) {
    expect is_inside(offer, width, height)
    expect list.y <= offer.y and offer.y + offer.height <= list.y + list.height
  }

  if not tab.is_visible(css("#notices p")) { return }
  for notice in tab.bounding_boxes(css("#notices p")) {
    expect is_inside(notice, width, height) and not notice.overlaps(list)
  }
}

test "whatever else is showing, in any window, each Undo and Redo can be seen and pressed" {
  set_time_limit(120s)
  (width, height) = each((320, 568), (683, 320), (1366, 768))
  (is_full, refusals_first) = each((true, 0), (true, 12), (false, 6))
  tab = open_tab("/")
  tab.resize(width, height)
  tab.set_storage_full(is_full)
  for button in ["Split station 13", "Balance automatically", "Order"] { tab.click(button) }
  enter(tab, "Shirts ordered", "5000")
  refuse_entries(tab, refusals_first)
  tab.press_in("Start over", "enter")
  refuse_entries(tab, 12 - refusals_first)
  enter(tab, "Shirts ordered", "7000")
  expect tab.count(css(".toast")) == 14 and tab.is_visible(css("#notices p")) == is_full

  // The newest offer is Undo, then Redo and then Undo again, and the older one is there throughout.
  for quantity in ["5000", "7000", "5000"] {
    expect tab.count(css(".toast {offer_button}")) >= 2
    expect_offers_in_sight(tab, width, height)
    tab.click(css(".toast [aria-keyshortcuts]"))
    expect tab.value("Shirts ordered") == quantity
    wait(600ms)
  }
}
