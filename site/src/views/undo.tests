// Whether Undo and Redo can be seen and pressed. A step fails if something covers its target.
import test_tabs { BoundingBox, BrowserTab, css, open_tab, wait }
import ./steps { enter, type_date }

with test_tabs

const unsaved = "Your changes couldn't be saved on this device"

fn is_inside(box: BoundingBox, width: Int, height: Int) -> Bool {
  box.x >= 0.0
    and box.y >= 0.0
    and box.x + box.width <= F64(width)
    and box.y + box.height <= F64(height)
}

// Each toast and each of Stet's own notices is in the window, and none is over another.
fn expect_all_in_sight(tab: BrowserTab, width: Int, height: Int) {
  boxes = tab.bounding_boxes(css(".toast, #notices p"))
  expect boxes.all(box => boxes.count(other => other.overlaps(box)) == 1)
  expect boxes.all(box => is_inside(box, width, height))
}

test "a notice that's left showing doesn't cover Undo, and stays in sight" {
  set_time_limit(120s)
  (width, is_full) = (each(390, 320, 600, 800), each(true, false))
  tab = open_tab("/")
  tab.resize(width, 740)
  tab.set_storage_full(is_full)
  tab.click("Order")
  enter(tab, "Shirts ordered", "5000")
  if not is_full {
    type_date(tab, "Sewing due", "02292027")
    tab.click("Style name")
  }

  tab.click("Start over")
  expect tab.has_text(css("body"), if is_full { unsaved } else { "Sewing due: " })
  expect_all_in_sight(tab, width, 740)
  expect tab.value("Shirts ordered") == "12000"
  tab.tap("Undo")
  expect tab.value("Shirts ordered") == "5000"
}
