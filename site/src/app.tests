import test_tabs { css, open_blank_tab, open_tab, wait }
import ./views/steps { saved_text, shirts_a_day, store_text }

with test_tabs

test "the sketch's notes follow the choices, and mark those that differ from the quote" {
  tab = open_tab("/")
  expect tab.texts(css(".sketch .new .words")) == ["Two, patch"]
  for choice in ["Camp collar", "Plain front", "French cuffs", "One pocket", "Flap pocket"] {
    tab.click(choice)
  }

  expect tab.texts(css(".sketch .words")) == ["Camp", "Plain", "French", "One, flap", "Flat-felled"]
  expect tab.count(css(".sketch .note.new")) == 4
}

test "the sketch draws the pockets that were chosen, and tints the new one" {
  tab = open_tab("/")
  expect tab.count(css(".sketch .pocket")) == 2
  expect tab.attribute(css(".sketch .changed"), "data-part") == "second_pocket"
  tab.click("Flap pocket")
  expect tab.count(css(".sketch .flap")) == 2
  tab.click("No pockets")
  expect tab.count(css(".sketch .pocket")) == 0 and tab.is_disabled("Flap pocket")
}

test "the sketch draws each collar, front, cuff and seam differently" {
  tab = open_tab("/")
  cases: List<(Text, Text, Int)> = [
    ("Band collar", ".leaf", 0),
    ("Button-down collar", "[data-part=collar] .shirt-button", 3),
    ("Concealed front", "[data-part=front] .shirt-button", 0),
    ("Plain front", "[data-part=front] .shirt-button", 5),
    ("Two-button cuffs", ".cuff .shirt-button", 4),
    ("French cuffs", ".cufflink", 2),
    ("Short sleeves", ".cuff", 0),
    ("Topstitched seams", "[data-part=seams] .stitch", 2),
    ("Flat-felled seams", "[data-part=seams] .stitch", 4),
    ("French seams", "[data-seams=french]", 1),
  ]
  for (choice, selector, count) in cases {
    tab.click(choice)
    expect tab.count(css(".sketch {selector}")) == count
  }
}

test "the style is still there after a reload" {
  tab = open_tab("/")
  tab.click("Band collar")
  tab.reload()
  expect tab.is_checked("Band collar") and not tab.is_checked("Classic collar")
}

test "every screen fits a phone" {
  tab = open_tab("/")
  tab.resize(360, 740)
  for screen in ["Shirt", "Factory", "Order", "Operation times", "Style sheet"] {
    tab.click(screen)
    expect not tab.overflows_horizontally(css("html"))
  }

  expect tab.texts(css(".ticker b")) == ["600", "21", "$1.264"]
}

test "starting over clears everything, and can be undone" {
  tab = open_tab("/")
  tab.click("Band collar")
  tab.click("Order")
  today = tab.value("Sewing starts")
  tab.type("Sewing starts", "2030-05-05")
  tab.click("Start over")
  expect shirts_a_day(tab) == "600" and tab.value("Sewing starts") == today

  // A second press has nothing to clear, and so mustn't take the place of the first one's Undo.
  tab.click("Start over")
  tab.click("Undo")
  expect shirts_a_day(tab) == "646" and tab.value("Sewing starts") == "2030-05-05"
}

test "two tabs keep each other's changes" {
  (first, second) = (open_tab("/"), open_tab("/"))
  first.click("Band collar")
  second.click("Plain front")
  first.click("French cuffs")
  for tab in [first, second] {
    expect tab.texts(css(".sketch .words"))[..3] == ["Band", "Plain", "French"]
  }
}

test "a page that was left open shows just what a fresh one does, with a start date or without" {
  set_time_limit(120s)
  tab = open_blank_tab()
  tab.set_time_zone(each("Asia/Dhaka", "America/Los_Angeles"))
  tab.visit("/")
  tab.click("Order")
  if each(false, true) { tab.type("Sewing starts", "2027-03-02") }
  tab.click("Style sheet")

  wait(each(20h, 100h))
  left_open = tab.screen()
  tab.reload()
  tab.click("Order")
  tab.click("Style sheet")
  expect left_open == tab.screen()
}

test "a saved arrangement that has been tampered with is never used" {
  tab = open_tab("/")
  tab.click("Split station 13")
  saved = saved_text(tab) else panic("the split was saved")
  store_text(tab, saved.replace(`"trim","inspect"`, `"inspect","trim"`))
  tab.reload()
  expect shirts_a_day(tab) == "600" and not tab.is_visible("Line arranged by hand")

  store_text(tab, "nonsense")
  tab.reload()
  expect tab.is_visible("A second pocket adds 9.0¢ a shirt.")
}

test "clicking and typing at random never breaks the page" {
  set_time_limit(5m)
  open_tab("/").run_random_steps(150)
}
