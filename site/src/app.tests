import test_tabs { css, open_blank_tab, open_tab, wait }

with test_tabs

test "the sketch's notes follow the choices, and mark those that differ from the quote" {
  tab = open_tab("/")
  expect tab.texts(css(".sketch .new .words")) == ["Two, patch"]
  for choice in ["Camp collar", "Plain front", "French cuffs", "One pocket", "Flap pocket"] {
    tab.click(choice)
  }

  expect tab.texts(css(".sketch .words")) == ["Camp", "Plain", "French", "One, flap", "Flat-felled"]
  expect tab.count(css(".sketch .note.new")) == 4
}

test "the sketch draws the pockets that were chosen, and tints the new one" {
  tab = open_tab("/")
  expect tab.count(css(".sketch .pocket")) == 2
  expect tab.attribute(css(".sketch .changed"), "data-part") == "second_pocket"
  tab.click("Flap pocket")
  expect tab.count(css(".sketch .flap")) == 2
  tab.click("No pockets")
  expect tab.count(css(".sketch .pocket")) == 0 and tab.is_disabled("Flap pocket")
}

test "the sketch draws each collar, front, cuff and seam differently" {
  tab = open_tab("/")
  cases: List<(Text, Text, Int)> = [
    ("Band collar", ".leaf", 0),
    ("Button-down collar", "[data-part=collar] .shirt-button", 3),
    ("Concealed front", "[data-part=front] .shirt-button", 0),
    ("Plain front", "[data-part=front] .shirt-button", 5),
    ("Two-button cuffs", ".cuff .shirt-button", 4),
    ("French cuffs", ".cufflink", 2),
    ("Short sleeves", ".cuff", 0),
    ("Topstitched seams", "[data-part=seams] .stitch", 2),
    ("Flat-felled seams", "[data-part=seams] .stitch", 4),
    ("French seams", "[data-seams=french]", 1),
  ]
  for (choice, selector, count) in cases {
    tab.click(choice)
    expect tab.count(css(".sketch {selector}")) == count
  }
}

test "every screen fits a phone" {
  tab = open_tab("/")
  tab.resize(360, 740)
  for screen in ["Shirt", "Factory", "Order", "Operation times", "Style sheet"] {
    tab.click(screen)
    expect not tab.overflows_horizontally(css("html"))
  }

  expect tab.texts(css(".ticker b")) == ["600", "21", "$1.264"]
}

test "a page that was left open shows just what a fresh one does, with a start date or without" {
  set_time_limit(120s)
  tab = open_blank_tab()
  tab.set_time_zone(each("Asia/Dhaka", "America/Los_Angeles"))
  tab.visit("/")
  tab.click("Order")
  if each(false, true) { tab.type("Sewing starts", "2027-03-02") }
  tab.click("Style sheet")

  wait(each(20h, 100h))
  left_open = tab.screen()
  tab.reload()
  tab.click("Order")
  tab.click("Style sheet")
  expect left_open == tab.screen()
}

test "clicking and typing at random never breaks the page" {
  set_time_limit(5m)
  open_tab("/").run_random_steps(150)
}
