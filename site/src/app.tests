import test_tabs { css, open_tab }

with test_tabs

test "the sketch's notes follow the choices, and mark those that differ from the quote" {
  tab = open_tab("/")
  expect tab.texts(css(".sketch .new .words")) == ["Two, patch"]
  for choice in ["Camp collar", "Plain front", "French cuffs", "One pocket", "Flap pocket"] {
    tab.click(choice)
  }

  expect tab.texts(css(".sketch .words")) == ["Camp", "Plain", "French", "One, flap", "Flat-felled"]
  expect tab.count(css(".sketch .note.new")) == 4
}

test "the sketch draws the pockets that were chosen, and tints the new one" {
  tab = open_tab("/")
  expect tab.count(css(".sketch .pocket")) == 2
  expect tab.attribute(css(".sketch .changed"), "data-part") == "second_pocket"
  tab.click("Flap pocket")
  expect tab.count(css(".sketch .flap")) == 2
  tab.click("No pockets")
  expect tab.count(css(".sketch .pocket")) == 0 and tab.is_disabled("Flap pocket")
}

test "the sketch draws each collar, front, cuff and seam differently" {
  tab = open_tab("/")
  cases: List<(Text, Text, Int)> = [
    ("Band collar", ".leaf", 0),
    ("Button-down collar", "[data-part=collar] .shirt-button", 3),
    ("Concealed front", "[data-part=front] .shirt-button", 0),
    ("Plain front", "[data-part=front] .shirt-button", 5),
    ("Two-button cuffs", ".cuff .shirt-button", 4),
    ("French cuffs", ".cufflink", 2),
    ("Short sleeves", ".cuff", 0),
    ("Topstitched seams", "[data-part=seams] .stitch", 2),
    ("Flat-felled seams", "[data-part=seams] .stitch", 4),
    ("French seams", "[data-seams=french]", 1),
  ]
  for (choice, selector, count) in cases {
    tab.click(choice)
    expect tab.count(css(".sketch {selector}")) == count
  }
}

test "the style is still there after a reload" {
  tab = open_tab("/")
  tab.click("Band collar")
  tab.reload()
  expect tab.is_checked("Band collar") and not tab.is_checked("Classic collar")
}
