import test_tabs { css }
import ./steps { enter, figures, open_on, shirts_a_day }

with test_tabs

test "a long shift promises no more than eight hours' work" {
  tab = open_on("Order")
  tab.type("Shift, with breaks", "11 h")
  expect shirts_a_day(tab) == "619"
  expect tab.texts(css(".day p")) == [
    "That’s 8 h of sewing and 1 h 15 min of breaks. The other 1 h 45 min would be overtime, which isn’t counted.",
  ]
}

test "a shift that's all breaks promises nothing" {
  tab = open_on("Order")
  tab.type("Shift, with breaks", "4 h")
  enter(tab, "Minutes of break 1", "240")
  expect tab.is_visible("The shift has no time for a shirt.") and figures(tab) == []
  tab.click("Remove break 1")
  expect shirts_a_day(tab) == "290"
}
