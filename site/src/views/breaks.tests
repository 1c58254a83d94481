import test_tabs { css }
import ./steps { enter, open_on, shirts_a_day }

with test_tabs

// The slowest station takes 37.2 seconds throughout.
test "each break comes out of the promised output" {
  tab = open_on("Order")
  tab.click("Add a break")
  expect shirts_a_day(tab) == "580"  // 450 minutes at 80%
  enter(tab, "Minutes of break 3", "45")
  expect shirts_a_day(tab) == "541"  // 420 minutes
  expect tab.texts(css(".day p")) == ["That’s 7 h of sewing and 2 h of breaks."]

  tab.click("Remove break 2")
  expect tab.value("Minutes of break 2") == "45" and shirts_a_day(tab) == "561"
}

test "removing a break leaves the others, even one that's just like it" {
  tab = open_on("Order")
  for button in ["Remove break 1", "Remove break 1", "Add a break", "Add a break", "Add a break"] {
    tab.click(button)
  }

  tab.click("Remove break 1")
  tab.click("Add a break")
  enter(tab, "Minutes of break 2", "60")
  tab.click("Remove break 3")
  expect tab.count(css(".break")) == 2 and shirts_a_day(tab) == "600"  // 15 + 60 minutes
}

test "there's room for six breaks, and each keeps its name" {
  tab = open_on("Order")
  for press in 0..4 { tab.click("Add a break") }
  expect tab.texts(css(".day p")) == ["That’s 6 h 45 min of sewing and 2 h 15 min of breaks."]
  expect shirts_a_day(tab) == "522" and tab.is_disabled("Add a break")

  tab.type("Name of break 3", "Prayer")
  tab.reload()
  tab.click("Order")
  expect tab.value("Name of break 3") == "Prayer"

  tab.click("Remove break 6")
  expect shirts_a_day(tab) == "541" and tab.is_enabled("Add a break")
}

test "a station's output and the advice allow for the entered breaks too" {
  tab = open_on("Order")
  enter(tab, "Minutes of break 1", "120")

  // 405 minutes at 80% is 19,440 seconds, and the next slowest station takes 36.
  expect tab.texts(css(".detail p"))[1]
    == "It can make 522 a day, and so the line can make no more."
  expect tab.texts(css(".advice")) == ["Add 1 operator for 540 a day"]
}
