import test_tabs { css, open_blank_tab, open_tab, wait }
import ./views/steps { days_and_cost, effect_of, enter, minutes_per_shirt, shirts_a_day }

with test_tabs

test "the example in README.md runs as shown" {
  tab = open_tab("/")
  tab.click("One pocket")
  expect tab.is_visible("This shirt costs $1.174 to sew.")
  expect effect_of(tab, "Two pockets") == "−46 a day"
  expect minutes_per_shirt(tab) == "20.32" and shirts_a_day(tab) == "646"

  tab.click("Two pockets")
  expect tab.is_visible("A second pocket adds 9.0¢ a shirt.")
  expect minutes_per_shirt(tab) == "21.88" and shirts_a_day(tab) == "600"
  expect tab.is_visible("Station 13 is the slowest")
  expect tab.is_visible("186 s ÷ 5 operators = 37.2 s a shirt")

  tab.click("Order")
  enter(tab, "Sewing starts", "2027-03-01")
  enter(tab, "Sewing due", "2027-03-22")
  expect tab.is_visible("The order is 2 working days late.")
  expect tab.is_visible("The quote would be on time.")

  tab.click("Add 2 operators to meet the date")
  expect shirts_a_day(tab) == "637" and tab.has_text(css(".due"), "The order is on time")
  expect tab.texts(css(".answer h2")) == ["A second pocket adds 10.7¢ a shirt."]

  tab.click("See the style sheet")
  tab.click("Print")
  expect days_and_cost(tab) == ["19", "Mar 1, 2027 to Mar 22, 2027", "$1.247", "$14,968"]
}

test "the sketch's notes follow the choices, and mark those that differ from the quote" {
  tab = open_tab("/")
  expect tab.texts(css(".sketch .new .words")) == ["Two, patch"]
  for choice in ["Camp collar", "Plain front", "French cuffs", "One pocket", "Flap pocket"] {
    tab.click(choice)
  }

  expect tab.texts(css(".sketch .words")) == ["Camp", "Plain", "French", "One, flap", "Flat-felled"]
  expect tab.count(css(".sketch .note.new")) == 4
}

test "the sketch draws the pockets that were chosen, and tints the new one" {
  tab = open_tab("/")
  expect tab.count(css(".sketch .pocket")) == 2
  expect tab.attribute(css(".sketch .changed"), "data-part") == "second_pocket"
  tab.click("Flap pocket")
  expect tab.count(css(".sketch .flap")) == 2
  tab.click("No pockets")
  expect tab.count(css(".sketch .pocket")) == 0 and tab.is_disabled("Flap pocket")
}

test "the sketch draws each collar, front, cuff and seam differently" {
  tab = open_tab("/")
  cases: List<(Text, Text, Int)> = [
    ("Band collar", ".leaf", 0),
    ("Button-down collar", "[data-part=collar] .shirt-button", 3),
    ("Concealed front", "[data-part=front] .shirt-button", 0),
    ("Plain front", "[data-part=front] .shirt-button", 5),
    ("Two-button cuffs", ".cuff .shirt-button", 4),
    ("French cuffs", ".cufflink", 2),
    ("Short sleeves", ".cuff", 0),
    ("Topstitched seams", "[data-part=seams] .stitch", 2),
    ("Flat-felled seams", "[data-part=seams] .stitch", 4),
    ("French seams", "[data-seams=french]", 1),
  ]
  for (choice, selector, count) in cases {
    tab.click(choice)
    expect tab.count(css(".sketch {selector}")) == count
  }
}

test "every screen fits a phone" {
  tab = open_tab("/")
  tab.resize(360, 740)
  for screen in ["Shirt", "Factory", "Order", "Operation times", "Style sheet"] {
    tab.click(screen)
    expect not tab.overflows_horizontally(css("html"))
  }

  expect tab.texts(css(".ticker b")) == ["600", "21", "$1.264"]
}

test "a page that was left open shows just what a fresh one does, with a start date or without" {
  set_time_limit(120s)
  tab = open_blank_tab()
  tab.set_time_zone(each("Asia/Dhaka", "America/Los_Angeles"))
  tab.visit("/")
  tab.click("Order")
  if each(false, true) { tab.type("Sewing starts", "2027-03-02") }
  tab.click("Style sheet")

  wait(each(20h, 100h))
  left_open = tab.screen()
  tab.reload()
  tab.click("Order")
  tab.click("Style sheet")
  expect left_open == tab.screen()
}

test "clicking and typing at random never breaks the page" {
  set_time_limit(5m)
  open_tab("/").run_random_steps(150)
}
