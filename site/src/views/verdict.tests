import test_tabs { css, open_tab }
import ./steps { effect_of, figures, open_on }

with test_tabs

// With no pocket setter, a shirt takes 1,219 seconds, and a second pocket 12 + 20 + 18 + 44 more.
// A day has 465 minutes at 80%, or 22,320 seconds, and costs 42 × $18 = $756. With one pocket the
// slowest station takes 138 ÷ 4 seconds, and with two it takes 186 ÷ 5.
test "the first screen says what a second pocket costs" {
  tab = open_tab("/")
  expect tab.texts(css(".changes li")) == ["One pocket → Two pockets"]
  expect figures(tab) == ["21.88", "600", "21", "$1.264"]
  expect tab.texts(css(".was")) == ["from 20.32", "from 646", "from 19", "from $1.174"]
  expect tab.count(css(".was.better")) == 0
  expect tab.texts(css(".answer > *")) == [
    "A second pocket adds 9.0¢ a shirt.",
    "It takes 1.56 minutes more work, and the line loses 46 shirts a day. The order ends 2 working days later and costs $1,080 more.",
  ]
}

test "a new quote becomes what later changes are measured from" {
  tab = open_tab("/")
  tab.click("Make this the quote")
  expect tab.is_visible("This shirt costs $1.264 to sew.") and tab.count(css(".was")) == 0
  expect tab.is_disabled("Make this the quote")

  tab.click("One pocket")
  expect tab.count(css(".was.better")) == 4
  expect tab.texts(css(".answer > *")) == [
    "This version saves 9.0¢ a shirt.",
    "It takes 1.56 minutes less work, and the line gains 46 shirts a day. The order ends 2 working days sooner and costs $1,080 less.",
  ]
}

test "going back to the quote undoes every change" {
  tab = open_tab("/")
  tab.click("French cuffs")
  tab.click("Back to the quote")
  expect tab.is_checked("One pocket") and tab.is_checked("Barrel cuffs")
  expect tab.texts(css(".changes li")) == ["As quoted"]
}

test "a tile says what choosing it would do to the day's output" {
  tab = open_tab("/")
  expect effect_of(tab, "One pocket") == "+46 a day"
  tab.click("One pocket")
  expect effect_of(tab, "Two pockets") == "−46 a day"
  expect effect_of(tab, "One pocket") == "chosen"
}

test "many changes are listed briefly" {
  tab = open_tab("/")
  tab.click("Band collar")
  expect tab.texts(css(".changes li"))
    == ["Classic collar → Band collar", "One pocket → Two pockets"]
  tab.click("French seams")
  expect tab.texts(css(".changes li")) == ["Band collar", "Two pockets", "French seams"]
}

test "against a quote with no pockets, a shape is named just if it isn't Patch" {
  set_time_limit(120s)
  earlier = each("Flap pocket", "Patch pocket", "Pleated pocket")
  tab = open_tab("/")
  for button in ["Style sheet", earlier, "No pockets", "Make this the quote", "One pocket"] {
    tab.click(button)
  }

  cases: List<(Text, Text, List<Text>)> = [
    ("Flap pocket", "18.0¢", ["No pockets → One pocket", "Flap pocket"]),
    ("Pleated pocket", "14.7¢", ["No pockets → One pocket", "Pleated pocket"]),
    ("Patch pocket", "13.1¢", ["No pockets → One pocket"]),
  ]
  for (shape, cost, changes) in cases {
    tab.click(shape)
    expect tab.texts(css(".changes li")) == changes
    expect tab.texts(css(".against-quote"))[0]
      .starts_with("This version adds {cost} a shirt. {changes.join("; ")}. It takes ")
  }
}

test "the sheet says what each of many changes was before, though the main answer doesn't" {
  tab = open_on("Style sheet")
  for button in ["No pockets", "Make this the quote", "Two pockets", "Flap pocket", "Band collar"] {
    tab.click(button)
  }

  expect tab.texts(css(".changes li")) == ["Band collar", "Two pockets", "Flap pocket"]
  expect tab.texts(css(".against-quote")) == [
    "This version adds 28.3¢ a shirt. "
      + "Classic collar → Band collar; No pockets → Two pockets; Flap pocket. "
      + "It takes 4.00 minutes more work, and the line loses 155 shirts a day. "
      + "The order ends 5 working days later and costs $3,389 more.",
  ]
}
