import test_tabs { css, open_tab }
import ./steps { enter, open_on, shirts_a_day }

with test_tabs

test "the slowest station is named, and its sum is shown" {
  tab = open_tab("/")
  expect tab.texts(css(".chart h2")) == ["Station 13 is the slowest"]
  expect tab.texts(css(".staffing")) == ["Seconds a shirt at 17 stations, with 42 operators."]
  expect tab.texts(css(".detail li span"))
    == ["Set collar", "38 s", "Close collar", "44 s", "Set cuffs", "56 s", "Hem bottom", "48 s"]
  expect tab.texts(css(".detail p")) == [
    "186 s ÷ 5 operators = 37.2 s a shirt",
    "It can make 600 a day, and so the line can make no more.",
  ]
}

test "the bars and levels are drawn to one scale" {
  tab = open_tab("/")
  expect tab.texts(css(".level")) == ["Now 37.2 s", "Quote 34.5 s"]

  // Station 1 fuses for 46 seconds with two operators, and 23 is 61.8% of 37.2.
  heights: List<(Text, Text)> = [
    (".station:first-of-type .bar", "61.8%"),
    (".slowest .bar", "100%"),
    (".level.quote", "92.7%"),
  ]
  for (selector, height) in heights {
    expect (tab.attribute(css(selector), "style") else "").contains("height: {height}")
  }

  expect tab.count(css(".bar .slice")) == 45 and tab.count(css(".bar .new")) == 4
  expect tab.count(css(".crew i")) == 42
}

test "stations that tie are all marked as the slowest" {
  tab = open_tab("/")
  tab.click("One pocket")
  expect tab.texts(css(".chart h2")) == ["Stations 6 and 10 are the slowest"]
  expect tab.texts(css(".chart .slowest .place")) == ["6", "10"]
  expect tab.texts(css(".level")) == ["Now 34.5 s"]
}

test "pointing at a station shows its work, and lights its parts of the shirt" {
  tab = open_tab("/")
  tab.hover("Station 12, Feed-off-the-arm, 25.0 s")
  expect tab.texts(css(".detail p"))
    == ["50 s ÷ 2 operators = 25.0 s a shirt", "It can make 892 a day."]
  expect tab.attribute(css(".sketch .lit"), "data-part") == "seams"
  tab.hover(css("h1"))
  expect tab.count(css(".sketch .lit")) == 0
  expect tab.texts(css(".detail h3")) == ["Station 13 · Lockstitch"]
}

test "a bar is divided in proportion to its operations' times" {
  tab = open_tab("/")
  for at, seconds in [38, 44, 56, 48] {
    slice = css(".slowest .slice:nth-child({at + 1})")
    expect (tab.attribute(slice, "style") else "").contains("flex-grow: {seconds}")
  }
}

test "one more operator relieves the slowest station" {
  tab = open_on("Factory")
  expect tab.texts(css(".advice")) == ["Add 1 operator for 620 a day"]
  tab.click(css(".advice"))

  // The next slowest takes 36 seconds, and 22,320 ÷ 36 is 620.
  expect tab.value("Operators") == "43" and shirts_a_day(tab) == "620"
  tab.click("Operators: one fewer")
  expect shirts_a_day(tab) == "600"
}

test "the advice allows for an arrangement that the addition would bring back" {
  tab = open_on("Factory")
  for button in ["Split station 13", "Split station 1", "Fusing press: one fewer"] {
    tab.click(button)
  }

  // With a second press, the automatic line would make 600, but the saved arrangement fits again.
  expect tab.texts(css(".advice")) == ["Add 1 fusing machine for 525 a day"]
  tab.click(css(".advice"))
  expect shirts_a_day(tab) == "525"
}

test "Tab goes from the last bar to the advice" {
  tab = open_tab("/")
  tab.focus("Station 17, Work table, 28.3 s")
  tab.press("tab")
  expect tab.is_focused("Add 1 operator for 620 a day")
  tab.press("enter")
  expect shirts_a_day(tab) == "620"
}

test "Tab stops at each of the sewing line's buttons, in sight, wherever the pointer rests" {
  set_time_limit(120s)
  tab = open_tab("/")
  tab.resize(1440, 2200)
  tab.click(each("Two pockets", "Short sleeves"))
  buttons = ".panel button:not(:disabled, [tabindex='-1'])"
  count = tab.count(css(buttons))
  expect tab.count(css(".advice")) == 1

  tab.hover(css(each("h1", ".station:first-of-type")))
  tab.focus(css(".station:first-of-type"))
  for stop in 0..count {
    expect tab.bounding_box(css("{buttons}:focus")).width > 10.0
    tab.press("tab")
  }

  expect tab.count(css("{buttons}:focus")) == 0
}

test "the advice is in sight only beside a slowest station, or while it has the focus" {
  tab = open_tab("/")
  tab.resize(1440, 2200)
  advice = css(".detail .remedy")
  expect tab.bounding_box(advice).height > 10.0
  tab.hover("Station 12, Feed-off-the-arm, 25.0 s")
  expect tab.bounding_box(advice).height <= 1.0
  tab.focus("Add 1 operator for 620 a day")
  expect tab.bounding_box(advice).height > 10.0
}

// Two more operators would help. README.md gives this as a limit.
test "there's no advice if the addition that's found wouldn't make another shirt a day" {
  tab = open_on("Order")
  enter(tab, "Efficiency (%)", "50")
  tab.click("Factory")
  enter(tab, "Operators", "22")
  expect shirts_a_day(tab) == "164" and tab.count(css(".advice")) == 0

  enter(tab, "Operators", "23")
  expect shirts_a_day(tab) == "164"
  expect tab.texts(css(".advice")) == ["Add 1 operator for 193 a day"]
}

test "with operators to spare, large crews are numbers, and the advice is a machine" {
  tab = open_on("Factory")
  enter(tab, "Operators", "60")
  expect shirts_a_day(tab) == "787"
  expect tab.has_text(css(".staffing"), "with 52 operators. 8 more can’t speed it up")
  expect tab.texts(css(".crew")).filter(it => it != "") == ["×7", "×7"]
  expect tab.texts(css(".advice")) == ["Add 1 work table for 811 a day"]
}
