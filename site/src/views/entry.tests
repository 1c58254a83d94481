import test_tabs { css, open_tab }

with test_tabs

// A field on a screen, the two ends of its range, the numbers just beyond them, and what those get.
data Range { screen: Text, field: Text, ends: List<Text>, beyond: List<Text>, refusal: Text }

const ranges: List<Range> = [
  Range {
    screen: "Order",
    field: "Efficiency (%)",
    ends: ["20", "100"],
    beyond: ["19", "101"],
    refusal: "Efficiency (%): Enter from 20 to 100.",
  },
  Range {
    screen: "Order",
    field: "Minutes of break 2",
    ends: ["0", "240"],
    beyond: ["-1", "241"],
    refusal: "Minutes of break 2: Enter from 0 to 240 minutes.",
  },
  Range {
    screen: "Order",
    field: "Shirts ordered",
    ends: ["1", "1000000"],
    beyond: ["0", "1,000,001"],
    refusal: "Shirts ordered: Enter from 1 to 1,000,000 shirts.",
  },
  Range {
    screen: "Order",
    field: "An operator’s day, with overheads (US$)",
    ends: ["0.00", "1000.00"],
    beyond: ["-0.01", "1000.01"],
    refusal: "An operator’s day: Enter from 0 to 1,000 dollars.",
  },
  Range {
    screen: "Factory",
    field: "Operators",
    ends: ["0", "200"],
    beyond: ["-1", "201"],
    refusal: "Operators: Enter a whole number from 0 to 200.",
  },
  Range {
    screen: "Factory",
    field: "Iron",
    ends: ["0", "200"],
    beyond: ["-1", "201"],
    refusal: "Iron: Enter a whole number from 0 to 200.",
  },
  Range {
    screen: "Operation times",
    field: "Seconds to inspect",
    ends: ["1", "600"],
    beyond: ["0", "601"],
    refusal: "Seconds to inspect: Enter from 1 to 600 seconds.",
  },
]

test "a number just outside its range is refused with that range, and changes nothing" {
  tab = open_tab("/")
  figures = tab.texts(css(".amount"))
  for range in ranges {
    tab.click(range.screen)
    shown = tab.value(range.field)
    for number in range.beyond {
      tab.type(range.field, number)
      tab.press("enter")
      expect tab.is_visible(range.refusal) and tab.value(range.field) == shown
      tab.click("Dismiss")
      expect not tab.is_visible(range.refusal)
    }
  }

  expect tab.texts(css(".amount")) == figures and tab.stored(:local, "shirt-line") is none
}

test "a number at either end of its range is taken" {
  set_time_limit(120s)
  tab = open_tab("/")
  for range in ranges {
    tab.click(range.screen)
    shown = tab.value(range.field)

    // A field goes back to the job's own number unless it takes what was typed.
    for number in range.ends + [shown] {
      tab.type(range.field, number)
      tab.press("enter")
      expect tab.value(range.field) == number and not tab.is_visible(range.refusal)
    }
  }
}

test "a fraction is refused with what the field wants, and doesn't stay in the field" {
  tab = open_tab("/")
  tab.click("Order")
  tab.type("Efficiency (%)", "62.5")
  tab.press("enter")
  expect tab.value("Efficiency (%)") == "80" and tab.texts(css(".amount"))[1] == "600"
  expect tab.is_visible("Efficiency (%): Enter a whole number from 20 to 100.")

  tab.click("Operation times")
  tab.type("Seconds to hem pocket", "37.5")
  tab.press("tab")
  expect tab.value("Seconds to hem pocket") == "12"
  expect tab.is_visible("Seconds to hem pocket: Enter a whole number from 1 to 600.")
}
