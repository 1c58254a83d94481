import test_tabs { BrowserTab, css, open_blank_tab, open_tab }
import ./steps { Ending, end_entry, enter, figures, open_on, saved_text, shirts_a_day }

with test_tabs

// A field on a screen, the two ends of its range, the numbers just beyond them, and what those get.
data Range { screen: Text, field: Text, ends: List<Text>, beyond: List<Text>, refusal: Text }

const ranges: List<Range> = [
  Range {
    screen: "Order",
    field: "Efficiency (%)",
    ends: ["20", "100"],
    beyond: ["19", "101"],
    refusal: "Efficiency (%): Enter a whole number from 20 to 100.",
  },
  Range {
    screen: "Order",
    field: "Minutes of break 2",
    ends: ["0", "240"],
    beyond: ["-1", "241"],
    refusal: "Minutes of break 2: Enter a whole number from 0 to 240.",
  },
  Range {
    screen: "Order",
    field: "Shirts ordered",
    ends: ["1", "1000000"],
    beyond: ["0", "1,000,001"],
    refusal: "Shirts ordered: Enter a whole number from 1 to 1,000,000.",
  },
  Range {
    screen: "Order",
    field: "An operator’s day, with overheads (US$)",
    ends: ["0.00", "1000.00"],
    beyond: ["-0.01", "1000.01"],
    refusal: "An operator’s day, with overheads (US$): Enter dollars and cents from 0 to 1,000.",
  },
  Range {
    screen: "Factory",
    field: "Operators",
    ends: ["0", "200"],
    beyond: ["-1", "201"],
    refusal: "Operators: Enter a whole number from 0 to 200.",
  },
  Range {
    screen: "Factory",
    field: "Iron",
    ends: ["0", "200"],
    beyond: ["-1", "201"],
    refusal: "Iron: Enter a whole number from 0 to 200.",
  },
  Range {
    screen: "Operation times",
    field: "Seconds to inspect",
    ends: ["1", "600"],
    beyond: ["0", "601"],
    refusal: "Seconds to inspect: Enter a whole number from 1 to 600.",
  },
]

test "a number just outside its range is refused with that range, and changes nothing" {
  tab = open_tab("/")
  before = figures(tab)
  for range in ranges {
    tab.click(range.screen)
    shown = tab.value(range.field)
    for number in range.beyond {
      enter(tab, range.field, number)
      expect tab.is_visible(range.refusal) and tab.value(range.field) == shown
      tab.click("Dismiss")
      expect not tab.is_visible(range.refusal)
    }
  }

  expect figures(tab) == before and saved_text(tab) is none
}

test "a number at either end of its range is taken" {
  set_time_limit(120s)
  tab = open_tab("/")
  for range in ranges {
    tab.click(range.screen)
    shown = tab.value(range.field)

    // A field goes back to the job's own number unless it takes what was typed.
    for number in range.ends + [shown] {
      enter(tab, range.field, number)
      expect tab.value(range.field) == number and not tab.is_visible(range.refusal)
    }
  }
}

test "a fraction is refused with what the field wants, and doesn't stay in the field" {
  tab = open_on("Order")
  enter(tab, "Efficiency (%)", "62.5")
  expect tab.value("Efficiency (%)") == "80" and shirts_a_day(tab) == "600"
  expect tab.is_visible("Efficiency (%): Enter a whole number from 20 to 100.")

  tab.click("Operation times")
  tab.type("Seconds to hem pocket", "37.5")
  tab.press("tab")
  expect tab.value("Seconds to hem pocket") == "12"
  expect tab.is_visible("Seconds to hem pocket: Enter a whole number from 1 to 600.")
}

fn expect_refusal(tab: BrowserTab, field: Str, text: Str, ending: Ending, refusal: Str) {
  shown = tab.value(field)
  tab.type(field, text)
  end_entry(tab, ending)
  expect tab.value(field) == shown and tab.is_focused(field) == (ending == :enter)
  expect tab.is_visible(refusal) and not tab.has_text(css("body"), "valid")
  tab.click("Dismiss")
}

test "whatever a field can't take is refused with what it wants, however the entry ends" {
  set_time_limit(120s)
  ending = each(Ending.all)
  tab = open_tab("/")
  before = figures(tab)
  for range in ranges {
    tab.click(range.screen)
    for text in ["37.1255", "", "many", "3 7", "99999999999999999999", range.beyond[1]] {
      expect_refusal(tab, range.field, text, ending, range.refusal)
    }
  }

  expect figures(tab) == before and saved_text(tab) is none
}

// This finds the fields on the page, so that it tries one that's added later too.
test "every number field names itself, its range and its kind of number" {
  set_time_limit(120s)
  tab = open_tab("/")
  for screen in ["Factory", "Order", "Operation times"] {
    tab.click(screen)
    area = if screen == "Operation times" { ".results" } else { ".inputs" }
    (fields, focused) = (css("{area} [inputmode]"), css("{area} [inputmode]:focus"))
    tab.focus(screen)
    var tried = 0
    for press in 0..150 {
      if tried == tab.count(fields) { break }
      tab.press("tab")
      if tab.count(focused) == 0 { continue }
      (field, shown) = (tab.name_of(focused), tab.value(focused))
      enter(tab, field, "1.2345")
      is_money = tab.attribute(field, "inputmode") == "decimal"
      kind = if is_money { "dollars and cents" } else { "a whole number" }
      expect tab.has_text(css(".toasts"), "{field}: Enter {kind} from ")
      expect tab.value(field) == shown
      tab.click("Dismiss")
      tab.focus(field)
      tried += 1
    }

    expect tried == tab.count(fields) and tried >= 5
  }
}

test "a number reads with its commas, and in the digits and decimal mark of the person's language" {
  (quantity, rate) = ("Shirts ordered", "An operator’s day, with overheads (US$)")
  cases: List<(Text, Text, Text, Text)> = [
    ("en-US", quantity, "15,000", "15,000 shirts"),
    ("en-US", quantity, " 1,50,000 ", "150,000 shirts"),
    ("bn-BD", quantity, "১,৫০,০০০", "150,000 shirts"),
    ("en-US", rate, "1,000.00", "at $1000.00 a day"),
    ("bn-BD", rate, "১৫.৫", "at $15.50 a day"),
    ("de", rate, "15,5", "at $15.50 a day"),
  ]
  (language, field, text, on_sheet) = cases[each(0..cases.size)]
  tab = open_blank_tab()
  tab.set_language(language)
  tab.visit("/")
  for screen in ["Order", "Style sheet"] { tab.click(screen) }
  enter(tab, field, text)
  expect tab.has_text(css(".sheet"), on_sheet) and tab.count(css(".toast")) == 0
}

test "a field follows another tab, but not while something is being typed in it" {
  (first, second) = (open_tab("/"), open_tab("/"))
  field = each("Efficiency (%)", "An operator’s day, with overheads (US$)")
  for tab in [first, second] { tab.click("Order") }
  first.type(field, "65")
  enter(second, field, "70")
  expect first.value(field) == "65"
  first.press("enter")
  expect second.value(field).to_float() == 65.0
}
