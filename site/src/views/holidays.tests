import test_tabs { css }
import ./steps {
  days_and_cost, enter, enter_holiday, open_order, saved_text, sewing_dates, type_date,
}

with test_tabs

const backward = "The last day can’t be before the first."

test "holidays move the dates and not the cost, and can overlap" {
  tab = open_order()
  enter_holiday(tab, "Eid", "2027-03-08", "2027-03-14")
  expect days_and_cost(tab) == ["21", "Mar 1, 2027 to Mar 31, 2027", "$1.264", "$15,166"]
  expect tab.value("New holiday") == "" and tab.value("Last day") == ""
  expect tab.texts(css(".timing"))
    == ["Sewing ends on Mar 31, 2027, after 21 working days. Fridays and the holidays are off."]

  enter_holiday(tab, "Travel", "2027-03-13", "2027-03-15")
  enter_holiday(tab, "Independence Day", "2027-03-26", "2027-03-26")
  expect sewing_dates(tab) == "Mar 1, 2027 to Apr 1, 2027"

  for press in 0..2 { tab.click("Remove holiday 2") }
  enter(tab, "Sewing starts", "2027-03-09")
  expect sewing_dates(tab) == "Mar 15, 2027 to Apr 7, 2027"

  enter(tab, "Last day of holiday 1", "2027-03-07")
  expect tab.is_visible("Holiday 1: {backward}")
  expect tab.value("Last day of holiday 1") == "2027-03-14"
  expect sewing_dates(tab) == "Mar 15, 2027 to Apr 7, 2027"
}

test "a holiday can be renamed and moved, and the working names it" {
  tab = open_order()
  enter_holiday(tab, " ", "2027-03-26", "2027-03-26")
  enter_holiday(tab, "Ede", "2027-03-08", "2027-03-14")
  tab.type("Name of holiday 2", "Eid")
  enter(tab, "First day of holiday 2", "2027-03-10")
  enter(tab, "Last day of holiday 2", "2027-03-11")
  expect sewing_dates(tab) == "Mar 1, 2027 to Mar 27, 2027"
  expect tab.texts(css(".working li"))[2]
    == "The line takes 28 min to fill, and then makes 12,000 shirts, in 21 working days all told. "
      + "Fridays are off, and so are Eid (Mar 10, 2027 to Mar 11, 2027) and Holiday (Mar 26, 2027). "
      + "Nothing is sewn or charged on those days, so they move the dates and not the cost."
}

test "a holiday needs both of its days, in order" {
  tab = open_order()
  enter_holiday(tab, "Eid", "2027-03-08", "2027-03-07")
  expect tab.is_visible("New holiday: {backward}") and tab.value("New holiday") == "Eid"
  enter_holiday(tab, "Eid", "2027-03-08", "")
  expect tab.is_visible("New holiday: Enter its first day and its last day.")
  expect saved_text(tab) is none

  enter_holiday(tab, "Eid", "2027-03-08", "2027-03-14")
  enter(tab, "First day of holiday 1", "2027-03-15")
  expect tab.is_visible("Holiday 1: {backward}")
  enter(tab, "First day of holiday 1", "")
  expect tab.is_visible("Holiday 1: Enter its first day and its last day.")
  expect tab.value("First day of holiday 1") == "2027-03-08"
}

test "a date that's typed a key at a time is judged only when it's whole" {
  tab = open_order()
  enter_holiday(tab, "Eid", "2027-03-08", "2027-03-14")

  // This passes through March 2, which would do as a first day.
  tab.focus("First day of holiday 1")
  for key in ["0", "3", "2", "0", "enter"] { tab.press(key) }
  expect tab.count(css(".toast")) == 1 and tab.value("First day of holiday 1") == "2027-03-08"
  tab.click("Dismiss")

  // So does this, and it wouldn't do as a last day.
  tab.focus("Last day of holiday 1")
  for key in ["0", "3", "2", "0"] { tab.press(key) }
  tab.click(css("h1"))
  expect tab.count(css(".toast")) == 0 and sewing_dates(tab) == "Mar 1, 2027 to Apr 6, 2027"
}

test "a new holiday with a mistyped day isn't added, and the browser goes back to that day" {
  set_time_limit(120s)
  (first, last) = each(("04312027", "05022027"), ("040127", "040327"))
  tab = open_order()
  tab.type("New holiday", "Eid")
  type_date(tab, "First day", first)
  type_date(tab, "Last day", last)
  tab.click("Add the holiday")
  expect tab.count(css(".naming")) == 0 and saved_text(tab) is none
  expect tab.value("New holiday") == "Eid" and tab.is_focused("First day")
  expect tab.count(css(".toast, #notices p")) == 0
}

test "two tabs can enter 20 holidays between them, and no more" {
  set_time_limit(120s)
  tabs = [open_order(), open_order()]
  for day in 1..=20 {
    date = "2027-03-{day.zero_pad(2)}"
    enter_holiday(tabs[day % 2], "Day {day}", date, date)
  }

  for tab in tabs {
    expect not tab.is_visible("Add the holiday")
    expect sewing_dates(tab) == "Mar 21, 2027 to Apr 13, 2027"
  }

  tabs[0].click("Remove holiday 1")
  expect tabs[1].is_visible("Add the holiday") and tabs[1].value("Name of holiday 1") == "Day 2"
}
