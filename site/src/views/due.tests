import test_tabs { BrowserTab, css }
import ./steps {
  enter, enter_holiday, enter_learning, open_on, open_order, saved_text, says_late_or_on_time,
  sewing_cost, sewing_dates, shirts_a_day, working_days,
}

with test_tabs

// What the main answer says of the due date, which the sheet has to say too.
fn said(tab: BrowserTab) -> Text {
  sentences = tab.texts(css(".answer .due :is(b, span)"))
  expect tab.texts(css(".sheet .due :is(b, span)")) == sentences
  sentences.join(" ")
}

test "a late order says by how much, what's sewn by then, and when it would have to start" {
  tab = open_order()
  enter(tab, "Sewing due", "2027-03-22")
  expect said(tab)
    == "The order is 2 working days late. "
      + "It’s due on Mar 22, 2027, with 11,363 shirts sewn by then. "
      + "The latest start that meets the date is Feb 27, 2027. The quote would be on time."

  enter(tab, "Sewing due", "2027-03-10")
  expect said(tab)
    == "The order is 12 working days late. "
      + "It’s due on Mar 10, 2027, with 5,363 shirts sewn by then. "
      + "The latest start that meets the date is Feb 15, 2027."

  expect tab.texts(css("p.hiring")) == ["Operators alone can’t meet the date."]
  expect tab.count(css("button.hiring")) == 0

  enter(tab, "Sewing due", "2027-02-27")
  expect said(tab)
    == "The order is 22 working days late. "
      + "It’s due on Feb 27, 2027, with no shirts sewn by then. "
      + "The latest start that meets the date is Feb 3, 2027."
}

test "an order that's on time says how many days it has to spare, until the date is cleared" {
  tab = open_order()
  expect not says_late_or_on_time(tab) and not tab.is_visible("Clear the due date")
  enter(tab, "Sewing due", "2027-03-26")
  expect said(tab)
    == "The order is on time, with 1 working day to spare. "
      + "It’s due on Mar 26, 2027. The latest start that meets the date is Mar 2, 2027."
  enter(tab, "Sewing due", "2027-03-24")
  expect said(tab).starts_with("The order is on time, with no working days to spare.")
  expect says_late_or_on_time(tab)

  enter(tab, "Sewing due", "")
  expect says_late_or_on_time(tab) and tab.value("Sewing due") == "2027-03-24"
  tab.click("Clear the due date")
  expect not says_late_or_on_time(tab) and tab.value("Sewing due") == ""
}

test "the quote is said to be late only if it has a line, and this style isn't late" {
  tab = open_order()
  enter(tab, "Sewing due", "2027-03-22")
  for button in ["Shirt", "Overlocked seams", "French cuffs", "Make this the quote"] {
    tab.click(button)
  }

  expect said(tab).contains("late.") and not said(tab).contains("quote")
  for button in ["One pocket", "Barrel cuffs", "Flat-felled seams"] { tab.click(button) }
  expect said(tab).starts_with("The order is on time")
  expect said(tab).ends_with("The quote would be late.")

  tab.click("Factory")
  enter(tab, "Overlock", "0")
  expect said(tab).starts_with("The order is on time") and not said(tab).contains("quote")
}

test "holidays, learning days and a due date work together, and outlast a reload and an Undo" {
  tab = open_order()
  enter(tab, "Sewing starts", "2027-03-06")
  enter_holiday(tab, "Eid", "2027-03-08", "2027-03-14")
  enter_learning(tab, ["40", "60", "80"])
  enter(tab, "Sewing due", "2027-04-04")
  expect sewing_dates(tab) == "Mar 6, 2027 to Apr 6, 2027"
  expect said(tab)
    == "The order is 2 working days late. "
      + "It’s due on Apr 4, 2027, with 11,243 shirts sewn by then. "
      + "The latest start that meets the date is Mar 3, 2027. The quote would be on time."

  expect tab.is_visible("Add 4 operators to meet the date")

  entered = tab.screen()
  tab.reload()
  for screen in ["Order", "Style sheet"] { tab.click(screen) }
  expect tab.screen() == entered

  sheet = tab.texts(css(".sheet"))
  tab.click("Start over")
  expect tab.count(css(".due, .learning-day, .naming")) == 0 and tab.value("Sewing due") == ""
  tab.click("Undo")
  expect tab.texts(css(".sheet")) == sheet and tab.value("Sewing due") == "2027-04-04"
}

test "a late order is offered the fewest operators that put it on time" {
  tab = open_order()
  enter(tab, "Sewing due", "2027-03-22")
  tab.click("Add 2 operators to meet the date")
  expect said(tab).starts_with("The order is on time, with no working days to spare.")
  expect shirts_a_day(tab) == "637" and working_days(tab) == "19" and sewing_cost(tab) == "$1.247"
  expect tab.count(css(".hiring")) == 0

  tab.click("Factory")
  expect tab.value("Operators") == "44"
  tab.click("Operators: one fewer")
  expect tab.is_visible("Add 1 operator to meet the date")
}

test "the offer keeps a line that's arranged by hand, and adds no machine" {
  tab = open_on("Order")
  enter(tab, "Sewing due", "2027-03-24")
  for button in ["Split station 13", "Shirt", "One pocket", "Two pockets"] { tab.click(button) }
  before = saved_text(tab) else panic("the job was saved")

  tab.click("Add 1 operator to meet the date")
  expect saved_text(tab) == before.replace(`"operators":42`, `"operators":43`)
  expect tab.is_visible("Line arranged by hand") and shirts_a_day(tab) == "620"
  expect tab.is_visible("The order is on time, with 1 working day to spare.")
}
