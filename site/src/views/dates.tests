// The dates on Order. Today is Saturday, January 9, 2027.
import clock { FakeClock }
import test_tabs { BrowserTab, css, wait }
import ./steps { days_and_cost, enter, open_order, pick }

with test_tabs, Clock = FakeClock { ms: 1_799_485_200_000 }

const starts_today = "Sewing starts today, whichever day that is."

fn reopen(tab: BrowserTab) {
  tab.reload()
  for screen in ["Order", "Style sheet"] { tab.click(screen) }
}

// The sheet's sewing dates, and what the main answer says of the due date.
fn timing(tab: BrowserTab) -> List<Text> {
  days_and_cost(tab)[1..2].list() + tab.texts(css(".answer .due b"))
}

test "a start of today that's picked in the calendar is kept, until it's cleared" {
  set_time_limit(120s)
  tab = open_order()
  enter(tab, "Sewing due", "2027-02-01")
  on_time: List<Text> = [
    "Jan 9, 2027 to Feb 1, 2027",
    "The order is on time, with no working days to spare.",
  ]
  said_today = tab.is_visible(starts_today)
  expect timing(tab) == on_time

  pick(tab, "Sewing starts")
  wait(72h)
  reopen(tab)
  expect timing(tab) == on_time
  expect said_today and not tab.is_visible(starts_today)

  tab.click("Clear the start date")
  expect tab.is_visible(starts_today) and not tab.is_visible("Clear the start date")
  expect timing(tab) == ["Jan 12, 2027 to Feb 4, 2027", "The order is 3 working days late."]
}
