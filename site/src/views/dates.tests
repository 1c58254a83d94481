// The dates on Order. Today is Saturday, January 9, 2027.
import clock { FakeClock }
import test_tabs { BrowserTab, css, wait }
import ./steps { days_and_cost, enter, open_order, pick }

with test_tabs, Clock = FakeClock { ms: 1_799_485_200_000 }

const starts_today = "Sewing starts today, whichever day that is."

fn reopened(tab: BrowserTab, later: Duration = 0s) -> BrowserTab {
  tab.close()
  wait(later)
  open_order()
}

// The sheet's sewing dates, and what the main answer says of the due date.
fn timing(tab: BrowserTab) -> List<Text> {
  days_and_cost(tab)[1..2].list() + tab.texts(css(".answer .due b"))
}

test "a start of today that's picked in the calendar is kept, until it's cleared" {
  set_time_limit(120s)
  var tab = open_order()
  enter(tab, "Sewing due", "2027-02-01")
  on_time: List<Text> = [
    "Jan 9, 2027 to Feb 1, 2027",
    "The order is on time, with no working days to spare.",
  ]
  said_today = tab.is_visible(starts_today)
  expect timing(tab) == on_time

  pick(tab, "Sewing starts")
  tab = reopened(tab, later: 72h)
  expect timing(tab) == on_time
  expect said_today and not tab.is_visible(starts_today)

  tab.click("Clear the start date")
  expect tab.is_visible(starts_today) and not tab.is_visible("Clear the start date")
  expect timing(tab) == ["Jan 12, 2027 to Feb 4, 2027", "The order is 3 working days late."]
}

test "a day that's picked or typed stays, and the dates move just if Order says that they do" {
  set_time_limit(120s)
  field = each("Sewing starts", "Sewing due")
  days: List<(List<Str>, Text)> = [
    (["left"], "2027-01-08"),
    ([], "2027-01-09"),
    (["right"], "2027-01-10"),
  ]
  (arrows, day) = days[each(0..days.size)]
  var tab = open_order()
  if each(true, false) { pick(tab, field, arrows) } else { enter(tab, field, day) }
  (earlier, said_today) = (days_and_cost(tab), tab.is_visible(starts_today))

  tab = reopened(tab, later: 72h)
  expect tab.value(field) == day
  expect said_today == (days_and_cost(tab) != earlier) and said_today == (field != "Sewing starts")
}
