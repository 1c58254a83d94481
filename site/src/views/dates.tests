// The dates on Order. Today is Saturday, January 9, 2027.
import clock { FakeClock }
import random
import test_tabs { BrowserTab, css, wait }
import time { Date }
import ../rules/inquiry { Job }
import ./steps {
  Ending, days_and_cost, end_entry, enter, enter_holiday, open_order, pick, saved_job, sewing_dates,
  type_date,
}

with test_tabs, Clock = FakeClock { ms: 1_799_485_200_000 }

const starts_today = "Sewing starts today, whichever day that is."
const sheet_button = "See the style sheet"

fn reopened(tab: BrowserTab, later: Duration = 0s) -> BrowserTab {
  tab.close()
  wait(later)
  open_order()
}

// The sheet's sewing dates, and what the main answer says of the due date.
fn timing(tab: BrowserTab) -> List<Text> {
  [sewing_dates(tab)].list() + tab.texts(css(".answer .due b"))
}

test "a start of today that's picked in the calendar is kept, until it's cleared" {
  set_time_limit(120s)
  var tab = open_order()
  enter(tab, "Sewing due", "2027-02-01")
  on_time: List<Text> = [
    "Jan 9, 2027 to Feb 1, 2027",
    "The order is on time, with no working days to spare.",
  ]
  said_today = tab.is_visible(starts_today)
  expect timing(tab) == on_time

  pick(tab, "Sewing starts")
  tab = reopened(tab, later: 72h)
  expect timing(tab) == on_time
  expect said_today and not tab.is_visible(starts_today)

  tab.click("Clear the start date")
  expect tab.is_visible(starts_today) and not tab.is_visible("Clear the start date")
  expect timing(tab) == ["Jan 12, 2027 to Feb 4, 2027", "The order is 3 working days late."]
}

test "a day that's picked or typed stays, and the dates move just if Order says that they do" {
  set_time_limit(120s)
  field = each("Sewing starts", "Sewing due")
  days: List<(List<Str>, Text)> = [
    (["left"], "2027-01-08"),
    ([], "2027-01-09"),
    (["right"], "2027-01-10"),
  ]
  (arrows, day) = days[each(0..days.size)]
  var tab = open_order()
  if each(true, false) { pick(tab, field, arrows) } else { enter(tab, field, day) }
  (earlier, said_today) = (days_and_cost(tab), tab.is_visible(starts_today))

  tab = reopened(tab, later: 72h)
  expect tab.value(field) == day
  expect said_today == (days_and_cost(tab) != earlier) and said_today == (field != "Sewing starts")
}

fn open_late_order() -> BrowserTab {
  tab = open_order()
  for (field, keys) in [("Sewing starts", "04102027"), ("Sewing due", "04202027")] {
    type_date(tab, field, keys)
    tab.press("enter")
  }

  tab
}

const eleven_late: List<Text> = [
  "Apr 10, 2027 to May 3, 2027",
  "The order is 11 working days late.",
]

// What each notice names, whether it's the page's own or Stet's. They're then dismissed.
fn named_in_notices(tab: BrowserTab) -> List<Text> {
  names: List<Text> = tab.texts(css(".toast, #notices p")).map(it => "{it.cut(':').0}")
  if names.size == 1 { tab.click("Dismiss") }
  names
}

test "a mistyped start is refused by name, and the order is as late as it was" {
  set_time_limit(120s)
  ending = each(Ending.all)
  var tab = open_late_order()
  expect timing(tab) == eleven_late and tab.has_text(css(".answer"), "with 5,963 shirts sewn")
  for keys in ["0431", "041027", "041020277", "<><><"] {
    type_date(tab, "Sewing starts", keys)
    end_entry(tab, ending, clicked: sheet_button)
    expect timing(tab) == eleven_late and tab.value("Sewing starts") == "2027-04-10"
    expect named_in_notices(tab) == ["Sewing starts"]
  }

  tab = reopened(tab)
  expect timing(tab) == eleven_late and tab.value("Sewing starts") == "2027-04-10"
  type_date(tab, "Sewing starts", "0412")
  end_entry(tab, ending, clicked: sheet_button)
  expect timing(tab)[1] == "The order is 13 working days late." and named_in_notices(tab) == []
}

test "a mistyped due date is refused by name, and only Clear removes one" {
  set_time_limit(120s)
  tab = open_late_order()
  for keys in ["0431", "<><><"] {
    type_date(tab, "Sewing due", keys)
    tab.click("Style name")
    expect timing(tab) == eleven_late and tab.value("Sewing due") == "2027-04-20"
    expect named_in_notices(tab) == ["Sewing due"]
  }

  tab.click("Clear the due date")
  expect timing(tab) == eleven_late[..1] and named_in_notices(tab) == []
  type_date(tab, "Sewing due", "02292027")
  tab.click("Style name")
  expect timing(tab) == eleven_late[..1] and named_in_notices(tab) == ["Sewing due"]

  // Nothing of the entry is left in the field, to be refused again.
  tab.press_in("Sewing due", "enter")
  expect named_in_notices(tab) == []
}

test "a month or a day that's left at 0 is refused, though the browser would make it 1" {
  set_time_limit(120s)
  tab = open_late_order()
  for keys in ["0", "040"] {
    type_date(tab, "Sewing starts", keys)
    tab.click("Style name")
    expect timing(tab) == eleven_late and tab.value("Sewing starts") == "2027-04-10"
    expect named_in_notices(tab) == ["Sewing starts"]
  }
}

// Each date that's saved as it's entered, with its field's label and what a notice calls it.
table Dated | field: Str               | named: Str {
  start     | "Sewing starts"          | "Sewing starts"
  due       | "Sewing due"             | "Sewing due"
  first_day | "First day of holiday 1" | "Holiday 1"
  last_day  | "Last day of holiday 1"  | "Holiday 1"
}

// The job with this as one of its dates, or none if it can't be.
fn entered(take inquiry: Job, dated: Dated, text: Str) -> Job? {
  if text.size != "yyyy-mm-dd".size or text.starts_with("0") { return none }
  day = try Date.parse(text)
  edit holiday = inquiry.order.holidays[0]
  match dated {
    :start => inquiry.order.start = day
    :due => inquiry.order.due = day
    :first_day if day <= holiday.last => holiday.first = day
    :last_day if day >= holiday.first => holiday.last = day
    else => return none
  }

  inquiry
}

test "whatever keys are pressed, a date changes only at the end, and to the whole one that's shown" {
  set_time_limit(180s)
  dated = each(Dated.all)
  tab = open_late_order()
  enter_holiday(tab, "Eid", "2027-01-31", "2027-08-31")
  expect tab.count(css("[type=date]:not(form *)")) == Dated.all.size

  // A date is broken off at each of its keys, and the other entries are drawn.
  var entries = List.filled_by(7, at => ("{"05092028".first_bytes(at + 1)}", Ending.click))
  var rng = random.new(u64(Int(dated))), outcomes = Set<Bool>()
  for round in 0..10 {
    parts = [
      ["02", "04", "11", "^>", "<>", ">"][rng.below(6)],
      ["05", "29", "31", "^>", "0>", ">"][rng.below(6)],
      ["", "", "2028", "^", "27", "20277"][rng.below(6)],
    ]
    entries.push((parts.join(""), if round % 2 == 0 { :enter } else { :click }))
  }

  for (keys, ending) in entries {
    (before, shown) = (saved_job(tab), tab.value(dated.field))
    type_date(tab, dated.field, keys)
    expect saved_job(tab) == before and named_in_notices(tab) == []

    typed = tab.value(dated.field)
    end_entry(tab, ending, clicked: sheet_button)
    outcome = (saved_job(tab), tab.value(dated.field), named_in_notices(tab))
    wanted = entered(before, dated, typed)
    if wanted is some(inquiry) {
      expect outcome == (inquiry, typed, [])
    } else {
      expect outcome == (before, shown, [dated.named])
    }

    outcomes.add(wanted is none)
  }

  expect outcomes.size == 2
}

test "a date that's picked after some typing is taken at once" {
  set_time_limit(120s)
  tab = open_late_order()
  type_date(tab, "Sewing starts", "0411")
  if each(true, false) {
    tab.press("space")
  } else {
    tab.point_at("Sewing starts", tab.bounding_box("Sewing starts").width - 18.0, 16.0)
    tab.pointer_down()
    tab.pointer_up()
  }

  wait(1s)
  for key in ["right", "enter"] { tab.press(key) }
  wait(1s)
  expect timing(tab)[1] == "The order is 13 working days late."
}

test "a field that's left doesn't take back another tab's date, and a refusal doesn't either" {
  set_time_limit(120s)
  (first, second) = (open_late_order(), open_order())
  type_date(first, "Sewing starts", each(">", "0431"))
  enter(second, "Sewing starts", "2027-04-12")
  first.click("Style name")
  for tab in [first, second] { expect tab.value("Sewing starts") == "2027-04-12" }
}
