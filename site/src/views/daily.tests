import test_tabs { BrowserTab, css }
import ../rules/operation { Operation }
import ../rules/samples { ample_factory, job_for, march }
import ../rules/style { Style }
import ../rules/workdays { add_holiday }
import ./steps { enter, enter_holiday, enter_learning, open_order, store_job, working_days }

with test_tabs

// Each row's cells, without the year 2027.
fn plan_rows(tab: BrowserTab) -> List<Text> {
  cells = tab.texts(css(".plan tbody td"))
  notes = tab.texts(css(".plan tbody td[colspan]"))
  var rows = List<Text>(), at = 0
  while at < cells.size {
    width = if notes.has(cells[at]) { 1 } else { 3 }
    rows.push(cells[at..at + width].join(" | ").replace(", 2027", ""))
    at += width
  }

  rows
}

test "the plan has each working day's shirts, and the total so far" {
  rows = plan_rows(open_order())
  expect rows.size == 21 and rows[..2] == ["Mar 1 | 563 | 563", "Mar 2 | 600 | 1,163"]
  expect rows[3..5] == ["Mar 4 | 600 | 2,363", "Mar 6 | 600 | 2,963"]
  expect rows[19..] == ["Mar 23 | 600 | 11,963", "Mar 24 | 37 | 12,000"]
}

test "the plan names a holiday that falls among its rows, and no other" {
  tab = open_order()
  enter_holiday(tab, "Eid", "2027-03-08", "2027-03-14")
  enter_holiday(tab, "New Year", "2027-04-14", "2027-04-14")
  rows = plan_rows(tab)
  expect rows.size == 22
  expect rows[5..8] == ["Mar 7 | 600 | 3,563", "Eid (Mar 8 to Mar 14)", "Mar 15 | 600 | 4,163"]

  enter(tab, "Sewing starts", "2027-03-09")
  expect plan_rows(tab).size == 21 and plan_rows(tab)[0] == "Mar 15 | 563 | 563"
}

test "the plan marks the learning days" {
  tab = open_order()
  enter_learning(tab, ["40", "60", "80"])
  rows = plan_rows(tab)
  expect rows[..4] == [
    "Mar 1 learning, 40% | 203 | 203",
    "Mar 2 learning, 60% | 360 | 563",
    "Mar 3 learning, 80% | 480 | 1,043",
    "Mar 4 | 600 | 1,643",
  ]
  expect rows[21..] == ["Mar 25 | 157 | 12,000"]

  enter(tab, "Shirts ordered", "500")
  expect plan_rows(tab) == ["Mar 1 learning, 40% | 203 | 203", "Mar 2 learning, 60% | 297 | 500"]
}

test "the plan shows where the due date falls, even before its first day or after its last" {
  tab = open_order()
  enter(tab, "Sewing due", "2027-03-22")
  expect plan_rows(tab)[18..20] == ["Mar 22 | 600 | 11,363", "Sewing due on Mar 22"]
  enter(tab, "Sewing due", "2027-02-27")
  expect plan_rows(tab)[0] == "Sewing due on Feb 27"
  enter(tab, "Sewing due", "2027-03-26")
  expect plan_rows(tab)[21..] == ["Sewing due on Mar 26"]
}

test "learning days are working days, and so wait out a holiday" {
  tab = open_order()
  enter(tab, "Sewing starts", "2027-03-06")
  enter_holiday(tab, "Eid", "2027-03-08", "2027-03-14")
  enter_learning(tab, ["40", "60", "80"])
  expect plan_rows(tab)[..4] == [
    "Mar 6 learning, 40% | 203 | 203",
    "Mar 7 learning, 60% | 360 | 563",
    "Eid (Mar 8 to Mar 14)",
    "Mar 15 learning, 80% | 480 | 1,043",
  ]
}

test "the largest order's plan has its first 60 days and its last" {
  tab = open_order()
  enter(tab, "Shirts ordered", "1,000,000")
  expect working_days(tab) == "1,667"
  expect plan_rows(tab)[59..]
    == ["May 9 | 600 | 35,963", "1,606 working days are left out", "Jun 26, 2032 | 437 | 1,000,000"]
}

test "the longest plan fits a phone with the Order tab, and is printed whole" {
  var inquiry = job_for(Style {})
  inquiry.order.quantity = 1_000_000
  inquiry.order.due = march(22)
  inquiry.order.learning = List.filled(10, 100)
  for day in 2..22 {
    add_holiday(edit inquiry.order.holidays, "Eid".repeat(day * 2), march(day), march(day))
  }

  tab = open_order()
  store_job(tab, inquiry)

  tab.resize(360, 740)
  expect ["html", ".plan", ".sheet"].all(it => not tab.overflows_horizontally(css(it)))

  tab.resize(720, 1000)
  tab.set_printing(true)
  boxes = tab.bounding_boxes(css(".plan tbody tr"))
  expect boxes.size == 83 and boxes.all(it => it.height > 0.0 and it.x + it.width <= 720.0)
  expect tab.is_visible(css(".sheet .due"))
}

test "the largest order is counted in full on the fastest line and on the slowest" {
  var inquiry = job_for(Style {})
  inquiry.order.quantity = 1_000_000
  inquiry.order.day_rate = 1000
  inquiry.order.due = march(2)
  inquiry.order.learning = List.filled(10, 10)
  tab = open_order()

  var fastest = copy inquiry
  fastest.factory = ample_factory()
  for operation in Operation.all { fastest.factory.set_seconds(operation, operation.machine, 1) }
  store_job(tab, fastest)

  // 1,000,000 ÷ 106,020 + 1 ÷ 465 + 9 is 18.43433 days, at $200,000 a day.
  expect tab.texts(css(".facts dd"))[3..]
    == ["106,020", "19", "Mar 1, 2027 to Mar 22, 2027", "$3.687", "$3,686,867"]
  expect plan_rows(tab)[19..] == ["Mar 22 | 46,048 | 1,000,000"]

  // A day of one minute makes one shirt. Filling takes 26 of them, and learning loses 9.
  inquiry.shift.minutes = 240
  inquiry.shift.breaks[0].minutes = 224
  store_job(tab, inquiry)
  expect tab.is_visible("The order is 1,000,033 working days late.")
  expect tab.has_text(
    css(".sheet .due"),
    "The latest start that meets the date is before the year 1.",
  )
  expect plan_rows(tab)[60..]
    == ["May 9 | 1 | 25", "999,974 working days are left out", "Jun 30, 5221 | 1 | 1,000,000"]
}
