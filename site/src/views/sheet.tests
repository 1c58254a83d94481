import csv
import random
import test_tabs { BrowserTab, css, open_tab, wait }
import ../rules/inquiry { Job }
import ../rules/machine { Machine }
import ../rules/operation { Operation, Seconds }
import ../rules/samples { drawn_style, job_for }
import ../rules/style { Style }
import ./steps {
  days_and_cost, enter, enter_holiday, enter_learning, enter_time, fact, fusing, minutes_per_shirt,
  open_job, open_on, open_order, sewing_dates, shirts_a_day, store_job, toggle,
}

with test_tabs

fn open_sheet() -> BrowserTab {
  tab = open_on("Order")
  tab.type("Sewing starts", "2027-01-09")
  tab.click("See the style sheet")
  tab
}

test "the sheet has the order's figures, and shows how they're worked out" {
  tab = open_sheet()
  expect tab.texts(css(".facts dd")) == [
    "12,000 shirts",
    "21.88",
    "42",
    "600",
    "21",
    "Jan 9, 2027 to Feb 1, 2027",
    "$1.264",
    "$15,166",
  ]
  expect tab.texts(css(".working li")) == [
    "The shift is 9 h. That’s 7 h 45 min of sewing and 1 h 15 min of breaks.",
    "The slowest station finishes a shirt every 37.2 s. At 80% efficiency, that’s 600 a day.",
    "The line takes 28 min to fill, and then makes 12,000 shirts, in 21 working days all told. Fridays are off, and public holidays aren’t counted.",
    "The order keeps the line for 20.061 working days. The cost is that time for 42 operators at $18.00 a day. It leaves out cloth, trims, cutting, pressing and packing.",
  ]
  expect tab.has_text(
    css(".against-quote"),
    "A second pocket adds 9.0¢ a shirt. One pocket → Two pockets.",
  )
}

test "the sheet lists the machines that are needed, and no others" {
  rows = open_sheet().texts(css(".machines tbody td")).chunks(3).map(cells => cells.join(" "))
  expect rows == [
    "Lockstitch 24 32", "Feed-off-the-arm 2 2", "Placket machine 1 1", "Buttonhole 2 4",
    "Button sewer 2 3", "Fusing press 2 2", "Iron 4 6", "Work table 5 6",
  ]
}

test "the sheet lists every station, and marks the slowest" {
  tab = open_sheet()
  expect tab.count(css(".stations tbody tr")) == 17
  expect tab.texts(css(".stations tr:has(.slowest) td")) == [
    "13",
    "Lockstitch",
    "Set collar · Close collar · Set cuffs · Hem bottom",
    "5",
    "37.2 s, slowest",
  ]
}

test "the sheet takes the style's name, or does without" {
  tab = open_sheet()
  tab.type("Style name", "Safari")
  expect tab.texts(css(".sheet h2")) == ["Safari"]
  tab.type("Style name", " ")
  expect tab.texts(css(".sheet h2")) == ["Untitled shirt"]
}

data Downloaded { name: Text, seconds: Int }

Downloaded is csv.Csv {
  name as "Operation"
  seconds as "Seconds"
}

test "the download has every operation, and its times add up to the shirt's" {
  tab = open_sheet()
  tab.click("Operations as CSV")
  rows = csv.decode<Downloaded>(tab.downloads()[0].text(), ',')
  expect rows.size == 45 and rows.sum(row => row.seconds) == 1313
  expect rows[0].name == "Fuse collar" and rows[44].name == "Inspect"
}

test "sewing that's due to start on a Friday starts on Saturday" {
  tab = open_sheet()
  enter(tab, "Sewing starts", "2027-01-08")
  expect sewing_dates(tab) == "Jan 9, 2027 to Feb 1, 2027"
}

test "a long line isn't cut off at the end of a table's page" {
  tab = open_tab("/")
  for station in [13, 13, 13, 11, 11, 11, 10, 10, 10, 7] { tab.click("Split station {station}") }
  tab.click("See the style sheet")
  expect tab.count(css(".stations tbody tr")) == 27
}

test "an operator with no station isn't counted at one, but is in the cost" {
  tab = open_sheet()
  tab.click("Shirt")
  tab.click("Camp collar")
  tab.click("Short sleeves")
  expect fact(tab, "Operators at stations") == "41"
  expect tab.has_text(css(".working"), "for 42 operators")
}

test "a buyer isn't told that a second pocket costs what a slow arrangement does" {
  tab = open_tab("/")
  tab.click("Split station 13")
  tab.click("See the style sheet")

  // On automatic lines the pocket adds 9.0¢. The split accounts for the rest.
  expect tab.texts(css(".against-quote")) == [
    "This version adds 27.0¢ a shirt. One pocket → Two pockets. It takes 1.56 minutes more work, and the line loses 121 shirts a day. The order ends 4 working days later and costs $3,240 more. This line was arranged by hand, which may account for some of that.",
  ]
}

// A test's clock starts on Monday, March 1.
test "a page that was left open doesn't have the sewing start in the past" {
  set_time_limit(120s)
  tab = open_tab("/")
  tab.click("See the style sheet")
  expect sewing_dates(tab) == "Mar 1, 2027 to Mar 24, 2027"
  wait(72h)
  expect sewing_dates(tab) == "Mar 4, 2027 to Mar 28, 2027"
}

test "the sheet says how much of the last day the cost is for" {
  tab = open_sheet()
  enter(tab, "Shirts ordered", "300")

  // 300 ÷ 600 + 28 ÷ 465 is 0.5602 of a day, and a whole day would cost 42 × $18 = $756.
  expect fact(tab, "Working days") == "1" and fact(tab, "Sewing cost of the order") == "$424"
  expect tab.has_text(css(".working"), "The order keeps the line for 0.561 working days")
}

test "the sheet is all that's printed, and it fits the width of a page" {
  tab = open_sheet()
  tab.click("Start over")
  others = [css(".inputs"), css(".masthead"), css(".overview"), "Print", "Sewing line", "Undo"]
  expect others.all(it => tab.is_visible(it))

  tab.resize(720, 1000)
  tab.set_printing(true)
  expect others.filter(it => tab.is_visible(it)) == []
  expect tab.is_visible(css(".sheet .examples"))
  boxes = tab.bounding_boxes(css(".sheet :is(table, dd, li, svg.sketch)"))
  expect boxes.size > 10 and boxes.all(it => it.x >= 0.0 and it.x + it.width <= 720.0)
}

fn enter_times(tab: BrowserTab, times: [(Str, Str)]) {
  for (work, seconds) in times { enter_time(tab, work, seconds) }
  tab.click("Style sheet")
}

test "the sheet says how many of its times are examples" {
  tab = open_sheet()
  expect tab.texts(css(".sheet .examples"))
    == ["For this line’s operations, 45 of 45 times are examples, and not the factory’s own."]

  enter_times(tab, [("hem pocket", "15"), ("set second pocket", "50")])
  expect tab.has_text(css(".examples"), " 43 of 45 ") and fact(tab, "Minutes per shirt") == "22.03"
  tab.click("Shirt")
  tab.click("One pocket")
  expect tab.has_text(css(".examples"), " 40 of 41 ")

  // This time is for the feed-off-the-arm machine, and sends its work to a lockstitch one.
  tab.click("Start over")
  enter_times(tab, [("fell side seams", "480")])
  expect tab.has_text(css(".examples"), " 45 of 45 ")
}

fn work_for(style: Style, inquiry: Job) -> List<(Operation, Machine)> {
  estimate = inquiry.outcome(style).estimate() else panic("the factory can make every style")
  estimate.line.stations.flat_map(station => station.operations.map(it => (it, station.machine)))
}

test "the sheet owns up to every example time that it rests on, the quote's included" {
  set_time_limit(120s)
  (seed, is_style_measured) = (u64(each(0..12)), each(false, true))
  (style, quoted) = (drawn_style(seed), drawn_style(seed + 100))
  var inquiry = Job { ..job_for(style), quoted }, rng = random.new(seed)
  var measured = Set<(Operation, Machine)>()
  for operation in Operation.all {
    for machine in Machine.all {
      example = operation.seconds_on(machine) else continue
      if (is_style_measured and style.has(operation.detail)) or rng.below(4) > 0 {
        // The long time sends the work to another machine, if there is one.
        seconds = example + if rng.below(8) == 0 { 400 } else { 1 }
        inquiry.factory.own_times[(operation, machine)] = Seconds(seconds)
        measured.add((operation, machine))
      } else if rng.below(2) == 0 {
        inquiry.factory.own_times[(operation, machine)] = example
      }
    }
  }

  tab = open_job(inquiry)
  tab.click("Style sheet")
  said = tab.texts(css(".sheet .examples"))

  work = work_for(style, inquiry)
  examples = work.count(it => not measured.has(it))
  others = work_for(quoted, inquiry).count(it => not measured.has(it) and not work.has(it))
  var due = List<Text>()
  if examples > 0 { due.push(" {examples} of {work.size} times ") }
  if others > 0 { due.push(" {others} example time") }
  expect said.size == due.size
  for at, words in due { expect said[at].contains(words) }
}

fn listed_before(tab: BrowserTab) -> List<Text> {
  tab.click("Style sheet")
  tab.texts(css(".sheet .before li"))
}

test "the sheet lists work that's done before the line only while there is some" {
  tab = open_order()
  expect not tab.has_text(css(".sheet"), "before the line")
  toggle(tab, ["Fuse collar"])
  expect listed_before(tab) == ["Fuse collar"] and tab.has_text(css(".sheet"), "before the line")

  // The second tick has to wait for the first, which is taken back.
  toggle(tab, ["Runstitch collar", "Fuse collar"])
  expect listed_before(tab) == [] and not tab.has_text(css(".sheet"), "before the line")
}

data Stationed { name: Text, station: Text }

Stationed is csv.Csv {
  name as "Operation"
  station as "Station"
}

test "the sheet and the download leave the fusing out of the line, and name it" {
  tab = open_order()
  toggle(tab, fusing)
  expect listed_before(tab) == fusing
  expect tab.texts(css(".before p")) == ["The minutes per shirt and the cost leave this work out."]
  expect tab.texts(css(".facts dd"))[1..]
    == ["21.12", "42", "637", "19", "Mar 1, 2027 to Mar 22, 2027", "$1.190", "$14,286"]
  expect tab.has_text(css(".working"), "The line takes 27 min to fill")
  expect tab.texts(css(".daily tbody td"))[..3] == ["Mar 1, 2027", "600", "600"]
  expect not tab.has_text(css(".machines"), "Fusing") and not tab.has_text(css(".stations"), "Fus")
  expect tab.has_text(css(".examples"), " 41 of 41 times are examples")

  tab.click("Operations as CSV")
  rows = csv.decode<Stationed>(tab.downloads()[0].text(), ',')
  expect rows.size == 45
  expect rows.filter(it => it.station == "before").map(it => it.name) == fusing
}

test "the sheet lists just this style's work before the line" {
  tab = open_tab("/")
  five = fusing + ["Sew label to yoke"]
  toggle(tab, five)
  expect minutes_per_shirt(tab) == "20.82" and shirts_a_day(tab) == "637"
  expect tab.texts(css(".was"))[1] == "from 720"

  for tile in ["Plain front", "Short sleeves"] { tab.click(tile) }
  expect minutes_per_shirt(tab) == "16.62" and shirts_a_day(tab) == "787"
  expect listed_before(tab) == ["Fuse collar", "Fuse collar band", "Sew label to yoke"]

  for tile in ["Box placket", "Barrel cuffs"] { tab.click(tile) }
  expect listed_before(tab) == five
}

test "the longest list of work before the line is above the workstations, on a phone and on paper" {
  style = Style { collar: :button_down, cuffs: :two_button, pockets: :two, pocket_shape: :flap }
  var inquiry = job_for(style)
  inquiry.factory.ticked = Set.of(Operation.all.filter(it => it != :inspect))
  tab = open_order()
  store_job(tab, inquiry)
  for (width, is_printing) in [(360, false), (720, true)] {
    tab.resize(width, 1000)
    tab.set_printing(is_printing)
    top = tab.bounding_box(css(".stations")).y
    boxes = tab.bounding_boxes(css(".before :is(li, p)"))
    expect boxes.size == 59
    expect boxes.all(it => it.height > 0.0 and it.y < top and it.x + it.width <= F64(width))
  }
}

test "the sheet for one shirt, one holiday and one learning day has each in the singular" {
  tab = open_order()
  enter(tab, "Sewing starts", "2027-03-01")
  enter_holiday(tab, "Eid", "2027-03-01", "2027-03-01")
  enter(tab, "Shirts ordered", "1")
  enter_learning(tab, ["50"])
  expect fact(tab, "Order") == "1 shirt"
  expect days_and_cost(tab) == ["1", "Mar 2, 2027 to Mar 2, 2027", "$93.570", "$94"]
  for words in [
    "makes 1 shirt, in 1 working day all told.",
    "Fridays are off, and so is Eid (Mar 1, 2027).",
    "At full pace that would take 0.062 days.",
    "its first day does 50% of a full day’s work",
    "That adds 0.062 days",
    "The order keeps the line for 0.124 working days.",
  ] {
    expect tab.has_text(css(".working"), words)
  }
}
