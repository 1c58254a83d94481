// The ticks for work that's done before the line, and the figures that follow them.
import test_tabs { BrowserTab, css, open_blank_tab, open_tab, wait }
import ../rules/operation { operations_for }
import ../rules/samples { job_for }
import ../rules/style { Style }
import ./steps {
  box_for, effect_of, enter, figures, fusing, minutes_per_shirt, open_job, open_on, open_order,
  shirts_a_day, tick_count, toggle,
}

with test_tabs

const with_fusing_ticked: List<Text> = ["21.12", "637", "19", "$1.190"]

fn stations(tab: BrowserTab) -> List<Text> { tab.texts(css("tbody td:nth-child(5)")) }

test "a tick takes its work off this line and the quote's, until it's unticked" {
  tab = open_on("Operation times")
  unticked = tab.screen()
  expect minutes_per_shirt(tab) == "21.88" and shirts_a_day(tab) == "600" and tick_count(tab) == 0

  toggle(tab, ["Fuse collar"])
  expect figures(tab) == ["21.68", "620", "20", "$1.223"]
  expect tab.texts(css(".was")) == ["from 20.12", "from 656", "from 19", "from $1.156"]
  expect stations(tab)[..2] == ["before", "1"] and stations(tab).size == 45

  toggle(tab, ["Fuse collar"])
  expect tab.screen() == unticked
}

test "with the fusing done before the line, the answer, the tiles and the line follow" {
  tab = open_tab("/")
  toggle(tab, fusing)
  expect figures(tab) == with_fusing_ticked
  expect tab.texts(css(".was")) == ["from 19.55", "from 697", "from 18", "from $1.088"]
  expect tab.is_visible("A second pocket adds 10.2¢ a shirt.")
  expect effect_of(tab, "One pocket") == "+60 a day"
    and effect_of(tab, "Flap pocket") == "−70 a day"

  tab.click("Sewing line")
  on_line = tab.texts(css(".operation > span"))
  expect on_line.size == 41 and not on_line.any(it => fusing.has(it))
  offer = tab.texts(css(".advice"))[0]
  tab.click(offer)
  expect offer.ends_with(" for {shirts_a_day(tab)} a day") and shirts_a_day(tab) != "637"
}

test "a factory with no fusing press can make the shirt once the fusing is ticked" {
  tab = open_on("Factory")
  enter(tab, "Fusing press", "0")
  expect tab.is_visible("The factory can’t make this shirt.") and tab.is_visible(css(".no-figures"))
  toggle(tab, fusing)
  expect figures(tab) == with_fusing_ticked

  toggle(tab, ["Fuse cuffs"])
  expect tab.texts(css(".answer :is(h2, p)")) == [
    "The factory can’t make this shirt.",
    "It needs 1 fusing machine, and the factory has none.",
  ]
  expect stations(tab)[..4] == ["before", "before", "—", "before"]
  expect stations(tab)[4..] == List<Text>.filled(41, "—")
  tab.click("Shirt")
  expect effect_of(tab, "Short sleeves") == "787 a day"
  toggle(tab, ["Fuse cuffs"])
  expect shirts_a_day(tab) == "637"
}

test "the table keeps its search and its focus while the line comes and goes" {
  tab = open_on("Factory")
  enter(tab, "Fusing press", "0")
  toggle(tab, fusing)
  tab.type(css("input[type=search]"), "fuse")
  for figure_count in [0, 4] {
    tab.click(box_for("Fuse cuffs"))
    expect figures(tab).size == figure_count and stations(tab).size == 4
    expect tab.is_focused(box_for("Fuse cuffs"))
  }
}

test "the ticks can be reached with too few operators, or no time for a shirt" {
  var inquiry = job_for(Style {})
  if each(false, true) {
    inquiry.factory.operators = 5
  } else {
    inquiry.shift.minutes = 240
    inquiry.shift.breaks[0].minutes = 240
  }

  tab = open_job(inquiry)
  toggle(tab, ["Sew label to yoke"])
  expect figures(tab) == [] and stations(tab).size == 41 and stations(tab)[22] == "before"
}

fn open_all_ticked() -> BrowserTab {
  var inquiry = job_for(Style {})
  inquiry.factory.ticked = Set.of(operations_for(Style {}))
  open_job(inquiry)
}

test "a style whose work is all ticked has no figures, and the page says why" {
  tab = open_all_ticked()
  expect tab.texts(css(".answer h2")) == ["No work is left for the line."] and figures(tab) == []
  tab.click("Two pockets")
  expect figures(tab).size == 4 and effect_of(tab, "One pocket") == "no work"
  expect tab.has_text(css(".answer"), "The quoted style leaves no work for the line")

  // The six work tables can each inspect a shirt in 45 seconds.
  tab.click("One pocket")
  toggle(tab, ["Inspect"])
  expect minutes_per_shirt(tab) == "0.75" and shirts_a_day(tab) == "2,976"
}

test "a line can be one operator at one station" {
  tab = open_all_ticked()
  toggle(tab, ["Inspect"])
  tab.click("Factory")
  enter(tab, "Operators", "1")
  tab.click("Sewing line")
  expect tab.texts(css(".staffing")) == ["Seconds a shirt at 1 station, with 1 operator."]
  expect tab.texts(css(".advice")) == ["Add 1 operator for 992 a day"]
  tab.click("Style sheet")
  expect tab.has_text(css(".working"), "for 1 operator at $18.00 a day")
}

test "a time of yours outlasts a tick, and the ticks outlast a reset of the times" {
  tab = open_on("Operation times")
  enter(tab, "Seconds to fuse cuffs", "40")
  toggle(tab, fusing)
  expect figures(tab) == with_fusing_ticked

  toggle(tab, ["Fuse cuffs"])
  expect tab.value("Seconds to fuse cuffs") == "40"
  expect minutes_per_shirt(tab) == "21.78" and shirts_a_day(tab) == "600"
  tab.click("Reset 1 time of your own")
  expect tick_count(tab) == 3 and minutes_per_shirt(tab) == "21.35" and shirts_a_day(tab) == "620"
}

test "the due date and the offer of operators follow the ticks" {
  tab = open_order()
  enter(tab, "Sewing due", "2027-03-21")
  expect tab.texts(css(".answer .due b")) == ["The order is 3 working days late."]
  expect tab.is_visible("Add 5 operators to meet the date")

  toggle(tab, fusing)
  expect tab.texts(css(".answer .due b")) == ["The order is 1 working day late."]
  expect tab.has_text(css(".answer .due"), "with 11,429 shirts sewn by then")
  expect tab.is_visible("The quote would be on time.")
  tab.click("Add 3 operators to meet the date")
  expect shirts_a_day(tab) == "697"
  expect tab.is_visible("The order is on time, with no working days to spare.")
}

test "the ticks outlast a reload, and go and come back with the job" {
  tab = open_tab("/")
  toggle(tab, fusing)
  tab.reload()
  tab.click("Operation times")
  expect fusing.all(it => tab.is_checked(box_for(it))) and shirts_a_day(tab) == "637"

  tab.click("Start over")
  expect tick_count(tab) == 0 and shirts_a_day(tab) == "600"
  tab.click("Undo")
  expect fusing.all(it => tab.is_checked(box_for(it))) and shirts_a_day(tab) == "637"
}

test "two tabs keep each other's ticks" {
  (first, second) = (open_tab("/"), open_tab("/"))
  for at, operation in fusing {
    toggle(if at % 2 == 0 { first } else { second }, [operation])
  }

  for tab in [first, second] {
    expect tick_count(tab) == 4 and figures(tab) == with_fusing_ticked
  }
}

test "ticked work stays on the line while what it waits for does, and its row says so" {
  tab = open_tab("/")
  toggle(tab, ["Join yoke to back"])
  note = "Still on the line, as it waits for “Sew label to yoke”."
  expect minutes_per_shirt(tab) == "21.88" and shirts_a_day(tab) == "600"
  expect not stations(tab).has("before")
  expect tab.texts(css(".waiting")) == [note]

  // The two take 18 and 34 seconds.
  toggle(tab, ["Sew label to yoke"])
  expect minutes_per_shirt(tab) == "21.02" and stations(tab)[26..28] == ["before", "before"]
  expect tab.count(css(".waiting")) == 0

  toggle(tab, ["Sew label to yoke"])
  expect minutes_per_shirt(tab) == "21.88" and shirts_a_day(tab) == "600"
  expect tab.texts(css(".waiting")) == [note]
}

test "a tick that counts in one style can have to wait in another" {
  tab = open_tab("/")
  toggle(tab, ["Hem pocket"])
  expect stations(tab).count(it => it == "before") == 1
  tab.click("Pleated pocket")
  expect not stations(tab).has("before") and tab.is_checked(box_for("Hem pocket"))
  expect tab.texts(css(".waiting")) == ["Still on the line, as it waits for “Pleat pocket”."]
}

test "on a phone each tick has its words, and is large enough for a finger" {
  tab = open_blank_tab()
  tab.add_touch_screen()
  tab.resize(360, 740)
  tab.visit("/")
  tab.click("Operation times")
  boxes = tab.bounding_boxes(css(".tick"))
  expect boxes.size == 45
  expect boxes.all(it => it.height >= 44.0 and it.width >= 150.0 and it.x + it.width <= 360.0)

  // Each is scrolled to the same place, where a second tap at once would be taken for a slip.
  for row in [1, 2, 3, 4, 7, 44] {
    tab.tap(css("tbody tr:nth-child({row}) .tick span"))
    wait(1s)
  }

  expect stations(tab).count(it => it == "before") == 5
  expect tab.is_visible(css(".waiting")) and not tab.overflows_horizontally(css("html"))
}

test "on a phone a tick stays under the finger when it makes or loses the line" {
  tab = open_tab("/")
  tab.resize(360, 740)
  tab.click("Factory")
  enter(tab, "Fusing press", "0")
  toggle(tab, fusing)
  box = box_for("Fuse front placket")
  top = tab.bounding_box(box).y
  for figure_count in [0, 4] {
    tab.click(box)
    expect figures(tab).size == figure_count and (tab.bounding_box(box).y - top).abs() < 2.0
  }
}
