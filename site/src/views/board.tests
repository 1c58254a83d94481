import test_tabs { BrowserTab, css, open_tab }
import ../rules/balance { balance }
import ../rules/samples { drawn_style, job_for }
import ../rules/style { PocketShape, Pockets, Style }
import ./steps {
  effect_of, enter, enter_time, fusing, minutes_per_shirt, open_job, shirts_a_day, toggle,
  working_days,
}

with test_tabs

fn open_board() -> BrowserTab {
  tab = open_tab("/")
  tab.resize(1440, 2200)
  tab
}

fn drag(tab: BrowserTab, operation: Str, onto: Str) {
  tab.drag(css(".operation > span", text: operation), css(".operation > span", text: onto))
}

fn operations_at(tab: BrowserTab, station: Int) -> List<Text> {
  tab.texts(css("[aria-label='Station {station}'] .operation > span"))
}

test "the cards list every operation once, with each station's crew and pace" {
  tab = open_tab("/")
  names = tab.texts(css(".operation > span"))
  expect names.size == 45 and Set.of(names).size == 45
  expect tab.texts(css(".operation.new")).size == 4
  expect operations_at(tab, 9) == ["Mark pocket", "Level second pocket"]
  expect tab.texts(css(".workstation.slowest header small")) == ["5 operators · 37.2 s"]
}

test "a move that keeps the rules is kept, for that style and through a reload" {
  tab = open_board()
  drag(tab, "Sew label to yoke", "Topstitch collar")
  expect operations_at(tab, 6).has("Sew label to yoke") and operations_at(tab, 10).size == 3
  expect tab.is_visible("Line arranged by hand")

  tab.click("One pocket")
  expect not tab.is_visible("Line arranged by hand")
  tab.click("Two pockets")
  tab.reload()
  expect operations_at(tab, 6).has("Sew label to yoke")
}

test "a move that breaks a rule is refused, and says why" {
  tab = open_board()
  before = tab.texts(css(".operation > span"))
  drag(tab, "Join yoke to back", "Topstitch collar")
  expect tab.is_visible("“Join yoke to back” can’t come before “Sew label to yoke”.")
  drag(tab, "Hem pocket", "Turn and press collar")
  expect tab.is_visible("“Hem pocket” can’t be done at this station’s iron.")
  expect tab.texts(css(".operation > span")) == before
    and not tab.is_visible("Line arranged by hand")
}

test "a split changes the promise, and can be discarded and brought back" {
  tab = open_tab("/")
  tab.click("Split station 13")
  expect operations_at(tab, 14) == ["Hem bottom"]

  // The 138 seconds that stay need four operators and the hem two, which is one more than before.
  // The cheapest to spare is at the last station, whose 85 seconds then take 42.5 a shirt.
  expect tab.texts(css(".arranged"))
    == ["Arranged by hand, it makes 525 a day. The automatic line makes 600."]
  tab.click("Balance automatically")
  expect shirts_a_day(tab) == "600"
  tab.click("Undo")
  expect shirts_a_day(tab) == "525"
}

test "an arrangement is set aside when the factory no longer has its machines" {
  tab = open_tab("/")
  tab.click("Split station 1")
  tab.click("Split station 1")
  expect tab.is_visible("It needs 3 fusing machines, and the factory has 2.")

  tab.click("Factory")
  tab.click("Fusing press: one fewer")
  expect tab.has_text(css(".arranged"), "Your own arrangement no longer fits the factory")
  expect operations_at(tab, 1).size == 4
}

test "an operation lands where it's dropped, so it can follow one that it depends on" {
  tab = open_board()
  drag(tab, "Hem pocket", "Hem second pocket")
  expect operations_at(tab, 3) == ["Runstitch cuffs", "Hem second pocket", "Hem pocket"]
}

test "a shirt with no pockets has one arrangement, whichever shape was last chosen" {
  tab = open_tab("/")
  tab.click("No pockets")
  tab.click("Split station 1")
  for choice in ["One pocket", "Flap pocket", "No pockets"] { tab.click(choice) }
  expect tab.is_visible("Line arranged by hand")
}

test "a line arranged by hand follows the entered breaks, shift, order and times" {
  tab = open_tab("/")
  tab.click("Split station 13")
  tab.click("Order")

  // The slowest station takes 42.5 seconds, and the line 28 minutes to fill at 80%.
  entries: List<(Text, Text, Text, Text)> = [
    ("Minutes of break 1", "120", "457", "27"),  // 405 minutes at 80%
    ("Shift, with breaks", "8 h", "389", "31"),  // 345 minutes
    ("Efficiency (%)", "50", "243", "50"),
    ("Shirts ordered", "2430", "243", "11"),
  ]
  for (field, text, shirts, days) in entries {
    enter(tab, field, text)
    expect shirts_a_day(tab) == shirts and working_days(tab) == days
  }

  // The automatic line's slowest takes 37.2 seconds.
  expect tab.texts(css(".arranged"))
    == ["Arranged by hand, it makes 243 a day. The automatic line makes 278."]

  // The last station now takes 84 ÷ 2 seconds.
  enter_time(tab, "inspect", "44")
  expect shirts_a_day(tab) == "246" and tab.is_visible("Line arranged by hand")
  tab.click("Sewing line")
  expect tab.texts(css("[aria-label='Station 18'] .operation > small")) == ["40 s", "44 s"]
}

test "the quote goes by its style's own arrangement, and a tile doesn't" {
  tab = open_tab("/")
  tab.click("Split station 13")
  tab.click("Make this the quote")
  tab.click("One pocket")
  expect tab.texts(css(".was"))[1] == "from 525" and tab.is_visible("Quote’s line arranged by hand")
  expect effect_of(tab, "Two pockets") == "−46 a day"
}

test "a change to the automatic line doesn't wipe out an arrangement that was set aside" {
  tab = open_tab("/")
  for button in ["Split station 13", "Split station 1", "Factory", "Fusing press: one fewer"] {
    tab.click(button)
  }

  tab.click("Split station 2")
  expect tab.is_visible("That replaced your earlier arrangement.")
  tab.click("Undo")
  tab.click("Fusing press: one more")
  expect operations_at(tab, 2) == ["Fuse front placket"]
    and operations_at(tab, 15) == ["Hem bottom"]
}

test "a factory that only another order would fit isn't told that it can't make the shirt" {
  tab = open_board()
  for button in ["One pocket", "Factory"] { tab.click(button) }
  enter(tab, "Operators", "13")
  refusal = tab.texts(css(".answer h2, .answer p"))

  // Two moves close a station, and then 13 operators do make the shirt.
  tab.click("Add 1 operator")
  drag(tab, "Hem collar band", "Topstitch collar")
  drag(tab, "Runstitch collar", "Hem cuffs")
  tab.click("Operators: one fewer")
  expect tab.value("Operators") == "13" and shirts_a_day(tab) == "90"

  // With no automatic line to compare, a tile gives what pressing it would show.
  tab.click("Shirt")
  tab.click("Two pockets")
  expect effect_of(tab, "One pocket") == "90 a day"

  expect refusal == [
    "The automatic line is too big for this factory.",
    "It needs 14 operators, and the factory has 13.",
    "Another order of work may need less. To try one, add what’s lacking, arrange the line by hand, and then put the counts back.",
  ]
}

test "an arrangement can be discarded on a shirt that had flaps before it lost its pockets" {
  tab = open_tab("/")
  for button in ["Flap pocket", "No pockets", "Split station 1"] { tab.click(button) }
  expect shirts_a_day(tab) == "620" and tab.is_visible("Line arranged by hand")
  tab.click("Balance automatically")
  expect shirts_a_day(tab) == "727" and not tab.is_visible("Line arranged by hand")
}

test "an arrangement that's in use can be discarded, whatever the style and shift" {
  set_time_limit(120s)
  (pockets, pocket_shape, has_time) = (each(Pockets.all), each(PocketShape.all), each(true, false))
  style = Style { ..drawn_style(u64(3 * Int(pockets) + Int(pocket_shape))), pockets, pocket_shape }
  var inquiry = job_for(style)
  if not has_time {
    inquiry.shift.minutes = 240
    inquiry.shift.breaks[0].minutes = 240
  }

  inquiry.arrangements[style.as_sewn()] = balance(style, inquiry.factory).stations
  tab = open_job(inquiry)
  expect tab.is_visible("Line arranged by hand")
  tab.click("Balance automatically")
  expect not tab.is_visible("Line arranged by hand") and not tab.is_visible("Balance automatically")
}

test "an arrangement that leaves no time for a shirt can be discarded" {
  tab = open_tab("/")
  for button in ["Split station 13", "Order", "Remove break 2"] { tab.click(button) }
  tab.type("Shift, with breaks", "4 h")
  entries: List<(Text, Text)> = [("Minutes of break 1", "239"), ("Efficiency (%)", "65")]
  for (field, text) in entries { enter(tab, field, text) }

  // A minute at 65% is 39 seconds. This line takes 42.5 a shirt, and the automatic one 37.2.
  expect tab.is_visible("The shift has no time for a shirt.")
  tab.click("Balance automatically")
  expect shirts_a_day(tab) == "1"
}

fn toggle_and_return(tab: BrowserTab, operations: [Text]) {
  toggle(tab, operations)
  tab.click("Sewing line")
}

test "an arrangement is set aside while a tick takes away some of its work" {
  tab = open_tab("/")
  tab.click("Split station 13")
  toggle_and_return(tab, ["Fuse collar"])
  expect tab.has_text(css(".arranged"), "was made with other work done before the line")
  expect minutes_per_shirt(tab) == "21.68" and shirts_a_day(tab) == "620"
  expect operations_at(tab, 1).size == 3

  // The second tick has to wait, and so leaves the line's work as it was.
  toggle_and_return(tab, ["Fuse collar", "Inspect"])
  expect tab.is_visible("Line arranged by hand") and shirts_a_day(tab) == "525"
}

test "a line can be arranged without the work before it, but unticking never leaves that undone" {
  tab = open_tab("/")
  toggle_and_return(tab, fusing)
  tab.click("Split station 1")
  expect tab.is_visible("Line arranged by hand") and minutes_per_shirt(tab) == "21.12"

  toggle_and_return(tab, ["Fuse cuffs"])
  expect operations_at(tab, 1) == ["Fuse cuffs"] and not tab.is_visible("Line arranged by hand")
  toggle_and_return(tab, ["Fuse cuffs"])
  expect tab.is_visible("Line arranged by hand")
}

fn set_presses(tab: BrowserTab, count: Str) {
  tab.click("Factory")
  enter(tab, "Fusing press", count)
}

const made_for_other_work = "Your own arrangement was made with other work done before the line"

test "an arrangement that's for other work says so, whether or not it would fit the factory" {
  tab = open_tab("/")
  tab.click("Split station 1")
  in_use: List<Text> = ["Arranged by hand, it makes 600 a day. The automatic line makes 600."]
  expect tab.texts(css(".arranged")) == in_use and shirts_a_day(tab) == "600"

  set_presses(tab, "1")
  expect tab.has_text(css(".arranged"), "Your own arrangement no longer fits the factory")
  expect shirts_a_day(tab) == "485"

  toggle_and_return(tab, ["Sew label to yoke"])
  expect tab.has_text(css(".arranged"), made_for_other_work)
  expect minutes_per_shirt(tab) == "21.58" and shirts_a_day(tab) == "485"

  set_presses(tab, "2")
  expect tab.has_text(css(".arranged"), made_for_other_work) and shirts_a_day(tab) == "600"

  toggle_and_return(tab, ["Sew label to yoke"])
  expect tab.texts(css(".arranged")) == in_use and tab.is_visible("Line arranged by hand")
}

test "a change to the automatic line doesn't wipe out an arrangement that's for other work" {
  tab = open_tab("/")
  tab.click("Split station 1")
  toggle_and_return(tab, ["Sew label to yoke"])
  tab.click("Split station 2")
  expect tab.is_visible("That replaced your earlier arrangement.") and shirts_a_day(tab) == "548"

  tab.click("Undo")
  expect not tab.is_visible("Line arranged by hand") and shirts_a_day(tab) == "600"

  toggle_and_return(tab, ["Sew label to yoke"])
  expect tab.is_visible("Line arranged by hand") and operations_at(tab, 2) == ["Fuse front placket"]
  expect minutes_per_shirt(tab) == "21.88" and shirts_a_day(tab) == "600"
}
