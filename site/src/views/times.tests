import test_tabs { BrowserTab, css, open_tab }
import ../rules/machine { Machine }
import ../rules/operation { operations_for }
import ./steps { enter, minutes_per_shirt, open_on, saved_job, shirts_a_day, store_job, toggle }

with test_tabs

fn times_for(search: Str) -> BrowserTab {
  tab = open_on("Operation times")
  tab.type(css("input[type=search]"), search)
  tab
}

test "a row gives an operation's step, machine, station and what it waits for" {
  tab = times_for("set second pocket")

  // Steps 15 and 24 crease it and level it.
  expect tab.texts(css("tbody td"))[..6]
    == ["Set second pocket new", "26", "Second pocket", "Lockstitch", "10", "15, 24"]
  expect tab.value("Seconds to set second pocket") == "44"
}

test "a factory's own time changes the figures, until it's reset" {
  tab = times_for("hem bottom")
  enter(tab, "Seconds to hem bottom", "36")

  // That station now takes 174 ÷ 5 seconds, so the slowest is one that takes 36.
  expect minutes_per_shirt(tab) == "21.68" and shirts_a_day(tab) == "620"
  tab.click("Reset Hem bottom to 48 seconds")
  expect minutes_per_shirt(tab) == "21.88" and shirts_a_day(tab) == "600"
  expect tab.value("Seconds to hem bottom") == "48"
}

test "a time can be reset even after it has sent the work to another machine" {
  tab = times_for("fell side")
  enter(tab, "Seconds to fell side seams", "600")
  expect tab.value("Seconds to fell side seams") == "108"
    and tab.has_text(css("tbody"), "Lockstitch")
  tab.click("Reset 1 time of your own")
  expect tab.value("Seconds to fell side seams") == "50"
  tab.click("Undo")
  expect tab.value("Seconds to fell side seams") == "108"
}

test "every operation is listed, and the table fits a laptop's screen" {
  tab = times_for("")
  tab.resize(1280, 720)
  expect tab.count(css("tbody tr")) == 45
  expect not tab.overflows_horizontally(css(".panel :has(> table)"))
}

test "a mistyped time that sends the work to another machine can be mended by itself" {
  tab = times_for("")
  enter(tab, "Seconds to inspect", "44")
  enter(tab, "Seconds to fell side seams", "480")
  expect tab.value("Seconds to fell side seams") == "108"

  enter(tab, "Seconds to fell side seams (Feed-off-the-arm)", "48")
  expect tab.value("Seconds to fell side seams") == "48" and tab.value("Seconds to inspect") == "44"
  expect tab.count(css(".unused")) == 0
}

test "every time that was entered for this shirt has a field, whichever machine does the work" {
  set_time_limit(120s)
  tab = times_for("")
  enter(tab, "Seconds to inspect", "44")
  var saved = saved_job(tab)
  saved.factory.machines[:pocket_setter] = each(0, 2)

  // No example time is this long, and no two of these are the same.
  var seconds = 200
  step = each(1, -1)
  for operation in operations_for(saved.style) {
    for machine in Machine.all {
      if operation.seconds_on(machine) is none { continue }
      saved.factory.set_seconds(operation, machine, Seconds(seconds))
      seconds += step
    }
  }

  store_job(tab, saved)
  expect tab.count(css(".time input")) == saved.factory.own_times.size
  for (operation, machine), own in saved.factory.own_times {
    field = "Seconds to {operation.label.lower_ascii()}"
    expect [field, "{field} ({machine.label})"].any(
      it => tab.is_visible(it) and tab.value(it) == "{own}"
    )
  }
}

// Each row's operation, step and station.
fn placings(tab: BrowserTab) -> List<(Text, Text, Text)> {
  tab.texts(css("tbody td:is(:nth-child(1), :nth-child(2), :nth-child(5))"))
    .chunks(3)
    .map(cells => (cells[0], cells[1], cells[2]))
}

test "sorted by station either way, the work that's done before the line comes last" {
  tab = open_tab("/")
  tab.resize(1440, 900)
  toggle(tab, ["Fuse collar", "Sew label to yoke"])
  expect minutes_per_shirt(tab) == "21.38" and shirts_a_day(tab) == "620"

  for first in [("Fuse collar band", "2", "1"), ("Trim threads", "44", "17")] {
    tab.click(css("th button", text: "Station"))
    rows = placings(tab)
    expect rows.size == 45 and rows[0] == first
    expect rows[43..] == [("Fuse collar", "1", "before"), ("Sew label to yoke", "27", "before")]
  }
}
