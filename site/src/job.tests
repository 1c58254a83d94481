import test_tabs { BrowserTab, css, open_tab }
import ./views/steps { enter, enter_time, saved_job, saved_text, shirts_a_day, store_text }

with test_tabs

test "undoing a fresh start doesn't erase for good what another tab has entered since" {
  (first, second) = (open_tab("/"), open_tab("/"))
  first.click("Band collar")
  first.click("Start over")
  second.click("Order")
  second.type("Style name", "Safari")

  first.click("Undo")
  expect first.is_checked("Band collar")
  expect first.is_visible("Undo also took back your later changes.")
  first.click("Redo")
  expect second.value("Style name") == "Safari" and first.is_checked("Classic collar")
  expect first.is_visible("Your later changes are back.")
}

// Each of these is something that a person can make, and that one press can discard.
type Made = time | arrangement | name

fn make_more(tab: BrowserTab, made: Made) {
  match made {
    :time => enter_time(tab, "trim threads", "33")
    :arrangement => {
      tab.click("Sewing line")
      tab.click("Split station 2")
    }
    :name => {
      tab.click("Order")
      tab.type("Style name", "Safari")
    }
  }
}

fn are_same(made: Made, one: Job, other: Job) -> Bool {
  match made {
    :time => one.factory.own_times == other.factory.own_times
    :arrangement => one.arrangements == other.arrangements
    :name => one.order.name == other.order.name
  }
}

fn discard_all(tab: BrowserTab, made: Made) {
  buttons: List<Text> = match made {
    :time => ["Operation times", "Reset 1 time of your own"]
    :arrangement => ["Sewing line", "Balance automatically"]
    :name => ["Start over"]
  }

  for button in buttons { tab.click(button) }
}

test "Undo brings work back, and whatever was made since is kept or can be had again" {
  set_time_limit(120s)
  (discarded, made_since) = (each(Made.all), each(Made.all))
  tab = open_tab("/")
  other = if each(false, true) { open_tab("/") } else { tab }
  tab.click("Split station 13")
  enter_time(tab, "inspect", "44")
  earlier = saved_job(tab)
  discard_all(tab, discarded)
  make_more(other, made_since)
  later = saved_job(tab)

  tab.click("Undo")
  undone = saved_job(tab)
  expect are_same(discarded, undone, earlier)
  expect tab.is_visible("Redo") == not are_same(made_since, undone, later)
  if not tab.is_visible("Redo") { return }

  tab.click("Redo")
  expect saved_job(tab) == later
  tab.click("Undo")
  expect saved_job(tab) == undone
}

type Step = split | drag | fewer_presses | more_presses | one_pocket | two_pockets

fn take_step(tab: BrowserTab, step: Step) {
  match step {
    :split => tab.click(css(".workstation:last-child header button"))
    :drag => {
      tab.focus("Move Fuse collar")
      for key in ["space", "down", "space"] { tab.press(key) }
    }
    :fewer_presses | :more_presses => {
      tab.click("Factory")
      enter(tab, "Fusing press", if step == :more_presses { "2" } else { "1" })
    }
    :one_pocket | :two_pockets => {
      tab.click("Shirt")
      tab.click(if step == :one_pocket { "One pocket" } else { "Two pockets" })
    }
  }
}

test "an arrangement that isn't on the board is never lost without an Undo" {
  set_time_limit(120s)
  steps = [
    each(Step.fewer_presses, Step.more_presses),
    each(Step.one_pocket, Step.two_pockets),
    each(Step.split, Step.drag),
  ]
  tab = open_tab("/")
  tab.click("Split station 1")
  for step in steps {
    before = saved_job(tab)
    shown = if tab.is_visible("Line arranged by hand") { some(before.style) } else { none }
    take_step(tab, step)
    if tab.is_visible("Undo") { tab.click("Undo") }
    for owner, stations in before.arrangements {
      expect owner == shown or saved_job(tab).arrangements.get(owner) == stations
    }
  }
}

const unread_notice = "The saved job couldn’t be read, so this is the example."

test "a saved job that can't be read doesn't become the example without a word" {
  tab = open_tab("/")
  expect not tab.has_text(css("body"), unread_notice)
  store_text(tab, "[1,2")
  tab.reload()
  expect tab.has_text(css("body"), unread_notice) and shirts_a_day(tab) == "600"

  tab.click("One pocket")
  expect not tab.has_text(css("body"), unread_notice)
  tab.reload()
  expect not tab.has_text(css("body"), unread_notice) and tab.is_checked("One pocket")
}

type Damage = emptied | cut_short | other_shape | out_of_range | unknown_name | missing_part

fn damaged(saved: Str, damage: Damage) -> Text {
  match damage {
    :emptied => ""
    :cut_short => saved.first_bytes(saved.size / 2)
    :other_shape => "null"
    :out_of_range => saved.replace(`"operators":42`, `"operators":420`)
    :unknown_name => saved.replace(`"band"`, `"wing"`)
    :missing_part => saved.replace(`"factory"`, `"mill"`)
  }
}

test "the page says so for just as long as the example stands in for a saved job" {
  set_time_limit(120s)
  damage = each(Damage.all)
  made = Made.all[Int(damage) % Made.all.size]
  (tab, other) = (open_tab("/"), open_tab("/"))
  tab.click("Band collar")
  tab.reload()
  expect not tab.has_text(css("body"), unread_notice)

  // A tab that's open keeps the job that it had, and so mustn't call that the example.
  store_text(tab, damaged(saved_text(tab) else "", damage))
  expect not tab.has_text(css("body"), unread_notice) and tab.is_checked("Band collar")
  for it in [tab, other] {
    it.reload()
    expect it.has_text(css("body"), unread_notice) and it.is_checked("Classic collar")
  }

  // Neither of these changes the job.
  enter_time(tab, "inspect", "4.5")
  tab.click("See the style sheet")
  expect tab.has_text(css("body"), unread_notice)

  make_more(tab, made)
  for it in [tab, other] { expect not it.has_text(css("body"), unread_notice) }
}

test "a change ends the notice about the example, even if it can't be saved" {
  tab = open_tab("/")
  store_text(tab, "[1,2")
  tab.reload()
  tab.set_storage_full(true)
  expect tab.has_text(css("body"), unread_notice)
  tab.click("One pocket")
  expect not tab.has_text(css("body"), unread_notice)
}
