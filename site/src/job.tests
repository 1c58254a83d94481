// Saving the job, and what happens if it can't be read back.
import test_tabs { css, open_tab }
import ./views/steps { Made, enter_time, make_more, saved_text, shirts_a_day, store_text }

with test_tabs

test "the style is still there after a reload" {
  tab = open_tab("/")
  tab.click("Band collar")
  tab.reload()
  expect tab.is_checked("Band collar") and not tab.is_checked("Classic collar")
}

test "two tabs keep each other's changes" {
  (first, second) = (open_tab("/"), open_tab("/"))
  first.click("Band collar")
  second.click("Plain front")
  first.click("French cuffs")
  for tab in [first, second] {
    expect tab.texts(css(".sketch .words"))[..3] == ["Band", "Plain", "French"]
  }
}

test "a saved arrangement that has been tampered with is never used" {
  tab = open_tab("/")
  tab.click("Split station 13")
  text = saved_text(tab) else panic("the split was saved")
  store_text(tab, text.replace(`"trim","inspect"`, `"inspect","trim"`))
  tab.reload()
  expect shirts_a_day(tab) == "600" and not tab.is_visible("Line arranged by hand")

  store_text(tab, "nonsense")
  tab.reload()
  expect tab.is_visible("A second pocket adds 9.0¢ a shirt.")
}

const unread_notice = "The saved job couldn’t be read, so this is the example."

test "a saved job that can't be read doesn't become the example without a word" {
  tab = open_tab("/")
  expect not tab.has_text(css("body"), unread_notice)
  store_text(tab, "[1,2")
  tab.reload()
  expect tab.has_text(css("body"), unread_notice) and shirts_a_day(tab) == "600"

  tab.click("One pocket")
  expect not tab.has_text(css("body"), unread_notice)
  tab.reload()
  expect not tab.has_text(css("body"), unread_notice) and tab.is_checked("One pocket")
}

type Damage = emptied | cut_short | other_shape | out_of_range | unknown_name | missing_part

fn damaged(saved: Str, damage: Damage) -> Text {
  match damage {
    :emptied => ""
    :cut_short => saved.first_bytes(saved.size / 2)
    :other_shape => "null"
    :out_of_range => saved.replace(`"operators":42`, `"operators":420`)
    :unknown_name => saved.replace(`"band"`, `"wing"`)
    :missing_part => saved.replace(`"factory"`, `"mill"`)
  }
}

test "the page says so for just as long as the example stands in for a saved job" {
  set_time_limit(120s)
  damage = each(Damage.all)
  made = Made.all[Int(damage) % Made.all.size]
  (tab, other) = (open_tab("/"), open_tab("/"))
  tab.click("Band collar")
  tab.reload()
  expect not tab.has_text(css("body"), unread_notice)

  // A tab that's open keeps the job that it had, and so mustn't call that the example.
  store_text(tab, damaged(saved_text(tab) else "", damage))
  expect not tab.has_text(css("body"), unread_notice) and tab.is_checked("Band collar")
  for it in [tab, other] {
    it.reload()
    expect it.has_text(css("body"), unread_notice) and it.is_checked("Classic collar")
  }

  // Neither of these changes the job.
  enter_time(tab, "inspect", "4.5")
  tab.click("See the style sheet")
  expect tab.has_text(css("body"), unread_notice)

  make_more(tab, made)
  for it in [tab, other] { expect not it.has_text(css("body"), unread_notice) }
}

test "a change ends the notice about the example, even if it can't be saved" {
  tab = open_tab("/")
  store_text(tab, "[1,2")
  tab.reload()
  tab.set_storage_full(true)
  expect tab.has_text(css("body"), unread_notice)
  tab.click("One pocket")
  expect not tab.has_text(css("body"), unread_notice)
}
