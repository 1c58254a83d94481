import random
import test_tabs { css }
import ../rules/samples { drawn_style, job_for }
import ./steps {
  effect_of, enter, figures, minutes_per_shirt, open_job, open_on, saved_job, sewing_cost,
  shirts_a_day, working_days,
}

with test_tabs

test "the form says how many of each thing the line uses" {
  used = open_on("Factory").texts(css(".used"))
  expect used == [42, 24, 0, 2, 1, 0, 2, 2, 2, 4, 5].map(count => "{count} in use")
}

test "a missing machine stops the promise, until it's added" {
  tab = open_on("Factory")
  enter(tab, "Buttonhole", "0")
  expect tab.texts(css(".answer p")) == ["It needs 1 buttonhole machine, and the factory has none."]
  expect figures(tab) == [] and tab.count(css(".station")) == 0
  expect tab.is_disabled("Buttonhole: one fewer")
  tab.click("Add 1 buttonhole machine")

  // That one machine has 54 seconds of work on each shirt.
  expect shirts_a_day(tab) == "413"
}

test "a style that the factory can't make says so on its tile" {
  tab = open_on("Factory")
  enter(tab, "Overlock", "0")
  tab.click("Shirt")
  expect effect_of(tab, "Overlocked seams") == "can’t make"
  tab.click("Overlocked seams")
  tab.click("Make this the quote")
  expect effect_of(tab, "Flat-felled seams") == "600 a day"
  tab.click("Flat-felled seams")
  expect tab.has_text(css(".answer"), "The factory can’t make the quoted style")
}

test "a pocket setter takes 26 seconds off each pocket" {
  tab = open_on("Factory")
  tab.click("Pocket setter: one more")
  expect minutes_per_shirt(tab) == "21.02"
}

test "operators whom the machines can't use are still paid" {
  tab = open_on("Factory")
  enter(tab, "Buttonhole", "1")
  enter(tab, "Operators", "100")

  // At $1,800 a day, 12,000 ÷ 413 + 28 ÷ 465 days cost $52,409.
  expect shirts_a_day(tab) == "413" and working_days(tab) == "30" and sewing_cost(tab) == "$4.367"
  expect tab.has_text(css(".staffing"), "more can’t speed it up, but are still paid.")
}

test "three missing machines are all listed, and one press adds them" {
  tab = open_on("Factory")
  for field in ["Buttonhole", "Button sewer", "Fusing press"] { enter(tab, field, "0") }
  expect tab.texts(css(".answer p")) == [
    "It needs 1 buttonhole machine, and the factory has none.",
    "It needs 1 button sewer, and the factory has none.",
    "It needs 1 fusing machine, and the factory has none.",
  ]
  tab.click("Add 1 buttonhole machine, 1 button sewer and 1 fusing machine")
  expect figures(tab).size == 4 and tab.count(css(".station")) > 0
}

test "a factory with none of two machines isn't sent to try another order of work" {
  tab = open_on("Factory")
  for field in ["Buttonhole", "Button sewer"] { enter(tab, field, "0") }
  expect tab.texts(css(".answer h2, .answer p")) == [
    "The factory can’t make this shirt.",
    "It needs 1 buttonhole machine, and the factory has none.",
    "It needs 1 button sewer, and the factory has none.",
  ]
}

test "whatever a factory lacks, one press gives a line, and adds just what was listed" {
  set_time_limit(120s)
  (seed, fewest) = (u64(each(0..12)), each(0, 1))
  var before = job_for(drawn_style(seed)), rng = random.new(seed)
  operators = fewest + rng.below(3)
  counts = Machine.all.map(_ => fewest + rng.below(3))
  before.factory.operators = operators
  for at, machine in Machine.all { before.factory.machines[machine] = counts[at] }
  tab = open_job(before)
  heading = tab.texts(css(".answer h2"))[0]
  (sentences, offer) = (tab.texts(css(".answer p")), tab.texts(css(".answer button"))[0])

  tab.click(offer)
  expect figures(tab).size == 4

  after = saved_job(tab)
  var changed: List<(Text, Int, Int)> = [("operator", operators, after.factory.operators)]
  for at, machine in Machine.all {
    has = after.factory.owned(machine)
    if has != counts[at] { changed.push((machine.noun, counts[at], has)) }
  }

  expect sentences.count(it => it.starts_with("It needs")) == changed.size
  for (noun, had, has) in changed {
    expect sentences.any(it => it.starts_with("It needs {has} {noun}"))
    expect offer.contains(" {has - had} {noun}")
  }

  had_none = changed.any(((_, had, _)) => had == 0)
  expect (heading == "The factory can’t make this shirt.") == had_none
  expect sentences.any(it => it.starts_with("Another order of work")) == not had_none
}
