import random
import test_tabs { BrowserTab, css, open_tab }
import ../rules/factory { Count }
import ../rules/inquiry { Job }
import ../rules/line { operators_in }
import ../rules/obstacle { obstacle_to }
import ../rules/samples { drawn_style, job_for, march, packed_stations }
import ./steps { effect_of, enter, open_job, shirts_a_day }

with test_tabs

test "a split doesn't make French cuffs look like a gain, or flaps look free" {
  tab = open_tab("/")
  tiles = ["French cuffs", "Flap pocket", "One pocket", "Button-down collar"]
  effects: List<Text> = ["−42 a day", "−75 a day", "+46 a day", "no change"]
  expect tiles.map(it => effect_of(tab, it)) == effects

  tab.click("Split station 13")
  expect shirts_a_day(tab) == "525"
  expect tiles.map(it => effect_of(tab, it)) == effects

  expect tab.has_text(css(".inputs .hint"), "comparing the two styles’ automatic lines.")

  tab.click("One pocket")
  expect shirts_a_day(tab) == "646" and effect_of(tab, "Two pockets") == "−46 a day"
}

// `plain` is the same job as `arranged`, before anyone arranged a line.
fn expected_effect(plain: Job, arranged: Job, style: Style) -> Text {
  if plain.outcome(plain.style) is :ready(now) and plain.outcome(style) is :ready(other) {
    gain = other.shirts_a_day - now.shirts_a_day
    if gain == 0 { return "no change" }
    return if gain > 0 { "+{gain} a day" } else { "−{-gain} a day" }
  }

  pressed = arranged.outcome(style)
  if pressed is :ready(estimate) { return "{estimate.shirts_a_day} a day" }
  obstacle_to(pressed)?.brief else panic("there's a reason")
}

test "a tile's gain or loss is that of the automatic lines, whichever lines are arranged" {
  set_time_limit(120s)
  (seed, is_short_handed) = (u64(each(0..16)), each(false, true))
  style = drawn_style(seed)
  var plain = job_for(style), rng = random.new(seed)

  // With so few operators, some styles have no line, and some have only one that's made by hand.
  if is_short_handed {
    plain.factory.operators = Count(operators_in(packed_stations(style, seed)) + rng.below(2))
  }

  choices = Question.all.flat_map(question => question.choices())
  var arranged = copy plain
  for other in Set.of(choices.map(choice => choice.applied_to(style))) {
    if rng.below(3) > 0 {
      arranged.arrangements[other.as_sewn()] = packed_stations(other, seed)
    }
  }

  tab = open_job(arranged)
  expect tab.texts(css(".effect")) == choices.map(choice => {
    other = choice.applied_to(style)
    if other == style { "chosen" } else { expected_effect(plain, arranged, other) }
  })
}

fn late_tiles(tab: BrowserTab) -> List<Text> { tab.texts(css(".tile:has(.late) .name")) }

test "the tiles that would make the order late are marked, going by any arrangement" {
  tab = open_tab("/")
  expect late_tiles(tab) == []
  tab.click("Order")
  enter(tab, "Sewing due", "2027-03-24")
  tab.click("Shirt")
  expect late_tiles(tab) == ["French", "Pleated", "Flap", "Topstitched", "French"]
  expect tab.texts(css(".tile:has([aria-label='French cuffs']) .late")) == ["late"]

  tab.click("Split station 13")
  expect shirts_a_day(tab) == "525" and not late_tiles(tab).has("Two")
  expect tab.has_text(css(".due"), "2 working days late.")
  expect tab.has_text(css(".due"), " 10,993 shirts sewn")

  tab.click("One pocket")
  expect effect_of(tab, "Two pockets") == "−46 a day" and late_tiles(tab).has("Two")
}

test "a tile is marked late just if pressing it shows a late order" {
  set_time_limit(120s)
  seed = u64(each(0..3))
  style = Style { ..drawn_style(seed), pockets: :two }
  choices = Question.all.flat_map(question => question.choices())
  var inquiry = job_for(style), rng = random.new(seed)
  for choice in choices {
    other = choice.applied_to(style)
    if other != style and rng.below(3) == 0 {
      inquiry.arrangements[other.as_sewn()] = packed_stations(other, seed)
    }
  }

  // This is the last day of sewing, or a little before it. Some seams can't be made at all.
  inquiry.factory.machines[:overlock] = if style.has(:overlocking) { 4 } else { 0 }
  days = inquiry.outcome(style).estimate()?.days else panic("the factory can make it")
  inquiry.order.due = march(days + (days + 1) / 6 - Int(seed))
  tab = open_job(inquiry)
  expect not late_tiles(tab).is_empty()
  for choice in choices {
    is_marked = tab.count(css(".tile:has([aria-label='{choice.title()}']) .late")) == 1
    if choice.applied_to(style) == style {
      expect not is_marked
      continue
    }

    tab.click(choice.title())
    expect is_marked == (tab.count(css(".due.late")) == 1)
    tab.click("Back to the quote")
  }
}
