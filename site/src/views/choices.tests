import json
import random
import test_tabs { BrowserTab, css, open_tab }
import ../rules/factory { Count }
import ../rules/inquiry { Job }
import ../rules/line { operators_in }
import ../rules/obstacle { obstacle_to }
import ../rules/samples { drawn_style, job_for, packed_stations }

with test_tabs

fn effect_on(tab: BrowserTab, title: Str) -> Text {
  tab.texts(css(".tile:has([aria-label='{title}']) .effect"))[0]
}

test "a split doesn't make French cuffs look like a gain, or flaps look free" {
  tab = open_tab("/")
  tiles = ["French cuffs", "Flap pocket", "One pocket", "Button-down collar"]
  effects: List<Text> = ["−42 a day", "−75 a day", "+46 a day", "no change"]
  expect tiles.map(it => effect_on(tab, it)) == effects

  tab.click("Split station 13")
  expect tab.texts(css(".amount"))[1] == "525"
  expect tiles.map(it => effect_on(tab, it)) == effects

  expect tab.has_text(css(".inputs .hint"), "comparing the two styles’ automatic lines.")

  tab.click("One pocket")
  expect tab.texts(css(".amount"))[1] == "646" and effect_on(tab, "Two pockets") == "−46 a day"
}

// `plain` is the same job as `arranged`, before anyone arranged a line.
fn expected_effect(plain: Job, arranged: Job, style: Style) -> Text {
  if plain.outcome(plain.style) is :ready(now) and plain.outcome(style) is :ready(other) {
    gain = other.shirts_a_day - now.shirts_a_day
    if gain == 0 { return "no change" }
    return if gain > 0 { "+{gain} a day" } else { "−{-gain} a day" }
  }

  pressed = arranged.outcome(style)
  if pressed is :ready(estimate) { return "{estimate.shirts_a_day} a day" }
  obstacle_to(pressed)?.brief else panic("there's a reason")
}

test "a tile's gain or loss is that of the automatic lines, whichever lines are arranged" {
  set_time_limit(120s)
  (seed, is_short_handed) = (u64(each(0..16)), each(false, true))
  style = drawn_style(seed)
  var plain = job_for(style), rng = random.new(seed)

  // With so few operators, some styles have no line, and some have only one that's made by hand.
  if is_short_handed {
    plain.factory.operators = Count(operators_in(packed_stations(style, seed)) + rng.below(2))
  }

  choices = Question.all.flat_map(question => question.choices())
  var arranged = copy plain
  for other in Set.of(choices.map(choice => choice.applied_to(style))) {
    if rng.below(3) > 0 {
      arranged.arrangements[other.as_sewn()] = packed_stations(other, seed)
    }
  }

  tab = open_tab("/")
  tab.store(:local, "shirt-line", json.encode(arranged))
  expect tab.texts(css(".effect")) == choices.map(choice => {
    other = choice.applied_to(style)
    if other == style { "chosen" } else { expected_effect(plain, arranged, other) }
  })
}
