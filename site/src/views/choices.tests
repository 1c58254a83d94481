import test_tabs { BrowserTab, css, open_tab }

with test_tabs

fn effect_on(tab: BrowserTab, title: Str) -> Text {
  tab.texts(css(".tile:has([aria-label='{title}']) .effect"))[0]
}

test "a split doesn't make French cuffs look like a gain, or flaps look free" {
  tab = open_tab("/")
  tiles = ["French cuffs", "Flap pocket", "One pocket", "Button-down collar"]
  effects: List<Text> = ["−42 a day", "−75 a day", "+46 a day", "no change"]
  expect tiles.map(it => effect_on(tab, it)) == effects

  tab.click("Split station 13")
  expect tab.texts(css(".amount"))[1] == "525"
  expect tiles.map(it => effect_on(tab, it)) == effects

  tab.click("One pocket")
  expect tab.texts(css(".amount"))[1] == "646" and effect_on(tab, "Two pockets") == "−46 a day"
}
