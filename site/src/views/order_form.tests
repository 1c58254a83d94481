import test_tabs { css }
import ./steps {
  days_and_cost, effect_of, enter, enter_learning, fact, figures, open_on, open_order, shirts_a_day,
}

with test_tabs

// The slowest station takes 37.2 seconds throughout.
test "each break comes out of the promised output" {
  tab = open_on("Order")
  tab.click("Add a break")
  expect shirts_a_day(tab) == "580"  // 450 minutes at 80%
  enter(tab, "Minutes of break 3", "45")
  expect shirts_a_day(tab) == "541"  // 420 minutes
  expect tab.texts(css(".day p")) == ["That’s 7 h of sewing and 2 h of breaks."]

  tab.click("Remove break 2")
  expect tab.value("Minutes of break 2") == "45" and shirts_a_day(tab) == "561"
}

test "removing a break leaves the others, even one that's just like it" {
  tab = open_on("Order")
  for button in ["Remove break 1", "Remove break 1", "Add a break", "Add a break", "Add a break"] {
    tab.click(button)
  }

  tab.click("Remove break 1")
  tab.click("Add a break")
  enter(tab, "Minutes of break 2", "60")
  tab.click("Remove break 3")
  expect tab.count(css(".break")) == 2 and shirts_a_day(tab) == "600"  // 15 + 60 minutes
}

test "there's room for six breaks, and each keeps its name" {
  tab = open_on("Order")
  for press in 0..4 { tab.click("Add a break") }
  expect tab.texts(css(".day p")) == ["That’s 6 h 45 min of sewing and 2 h 15 min of breaks."]
  expect shirts_a_day(tab) == "522" and tab.is_disabled("Add a break")

  tab.type("Name of break 3", "Prayer")
  tab.reload()
  tab.click("Order")
  expect tab.value("Name of break 3") == "Prayer"

  tab.click("Remove break 6")
  expect shirts_a_day(tab) == "541" and tab.is_enabled("Add a break")
}

test "a station's output and the advice allow for the entered breaks too" {
  tab = open_on("Order")
  enter(tab, "Minutes of break 1", "120")

  // 405 minutes at 80% is 19,440 seconds, and the next slowest station takes 36.
  expect tab.texts(css(".detail p"))[1]
    == "It can make 522 a day, and so the line can make no more."
  expect tab.texts(css(".advice")) == ["Add 1 operator for 540 a day"]
}

test "a long shift promises no more than eight hours' work" {
  tab = open_on("Order")
  tab.type("Shift, with breaks", "11 h")
  expect shirts_a_day(tab) == "619"
  expect tab.texts(css(".day p")) == [
    "That’s 8 h of sewing and 1 h 15 min of breaks. The other 1 h 45 min would be overtime, which isn’t counted.",
  ]
}

test "a shift that's all breaks promises nothing" {
  tab = open_on("Order")
  tab.type("Shift, with breaks", "4 h")
  enter(tab, "Minutes of break 1", "240")
  expect tab.is_visible("The shift has no time for a shirt.") and figures(tab) == []
  tab.click("Remove break 1")
  expect shirts_a_day(tab) == "290"
}

test "efficiency, quantity and the day's cost all reach the figures" {
  tab = open_on("Order")
  enter(tab, "Efficiency (%)", "62")
  enter(tab, "Shirts ordered", "930")
  enter(tab, "An operator’s day, with overheads (US$)", "15.50")

  // That's two days at 465 a day, and 36 minutes to fill the line, at $651 a day.
  expect figures(tab) == ["21.88", "465", "3", "$1.454"]
}

test "the last day leaves out Fridays" {
  tab = open_on("Order")
  enter(tab, "Sewing starts", "2027-01-09")
  expect tab.has_text(css(".timing"), "Sewing ends on Feb 1, 2027, after 21 working days.")
  tab.reload()
  tab.click("Order")
  expect tab.value("Sewing starts") == "2027-01-09"
  enter(tab, "Sewing starts", "9999-12-30")
  expect tab.has_text(css(".timing"), "Sewing takes 21 working days.")
}

test "the largest order is counted in full, at the highest cost" {
  tab = open_on("Order")
  tab.type("Shift, with breaks", "12 h")
  enter(tab, "Shirts ordered", "1,000,000")
  enter(tab, "Sewing starts", "2027-03-01")
  enter(tab, "An operator’s day, with overheads (US$)", "1000")
  tab.click("Factory")
  enter(tab, "Operators", "200")

  // The six tables allow 85 ÷ 3 seconds a shirt. 1,000,000 ÷ 813 + 28 ÷ 480 is 1,230.07 days, at
  // $200,000 a day.
  expect figures(tab) == ["21.88", "813", "1,231", "$246.014"]
  tab.click("Style sheet")

  // The last day is 205 six-day weeks after the first.
  expect tab.texts(css(".facts dd"))[5..]
    == ["Mar 1, 2027 to Feb 3, 2031", "$246.014", "$246,014,127"]
}

test "learning days reach the days, the costs and the quote, but not the shirts a day" {
  tab = open_order()
  enter_learning(tab, ["40", "60", "80"])
  expect figures(tab) == ["21.88", "600", "22", "$1.339"]
  expect tab.texts(css(".was"))[1..] == ["from 646", "from 20", "from $1.249"]
  expect days_and_cost(tab) == ["22", "Mar 1, 2027 to Mar 25, 2027", "$1.339", "$16,073"]
  expect tab.texts(css(".working li"))[3]
    == "At full pace that would take 20.061 days. While the line learns, its first 3 days do "
      + "40%, 60% and 80% of a full day’s work, filling included. Those hours cost as much as any "
      + "others. That adds 1.200 days, counting only the hours used on the last."
  expect tab.has_text(css(".working"), "The order keeps the line for 21.261 working days.")
  tab.click("Shirt")
  expect effect_of(tab, "One pocket") == "+46 a day"
}

test "an order that ends on a learning day is charged for the hours used" {
  tab = open_order()
  enter_learning(tab, ["40", "60", "80"])
  enter(tab, "Shirts ordered", "500")
  expect days_and_cost(tab) == ["2", "Mar 1, 2027 to Mar 2, 2027", "$2.756", "$1,378"]
  expect tab.has_text(css(".working"), "its first 2 days do 40% and 60% of")

  tab.click("Remove learning day 2")
  expect [1, 2].map(day => tab.value("Learning day {day} (%)")) == ["40", "80"]
  for press in 0..2 { tab.click("Remove learning day 1") }
  expect fact(tab, "Sewing cost a shirt") == "$1.351"
  expect not tab.has_text(css(".working"), "learns")
}

test "a learning day is from 10 to 100, and there are up to 10" {
  tab = open_order()
  enter_learning(tab, ["10", "100"])
  for text in ["5", "62.5", "9", "101", ""] {
    enter(tab, "Learning day 1 (%)", text)
    expect tab.is_visible("Learning day 1 (%): Enter a whole number from 10 to 100.")
    expect [1, 2].map(day => tab.value("Learning day {day} (%)")) == ["10", "100"]
    tab.click("Dismiss")
  }

  for press in 0..8 { tab.click("Add a learning day") }
  expect tab.is_disabled("Add a learning day") and tab.count(css(".learning-day")) == 10
}
