import test_tabs { css }
import ./steps { days_and_cost, effect_of, enter, enter_learning, fact, figures, open_order }

with test_tabs

test "learning days reach the days, the costs and the quote, but not the shirts a day" {
  tab = open_order()
  enter_learning(tab, ["40", "60", "80"])
  expect figures(tab) == ["21.88", "600", "22", "$1.339"]
  expect tab.texts(css(".was"))[1..] == ["from 646", "from 20", "from $1.249"]
  expect days_and_cost(tab) == ["22", "Mar 1, 2027 to Mar 25, 2027", "$1.339", "$16,073"]
  expect tab.texts(css(".working li"))[3]
    == "At full pace that would take 20.061 days. While the line learns, its first 3 days do "
      + "40%, 60% and 80% of a full day’s work, filling included. Those hours cost as much as any "
      + "others. That adds 1.200 days, counting only the hours used on the last."
  expect tab.has_text(css(".working"), "The order keeps the line for 21.261 working days.")
  tab.click("Shirt")
  expect effect_of(tab, "One pocket") == "+46 a day"
}

test "an order that ends on a learning day is charged for the hours used" {
  tab = open_order()
  enter_learning(tab, ["40", "60", "80"])
  enter(tab, "Shirts ordered", "500")
  expect days_and_cost(tab) == ["2", "Mar 1, 2027 to Mar 2, 2027", "$2.756", "$1,378"]
  expect tab.has_text(css(".working"), "its first 2 days do 40% and 60% of")

  tab.click("Remove learning day 2")
  expect [1, 2].map(day => tab.value("Learning day {day} (%)")) == ["40", "80"]
  for press in 0..2 { tab.click("Remove learning day 1") }
  expect fact(tab, "Sewing cost a shirt") == "$1.351"
  expect not tab.has_text(css(".working"), "learns")
}

test "a learning day is from 10 to 100, and there are up to 10" {
  tab = open_order()
  enter_learning(tab, ["10", "100"])
  for text in ["5", "62.5", "9", "101", ""] {
    enter(tab, "Learning day 1 (%)", text)
    expect tab.is_visible("Learning day 1 (%): Enter a whole number from 10 to 100.")
    expect [1, 2].map(day => tab.value("Learning day {day} (%)")) == ["10", "100"]
    tab.click("Dismiss")
  }

  for press in 0..8 { tab.click("Add a learning day") }
  expect tab.is_disabled("Add a learning day") and tab.count(css(".learning-day")) == 10
}
