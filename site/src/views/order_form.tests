import test_tabs { css }
import ./steps { enter, figures, open_on }

with test_tabs

test "efficiency, quantity and the day's cost all reach the figures" {
  tab = open_on("Order")
  enter(tab, "Efficiency (%)", "62")
  enter(tab, "Shirts ordered", "930")
  enter(tab, "An operator’s day, with overheads (US$)", "15.50")

  // That's two days at 465 a day, and 36 minutes to fill the line, at $651 a day.
  expect figures(tab) == ["21.88", "465", "3", "$1.454"]
}

test "the last day leaves out Fridays" {
  tab = open_on("Order")
  enter(tab, "Sewing starts", "2027-01-09")
  expect tab.has_text(css(".timing"), "Sewing ends on Feb 1, 2027, after 21 working days.")
  tab.reload()
  tab.click("Order")
  expect tab.value("Sewing starts") == "2027-01-09"
  enter(tab, "Sewing starts", "9999-12-30")
  expect tab.has_text(css(".timing"), "Sewing takes 21 working days.")
}

test "the largest order is counted in full, at the highest cost" {
  tab = open_on("Order")
  tab.type("Shift, with breaks", "12 h")
  enter(tab, "Shirts ordered", "1,000,000")
  enter(tab, "Sewing starts", "2027-03-01")
  enter(tab, "An operator’s day, with overheads (US$)", "1000")
  tab.click("Factory")
  enter(tab, "Operators", "200")

  // The six tables allow 85 ÷ 3 seconds a shirt. 1,000,000 ÷ 813 + 28 ÷ 480 is 1,230.07 days, at
  // $200,000 a day.
  expect figures(tab) == ["21.88", "813", "1,231", "$246.014"]
  tab.click("Style sheet")

  // The last day is 205 six-day weeks after the first.
  expect tab.texts(css(".facts dd"))[5..]
    == ["Mar 1, 2027 to Feb 3, 2031", "$246.014", "$246,014,127"]
}
