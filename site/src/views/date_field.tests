// dates.tests has the field in a browser.
import ../rules/samples { date }

const april_10 = "2027-04-10"

test "an entry is judged by what it leaves in the field" {
  expect judge("2027-04-12", april_10, false) == :whole(date("2027-04-12"))
  expect judge("1000-01-01", "", false) == :whole(date("1000-01-01"))
  expect judge(april_10, april_10, false) == :unchanged and judge("", "", false) == :unchanged
  expect judge("", april_10, false) == :no_date
  expect ["0999-12-31", "20277-04-10"].all(it => judge(it, april_10, false) == :bad_year)
}

test "an entry that was broken off is no date, whatever the browser has made of it" {
  expect ["", april_10, "2027-01-10"].all(it => judge(it, april_10, true) == :no_date)
}
