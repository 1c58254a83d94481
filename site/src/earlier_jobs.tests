// Jobs as earlier versions of the page saved them, all of which still have to open. Never edit
// their text. Before you change Job or a type inside it, add what the page saves today.
import test_tabs { BrowserTab, css, open_tab }
import ./views/steps {
  days_and_cost, minutes_per_shirt, says_late_or_on_time, shirts_a_day, store_text, tick_count,
  working_days,
}

with test_tabs

fn open_saved(text: Str) -> BrowserTab {
  tab = open_tab("/")
  store_text(tab, text)
  tab.reload()
  expect tab.count(css(".unread")) == 0
  tab
}

const before_holidays =
  `{"style":{"collar":"classic","front":"placket","cuffs":"barrel","pockets":"two",`
    + `"pocket_shape":"patch","seams":"felled"},"quoted":{"collar":"classic","front":"placket",`
    + `"cuffs":"barrel","pockets":"one","pocket_shape":"patch","seams":"felled"},`
    + `"factory":{"operators":42,"machines":[["lockstitch",32],["overlock",4],["feed_off_arm",2],`
    + `["placket",1],["buttonhole",4],["button",3],["fusing",2],["iron",6],["hand",6]],`
    + `"own_times":[]},"shift":{"minutes":540,"breaks":[{"id":1,"name":"Lunch","minutes":60},`
    + `{"id":2,"name":"Tea","minutes":15}],"efficiency":80},"order":{"name":"Men’s oxford shirt",`
    + `"quantity":12000,"day_rate":18.00,"start":"2027-03-09"},"arrangements":[]}`

test "a job that was saved before there were holidays, learning days or a due date opens with none" {
  tab = open_saved(before_holidays)
  tab.click("Style sheet")
  expect days_and_cost(tab) == ["21", "Mar 9, 2027 to Apr 1, 2027", "$1.264", "$15,166"]
  expect not says_late_or_on_time(tab)
}

const before_ticks =
  `{"style":{"collar":"classic","front":"placket","cuffs":"barrel","pockets":"two",`
    + `"pocket_shape":"patch","seams":"felled"},"quoted":{"collar":"classic","front":"placket",`
    + `"cuffs":"barrel","pockets":"one","pocket_shape":"patch","seams":"felled"},`
    + `"factory":{"operators":42,"machines":[["lockstitch",32],["overlock",4],["feed_off_arm",2],`
    + `["placket",1],["buttonhole",4],["button",3],["fusing",2],["iron",6],["hand",6]],`
    + `"own_times":[[["inspect","hand"],44]]},"shift":{"minutes":540,"breaks":[{"id":1,`
    + `"name":"Lunch","minutes":60},{"id":2,"name":"Tea","minutes":15}],"efficiency":80},`
    + `"order":{"name":"Men’s oxford shirt","quantity":12000,"day_rate":18.00,"holidays":[],`
    + `"learning":[]},"arrangements":[]}`

test "a job that was saved before there were ticks opens with none" {
  tab = open_saved(before_ticks)
  tab.click("Operation times")
  expect minutes_per_shirt(tab) == "21.87" and shirts_a_day(tab) == "600"
  expect working_days(tab) == "21" and tick_count(tab) == 0
}
