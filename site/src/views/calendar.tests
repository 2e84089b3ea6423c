import test_tabs { css, wait }
import ../page_helpers { debts, open_muted, start_day, swap, tallies, wait_until_closing }

with test_tabs

test "a new day leaves nothing of the old one, even in the middle of a walk" {
  tab = open_muted()
  swap(tab, get: [4])
  tab.click("Go to the cheesemaker")
  start_day(tab, "Monday")
  wait(5s)
  expect tallies(tab) == ["8:10 am", "59", "0", "0"] and debts(tab).is_empty()

  tab.click("Take a 3")
  start_day(tab, "Saturday")
  expect tab.count(css(".pitch")) == 6 and tab.texts(css(".total")) == ["0", "0"]
}

test "a day's best result outlasts a worse one, and a reload" {
  set_time_limit(120s)
  tab = open_muted()
  wait_until_closing(tab)
  tab.click("Try again")
  swap(tab, get: [4])
  wait_until_closing(tab)
  expect tab.count(css("li.won")) == 0
  tab.click("On to Tuesday")
  expect tab.count(css(".pitch")) == 4
  tab.reload()
  tab.click("Days")
  expect tab.count(css(".ribbon.won")) == 1
  expect tab.attribute("Play Monday", "aria-description") == "1 rosette won"
}

test "Sunday is different each time" {
  tab = open_muted()
  start_day(tab, "Sunday")
  tills = tab.texts(css(".pile"))
  start_day(tab, "Sunday")
  expect tab.texts(css(".pile")) != tills
}
