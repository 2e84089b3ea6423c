import test_tabs { css, wait }
import ../page_helpers { debts, open_muted, start_day, swap, tallies }

with test_tabs

test "a new day leaves nothing of the old one, even in the middle of a walk" {
  tab = open_muted()
  swap(tab, get: [4])
  tab.click("Go to the cheesemaker")
  start_day(tab, "Monday")
  wait(5s)
  expect tallies(tab) == ["8:10 am", "59", "0", "0"] and debts(tab).is_empty()

  tab.click("Take a 3")
  start_day(tab, "Saturday")
  expect tab.count(css(".pitch")) == 6 and tab.texts(css(".total")) == ["0", "0"]
}

test "Sunday is different each time" {
  tab = open_muted()
  start_day(tab, "Sunday")
  tills = tab.texts(css(".pile"))
  start_day(tab, "Sunday")
  expect tab.texts(css(".pile")) != tills
}
