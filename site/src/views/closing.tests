import test_tabs { css, open_tab }
import ../page_helpers { swap, wait_until_closing, walk }

with test_tabs

test "the report and the accounts add up after one errand" {
  tab = open_tab("/")
  swap(tab, get: [3])
  walk(tab, "florist")
  swap(tab, give: [3])
  wait_until_closing(tab)
  expect tab.texts(css(".outcome"))
    == ["8 of 11 sales went through. With no runner, it would have been 7."]
  expect tab.texts(css(".unpaid")) == ["You owe the baker 3. The florist owes you 3."]
  expect tab.count(css("li.won")) == 0

  // The baker sells for 4, 7, 4 and 7, the florist twice for 14, and the cheesemaker twice for 16.
  expect tab.texts(css("tbody td")) == [
    "You", "10", "0", "10", "10", "0",
    "The baker", "26", "22", "48", "45", "3",
    "The florist", "43", "28", "71", "74", "-3",
    "The cheesemaker", "84", "32", "116", "116", "0",
    "The shoppers", "168", "-82", "86", "86", "0",
  ]
  expect tab.texts(css(".stock")) == [
    "The market opened with 31 pieces worth 331 quills, and closed with 31 pieces worth 331 quills.",
  ]
}

test "doing nothing only keeps the slate clean" {
  tab = open_tab("/")
  wait_until_closing(tab)
  expect tab.texts(css("li.won")) == ["A clean slate"]
}
