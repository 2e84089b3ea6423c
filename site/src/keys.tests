import test_tabs { open_tab, wait }
import ./page_helpers { amounts, start_day, swap, tallies }

with test_tabs

test "the keys walk, swap and wait, and stop at the last open stall" {
  tab = open_tab("/")
  tab.press("left")
  tab.press("s")
  expect tallies(tab)[1] == "59"
  tab.click("Fetch for the florist")
  tab.press("s")
  tab.press("right")
  expect tab.is_visible("At the florist's") and tab.is_visible("3 of 12 pieces")
  tab.press("w")
  wait(5s)
  expect tallies(tab)[1] == "57"
}

test "a circle is canceled only once, however often the key is pressed" {
  tab = open_tab("/")
  start_day(tab, "Tuesday")
  tab.press("c")
  tab.press("c")
  expect amounts(tab).sorted() == ["3", "6", "7"]
}

test "the keys still work once the button that had the focus is disabled" {
  tab = open_tab("/")
  swap(tab, get: [3])
  tab.press("right")
  expect tab.is_visible("At the florist's")
}
