import test_tabs { css, open_tab, wait }
import ../page_helpers { open_muted, swap, tallies, walk }

with test_tabs

test "the clock stands still while you think, and going where you are costs nothing" {
  tab = open_tab("/")
  wait(10m)
  walk(tab, "baker")
  expect tallies(tab) == ["8:10 am", "59", "0", "0"]
  walk(tab, "cheesemaker")
  expect tallies(tab) == ["8:30 am", "57", "0", "0"]
}

test "a walk can be turned round halfway" {
  tab = open_tab("/")
  tab.click("Go to the cheesemaker")
  walk(tab, "baker")
  expect tab.attribute("Go to the baker", "aria-current") == "true"
  expect tallies(tab)[1] == "57"
}

test "waiting runs on through easy sales, can be stopped, and ends at the next call" {
  tab = open_tab("/")
  swap(tab, get: [3])
  walk(tab, "florist")
  swap(tab, give: [3])
  tab.click("Wait for a call")
  tab.click("Stop waiting")
  wait(1m)
  expect tallies(tab) == ["8:30 am", "57", "1", "0"]
  tab.click("Wait for a call")
  wait(1m)
  expect tallies(tab) == ["9:40 am", "50", "2", "0"]
  expect tab.is_visible("Cheesemaker needs to give 8")
}

test "waiting doesn't run on to closing while there are debts" {
  tab = open_muted()
  swap(tab, get: [1])
  for _ in 0..60 {
    if tab.is_visible("Closing is near, and there are still debts on the slate.") { break }
    tab.click(css(".wait"))
    wait(30s)
  }

  expect tallies(tab)[0] == "4:00 pm" and tab.is_visible("Wait one step")
}
