// The page as a whole. A rule's own tests are beside the file that keeps it.
import test_tabs { css, open_tab }
import ./page_helpers { day_and_time, open_idle_week, start_day, tallies, walk }
import ./rules/day { Day }

with test_tabs

test "it fits a phone" {
  tab = open_tab("/")
  tab.resize(360, 740)
  start_day(tab, "Saturday")
  walk(tab, "potter")
  expect not tab.overflows_horizontally(css("html"))
}

test "clicking about at random never breaks the page" {
  set_time_limit(480s)
  tab = open_tab("/")
  start_day(tab, "Friday")
  tab.run_random_steps(200)
}

test "clicking about at random in a week never breaks the page" {
  set_time_limit(480s)
  open_idle_week(each(Day.monday, Day.friday)).run_random_steps(60)
}

test "README.md's example gets Femi their change" {
  tab = open_tab("/")
  expect day_and_time(tab) == "Monday at 8:10 am" and tab.is_visible("At the baker's")
  tab.click("Fetch for the florist")
  expect tab.texts(css(".laid-out > *")) == ["10", "4", "3", "3"]
  tab.click("Swap")
  walk(tab, "florist")
  tab.click("Make their change")
  tab.click("Swap")
  expect tab.texts(css(".thanks text")) == ["Thank you!", "3", "3"]
  expect tallies(tab) == ["8:20 am", "58", "1", "0"]
}
