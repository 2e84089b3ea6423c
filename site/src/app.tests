// The page as a whole. A rule's own tests are beside the file that keeps it.
import test_tabs { css, open_tab }
import ./page_helpers { open_idle_week, start_day, walk }
import ./rules/day { Day }

with test_tabs

test "it fits a phone" {
  tab = open_tab("/")
  tab.resize(360, 740)
  start_day(tab, "Saturday")
  walk(tab, "potter")
  expect not tab.overflows_horizontally(css("html"))
}

test "clicking about at random never breaks the page" {
  set_time_limit(480s)
  tab = open_tab("/")
  start_day(tab, "Friday")
  tab.run_random_steps(200)
}

test "clicking about at random in a week never breaks the page" {
  set_time_limit(480s)
  open_idle_week(each(Day.monday, Day.friday)).run_random_steps(60)
}
