import test_tabs { BrowserTab, css }
import ../page_helpers {
  bests, go_on_to, leave_closing_by, open_new_week, open_tuesday_owing_four, wait_until_closing,
}

with test_tabs

fn lines(tab: BrowserTab) -> List<Text> {
  tab.texts(css(".week-table tbody td")).chunks(3).map(cells => cells.join(", "))
}

test "an idle week wins 1 of 18, which counts only once it's finished, and not for Monday" {
  set_time_limit(480s)
  tab = open_new_week()
  for day in ["Tuesday", "Wednesday", "Thursday", "Friday", "Saturday"] { go_on_to(tab, day) }
  expect bests(tab) == ("0 of 18", some("0 rosettes won"))
  wait_until_closing(tab)
  expect lines(tab) == [
    "Monday, 7 of 11, 1 of 3",
    "Tuesday, 12 of 17, 0 of 3",
    "Wednesday, 13 of 22, 0 of 3",
    "Thursday, 20 of 27, 0 of 3",
    "Friday, 23 of 33, 0 of 3",
    "Saturday, 26 of 38, 0 of 3",
    "Total, 101 of 148, 1 of 18",
  ]
  expect bests(tab) == ("1 of 18", some("0 rosettes won"))
}

test "a day that's tried again is in the table just once" {
  set_time_limit(120s)
  tab = open_tuesday_owing_four()
  wait_until_closing(tab)
  leave_closing_by(tab, "Try again")
  wait_until_closing(tab)
  expect lines(tab)
    == ["Monday, 7 of 11, 0 of 3", "Tuesday, 12 of 17, 0 of 3", "Total, 19 of 28, 0 of 6"]
}
