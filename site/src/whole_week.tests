// Playing a week from one day to the next, and trying a day of it again.
import test_tabs { css, open_tab }
import ./page_helpers {
  amounts, asked, day_and_time, debts, go_on_to, leave_closing_by, open_idle_week, open_muted,
  open_new_week, pick_day, satchel, say_yes, swap, tallies, wait_until_closing,
}

with test_tabs

test "a week's Monday opens just as the single one does" {
  single = open_muted().screen()
  tab = open_tab("/")
  pick_day(tab, "the whole week")
  expect tab.screen() == single
}

test "after an idle Monday, Tuesday opens with the money that was kept" {
  set_time_limit(120s)
  tab = open_new_week()
  wait_until_closing(tab)
  expect tallies(tab) == ["6:00 pm", "0", "7", "4"]
  go_on_to(tab, "Tuesday")
  expect day_and_time(tab) == "Tuesday at 8:10 am" and tallies(tab)[2] == "1"
  expect tab.texts(css("#pitch-baker .pile")) == ["1×2", "3", "4×2", "10×2"]
  expect tab.texts(css("#pitch-florist .pile")) == ["3", "4", "10×2", "20"]
  expect tab.texts(css("#pitch-cheese .pile")) == ["4×2", "50×2"]
  expect tab.texts(css("#pitch-tea .pile")) == ["1×2", "3×2", "4×2", "10"]
  expect satchel(tab) == ["×0", "×0", "×0", "×1", "×0", "×0"]
  wait_until_closing(tab)
  expect tab.texts(css(".outcome"))
    == ["12 of 17 sales went through. With no runner, it would have been 12."]
}

test "with no runner, Thursday would have gone as it does from that morning's money" {
  tab = open_idle_week(:thursday)
  expect tab.texts(css(".outcome"))
    == ["20 of 27 sales went through. With no runner, it would have been 20."]
}

test "trying again goes back to that morning, and the hints stay as they were left" {
  set_time_limit(240s)
  tab = open_new_week()
  swap(tab, get: [4])
  go_on_to(tab, "Tuesday")
  morning = (tab.texts(css(".pile")), debts(tab), amounts(tab))
  expect tab.count(css(".hint")) == 1
  swap(tab, give: [4])
  tab.click("Hints")
  wait_until_closing(tab)
  tab.reload()
  expect day_and_time(tab) == "Tuesday at 6:00 pm"

  leave_closing_by(tab, "Try again")
  expect asked(tab) is none and day_and_time(tab) == "Tuesday at 8:10 am"
  expect satchel(tab) == ["×0", "×0", "×1", "×1", "×0", "×0"]
    and tab.is_visible("You owe 4, overdue")
  expect (tab.texts(css(".pile")), debts(tab), amounts(tab)) == morning
  expect tab.count(css(".hint")) == 0
  go_on_to(tab, "Wednesday")
  expect tab.count(css(".hint")) == 0
  pick_day(tab, "the whole week")
  say_yes(tab, "a new week")
  expect day_and_time(tab) == "Monday at 8:10 am" and tab.count(css(".hint")) == 1
}
