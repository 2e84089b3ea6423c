import test_tabs { css, open_tab }
import ./page_helpers {
  asked, day_and_time, follow_hints, go_on_to, leave_closing_by, open_idle_week, open_muted,
  open_new_week, open_saved, pick_day, satchel, say_yes, swap, tallies, wait_until_closing,
}
import ./rules/helpers { morning_by_the_hints }
import ./rules/week { Day }

with test_tabs

test "a week's Monday opens just as the single one does" {
  single = open_muted().screen()
  tab = open_tab("/")
  pick_day(tab, "the whole week")
  expect tab.screen() == single
}

test "after an idle Monday, Tuesday opens with the money that was kept" {
  set_time_limit(120s)
  tab = open_new_week()
  wait_until_closing(tab)
  expect tallies(tab) == ["6:00 pm", "0", "7", "4"]
  go_on_to(tab, "Tuesday")
  expect day_and_time(tab) == "Tuesday at 8:10 am" and tallies(tab)[2] == "1"
  expect tab.texts(css("#pitch-baker .pile")) == ["1×2", "3", "4×2", "10×2"]
  expect tab.texts(css("#pitch-florist .pile")) == ["3", "4", "10×2", "20"]
  expect tab.texts(css("#pitch-cheese .pile")) == ["4×2", "50×2"]
  expect tab.texts(css("#pitch-tea .pile")) == ["1×2", "3×2", "4×2", "10"]
  expect satchel(tab) == ["×0", "×0", "×0", "×1", "×0", "×0"]
  wait_until_closing(tab)
  expect tab.texts(css(".outcome"))
    == ["12 of 17 sales went through. With no runner, it would have been 12."]
}

test "with no runner, Thursday would have gone as it does from that morning's money" {
  tab = open_idle_week(:thursday)
  expect tab.texts(css(".outcome"))
    == ["20 of 27 sales went through. With no runner, it would have been 20."]
}

test "trying again goes back to that morning, and the hints stay as they were left" {
  set_time_limit(240s)
  tab = open_new_week()
  swap(tab, get: [4])
  go_on_to(tab, "Tuesday")
  morning = tab.texts(css(".pile, .debt"))
  expect tab.count(css(".hint")) == 1
  swap(tab, give: [4])
  tab.click("Hints")
  wait_until_closing(tab)
  tab.reload()
  expect day_and_time(tab) == "Tuesday at 6:00 pm"

  leave_closing_by(tab, "Try again")
  expect asked(tab) is none and day_and_time(tab) == "Tuesday at 8:10 am"
  expect satchel(tab) == ["×0", "×0", "×1", "×1", "×0", "×0"]
    and tab.is_visible("You owe 4, overdue")
  expect tab.texts(css(".pile, .debt")) == morning and tab.count(css(".hint")) == 0
  go_on_to(tab, "Wednesday")
  expect tab.count(css(".hint")) == 0
  pick_day(tab, "the whole week")
  say_yes(tab, "a new week")
  expect day_and_time(tab) == "Monday at 8:10 am" and tab.count(css(".hint")) == 1
}

test "clicking about at random in a week never breaks the page" {
  set_time_limit(480s)
  open_idle_week(each(Day.monday, Day.friday)).run_random_steps(60)
}

test "the help explains the week" {
  tab = open_muted()
  tab.click("Help")
  for words in ["Play the whole week.", "bank", "overdue"] {
    expect tab.has_text(css(".help"), words)
  }
}

// A hint that asked for a refused swap would find its button disabled. Each run goes on from the
// days that the hints have played before it.
test "the hints can be followed through each day of a week, to its closing bell" {
  set_time_limit(480s)
  weekday = Day.all[each(0..6)]
  tab = open_saved(morning_by_the_hints(weekday))
  follow_hints(tab)
  expect day_and_time(tab) == "{weekday.title} at 6:00 pm"
  expect tab.is_visible("That's the end of the week.") == (weekday == :saturday)
}
