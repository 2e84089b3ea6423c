import test_tabs { BrowserTab, css, open_tab, wait }
import ../page_helpers {
  asked, day_and_time, debts, follow_hints, go_on_to, open_at_fridays_potter, open_calendar,
  open_idle_week, open_muted, open_with_one_step_left, pick_day, say_yes, start_day, swap, tallies,
  wait_until_closing, walk,
}

with test_tabs

test "a new day leaves nothing of the old one, even in the middle of a walk" {
  tab = open_muted()
  swap(tab, get: [4])
  tab.click("Go to the cheesemaker")
  start_day(tab, "Monday")
  wait(5s)
  expect tallies(tab) == ["8:10 am", "59", "0", "0"] and debts(tab).is_empty()

  tab.click("Take a 3")
  start_day(tab, "Saturday")
  expect tab.count(css(".pitch")) == 6 and tab.texts(css(".total")) == ["0", "0"]
}

test "a day's best result outlasts a worse one, and a reload" {
  set_time_limit(120s)
  tab = open_muted()
  wait_until_closing(tab)
  tab.click("Try again")
  swap(tab, get: [4])
  wait_until_closing(tab)
  expect tab.count(css("li.won")) == 0
  tab.click("On to Tuesday")
  expect tab.count(css(".pitch")) == 4
  tab.reload()
  tab.click("Days")
  expect tab.count(css(".ribbon.won")) == 1
  expect tab.attribute("Play Monday", "aria-description") == "1 rosette won"
}

test "two tabs that play different days side by side each keep their result" {
  set_time_limit(240s)
  (first, second) = (open_muted(), open_tab("/"))
  start_day(second, "Tuesday")
  second.click("Hints")
  first.click(css(".wait"))
  follow_hints(second)
  wait_until_closing(first)
  second.click("Days")
  expect second.attribute("Play Monday", "aria-description") == "1 rosette won"
  expect second.attribute("Play Tuesday", "aria-description") == "3 rosettes won"
}

test "Sunday is different each time" {
  tab = open_muted()
  start_day(tab, "Sunday")
  tills = tab.texts(css(".pile"))
  start_day(tab, "Sunday")
  expect tab.texts(css(".pile")) != tills
}

test "picking the day that you're in asks first, and keeping on loses nothing" {
  set_time_limit(120s)
  tab = open_at_fridays_potter()
  pick_day(tab, "Friday")
  expect asked(tab) == "Throw away Friday at 8:50 am?" and tab.is_focused("Keep playing")
  if each(true, false) { tab.click("Keep playing") } else { tab.press("escape") }
  expect tab.count(css("dialog")) == 0 and tab.is_focused("Days")
  tab.reload()
  expect tab.is_visible("At the potter's") and tallies(tab) == ["8:50 am", "55", "2", "0"]
}

test "a double click on a day doesn't start it, but a yes does" {
  set_time_limit(120s)
  tab = open_at_fridays_potter()
  (width, height) = each((1280, 800), (390, 660))
  tab.resize(width, height)
  open_calendar(tab)
  tab.double_click("Play Tuesday")
  tab.reload()
  expect tab.is_visible("Friday") and tallies(tab)[0] == "8:50 am"

  pick_day(tab, "Tuesday")
  say_yes(tab, "Tuesday")
  expect tab.is_visible("Tuesday") and tallies(tab)[..2] == ["8:10 am", "59"]
}

test "a swap makes a day half-played, even one that's been swapped back" {
  tab = open_muted()
  swap(tab, give: [10])
  swap(tab, get: [10])
  pick_day(tab, "Tuesday")
  expect asked(tab) == "Throw away Monday at 8:10 am?"
}

test "a cancel makes a day half-played until closing, but laying out a swap doesn't" {
  set_time_limit(120s)
  tab = open_muted()
  tab.click("Give a 10")
  pick_day(tab, "Friday")
  expect asked(tab) is none and tab.is_visible("Friday")

  tab.click(css(".cancel"))
  pick_day(tab, "Monday")
  expect asked(tab) == "Throw away Friday at 8:10 am?"
  tab.click("Keep playing")
  wait_until_closing(tab)
  pick_day(tab, "Monday")
  expect asked(tab) is none and tab.is_visible("Monday")
}

test "an old tab asks before it replaces the week that a closed one played" {
  set_time_limit(120s)
  (first, second) = (open_muted(), open_tab("/"))
  pick_day(second, "the whole week")
  go_on_to(second, "Tuesday")
  go_on_to(second, "Wednesday")
  walk(second, "florist")
  second.close()

  pick_day(first, "Friday")
  expect asked(first) == "Throw away the week, on Wednesday at 8:20 am?"
  first.click("Keep playing")
  expect day_and_time(first) == "Monday at 8:10 am"
  expect day_and_time(open_tab("/")) == "Wednesday at 8:20 am"

  start_day(first, "Friday")
  expect day_and_time(first) == "Friday at 8:10 am"
  expect day_and_time(open_tab("/")) == "Friday at 8:10 am"
}

test "one question names both this tab's day and another's week" {
  set_time_limit(120s)
  (first, second) = (open_muted(), open_tab("/"))
  walk(first, "cheesemaker")
  pick_day(second, "the whole week")
  say_yes(second, "a new week")
  go_on_to(second, "Tuesday")
  walk(second, "florist")

  pick_day(first, "Friday")
  expect asked(first) == "Throw away Monday at 8:30 am and the week, on Tuesday at 8:20 am?"
  expect first.texts(css(".question p")) == [
    "A new Friday would take the place of the day you're in and the week from another tab. The whole week would be lost, and you couldn't get them back.",
    "If the other tab is still open, you can play on there.",
  ]
  say_yes(first, "Friday")
  expect asked(first) is none and day_and_time(first) == "Friday at 8:10 am"
}

test "a day that another tab has finished isn't asked about" {
  set_time_limit(120s)
  (first, second) = (open_muted(), open_tab("/"))
  pick_day(second, "Tuesday")
  wait_until_closing(second)
  pick_day(first, "Friday")
  expect asked(first) is none and day_and_time(first) == "Friday at 8:10 am"
}

fn expect_held_back(tab: BrowserTab, buttons: [Str], still_at: Duration, ready_at: Duration) {
  wait(still_at)
  expect buttons.all(button => tab.is_disabled(button))
  wait(ready_at - still_at)
  expect buttons.all(button => tab.is_enabled(button))
}

test "the calendar's days wait half a second, a yes one, and a closing's buttons one and a half" {
  set_time_limit(120s)
  tab = open_with_one_step_left()
  tab.click("Days")
  days = Day.all.map(day => "Play {day.title}") + ["Play the whole week"]
  expect_held_back(tab, days.map(label => label[..]), 400ms, 600ms)
  expect tab.texts(css(".calendar footer p"))
    == ["Picking a day starts it from the morning, in place of the one you're in."]

  tab.click("Play the whole week")
  expect tab.texts(css(".question p"))
    == ["A new week would take the place of the day you're in, and you couldn't get it back."]
  expect_held_back(tab, ["Yes, start a new week"], 900ms, 1100ms)

  tab.click("Keep playing")
  tab.click("Wait one step")
  expect_held_back(tab, ["Try again", "On to Wednesday"], 1300ms, 1700ms)
}

test "in a week, the calendar and the question say that it's the week that would be lost" {
  set_time_limit(120s)
  tab = open_idle_week(:friday)
  go_on_to(tab, "Saturday")
  open_calendar(tab)
  expect tab.texts(css(".calendar footer > *")) == [
    "Picking a day starts it from the morning, in place of the week you're in.",
    "Back to Saturday",
  ]
  tab.click("Play Monday")
  expect asked(tab) == "Throw away the week, on Saturday at 8:10 am?"
  expect tab.texts(css(".question p")) == [
    "A new Monday would take the place of the week you're in. The whole week would be lost, and you couldn't get it back.",
  ]
}
