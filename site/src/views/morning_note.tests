import test_tabs { BrowserTab, css, wait }
import ../page_helpers {
  day_and_time, debts, go_on_to, leave_closing_by, open_idle_week, open_new_week,
  open_tuesday_owing_four, wait_until_closing,
}

with test_tabs

fn note(tab: BrowserTab) -> List<Text> { tab.texts(css(".morning-note li")) }

test "Tuesday's note says what each seller banked, and who borrowed" {
  set_time_limit(120s)
  tab = open_new_week()
  expect note(tab).is_empty()
  go_on_to(tab, "Tuesday")
  expect tab.is_focused(css(".morning-note"))
  expect note(tab) == [
    "The baker banked 22 (four 4s and two 3s).",
    "The florist banked 10 (one 10).",
    "The cheesemaker banked 8 (two 4s).",
    "The cheesemaker borrowed 14 from the tea seller.",
    "The tea seller borrowed 7 from the florist.",
    "The florist borrowed 10 from the baker.",
    "The baker borrowed 13 from the cheesemaker.",
    "Nothing is overdue.",
  ]
}

test "Friday's note gives the whole of a loan that was netted" {
  set_time_limit(120s)
  tab = open_idle_week(:thursday)
  go_on_to(tab, "Friday")
  expect note(tab).has("The baker borrowed 14 from the florist.")
  expect debts(tab).has("The baker owes the florist 11.")
}

test "the note says what's overdue, and stays put away until the next morning or another try" {
  set_time_limit(120s)
  tab = open_tuesday_owing_four()
  expect note(tab).last() == "You owe the baker 4, overdue."
  tab.click("Put the note away")
  tab.reload()
  expect note(tab).is_empty() and day_and_time(tab) == "Tuesday at 8:10 am"
  wait_until_closing(tab)
  leave_closing_by(tab, each("Try again", "On to Wednesday"))
  expect note(tab).last() == "You owe the baker 4, overdue."
}

test "on a phone, the note is in sight as the morning begins" {
  set_time_limit(120s)
  tab = open_idle_week(:friday)
  tab.resize(390, 660)
  go_on_to(tab, "Saturday")
  wait(2s)
  expect 0.0 <= tab.bounding_box("Put the note away").y < 500.0
  expect not tab.overflows_horizontally(css("html"))
}

test "Saturday's note counts out a mixed deposit, and says who banked nothing" {
  set_time_limit(120s)
  tab = open_idle_week(:friday)
  go_on_to(tab, "Saturday")
  expect note(tab).has("The fishmonger banked 66 (one 50 and four 4s).")
  expect note(tab).has("The potter banked nothing.")
}
