// One press too many never starts a day, passes a night or says yes.
import test_tabs { BrowserTab, css, wait }
import ../page_helpers {
  closing_pause, day_and_time, open_at_fridays_potter, open_calendar, open_idle_week,
  open_with_one_step_left, pick_day, say_yes, tallies,
}
import ../rules/day { Day }

with test_tabs

fn expect_held_back(tab: BrowserTab, buttons: [Str], still_at: Duration, ready_at: Duration) {
  wait(still_at)
  expect buttons.all(button => tab.is_disabled(button))
  wait(ready_at - still_at)
  expect buttons.all(button => tab.is_enabled(button))
}

test "the calendar's days wait half a second, a yes one, and a closing's buttons one and a half" {
  set_time_limit(120s)
  tab = open_with_one_step_left()
  tab.click("Days")
  days = Day.all.map(day => "Play {day.title}") + ["Play the whole week"]
  expect_held_back(tab, days.map(label => label[..]), 400ms, 600ms)
  expect tab.texts(css(".calendar footer p"))
    == ["Picking a day starts it from the morning, in place of the one you're in."]

  tab.click("Play the whole week")
  expect tab.texts(css(".question p"))
    == ["A new week would take the place of the day you're in, and you couldn't get it back."]
  expect_held_back(tab, ["Yes, start a new week"], 900ms, 1100ms)

  tab.click("Keep playing")
  tab.click("Wait one step")
  expect_held_back(tab, ["Try again", "On to Wednesday"], 1300ms, 1700ms)
}

// The second press lands on whatever the first has brought under the pointer.
fn press_twice(tab: BrowserTab, target: Str) {
  tab.hover(target)
  for _ in 0..2 {
    tab.pointer_down()
    tab.pointer_up()
    wait(250ms)
  }
}

test "one click too many at the closing bell doesn't lose the day" {
  tab = open_with_one_step_left()
  tab.resize(390, 660)
  press_twice(tab, "Wait one step")
  expect tallies(tab) == ["6:00 pm", "0", "12", "5"]
}

test "a double tap on the calendar's button doesn't lose the day" {
  tab = open_with_one_step_left()
  tab.resize(390, 660)
  press_twice(tab, "Days")
  tab.reload()
  expect tallies(tab) == ["5:50 pm", "1", "12", "5"]
}

test "a double click on a day doesn't start it, but a yes does" {
  set_time_limit(120s)
  tab = open_at_fridays_potter()
  (width, height) = each((1280, 800), (390, 660))
  tab.resize(width, height)
  open_calendar(tab)
  tab.double_click("Play Tuesday")
  tab.reload()
  expect tab.is_visible("Friday") and tallies(tab)[0] == "8:50 am"

  pick_day(tab, "Tuesday")
  say_yes(tab, "Tuesday")
  expect tab.is_visible("Tuesday") and tallies(tab)[..2] == ["8:10 am", "59"]
}

test "one press too many at a week's closing bell neither passes the night nor restarts the day" {
  tab = open_idle_week(:monday)
  expect tab.is_disabled("On to Tuesday") and tab.is_disabled("Try again")
}

test "a double click passes just one night, and makes no move in the morning" {
  set_time_limit(120s)
  tab = open_idle_week(:tuesday)
  (width, height) = each((1280, 800), (390, 800))
  tab.resize(width, height)
  wait(closing_pause)
  tab.double_click("On to Wednesday")
  wait(5s)
  expect day_and_time(tab) == "Wednesday at 8:10 am"
}

// The screen lists them as `[Name]`, `[Name, state]` or `[Name: text]`.
fn enabled_controls(tab: BrowserTab) -> List<Text> {
  var names = List<Text>()
  for part in tab.screen().split('[') {
    (control, some(_)) = part.cut(']') else continue
    if not control.ends_with("disabled") { names.push(control.cut_text(": ").0.cut(',').0) }
  }

  names
}

fn just_after(press: Str) -> BrowserTab {
  tab = open_with_one_step_left()
  tab.click(press)
  wait(250ms)
  tab
}

// This doesn't depend on the layout, since any new control could be the one under the pointer.
test "nothing that a press has only just brought up can replace the day" {
  set_time_limit(120s)
  first = each("Days", "Help", "Wait one step", "Go to the florist")
  before = enabled_controls(open_with_one_step_left())
  var tab = just_after(first)
  appeared = enabled_controls(tab).filter(control => not before.has(control))
  expect not appeared.is_empty()
  for control in appeared {
    // Trying one control may have hidden the next.
    if tab.count(control) == 0 { tab = just_after(first) }
    tab.click(control)
    expect tallies(tab)[1] is "1" | "0"
  }
}

// Half a second is the slowest that a double click can be.
test "whatever is pressed just after a day is picked, it isn't taken for a yes" {
  set_time_limit(120s)
  delay = each(0ms, 250ms, 500ms)
  tab = open_with_one_step_left()
  pick_day(tab, "Sunday")
  wait(delay)
  for press in ["enter", "space"] + enabled_controls(tab) {
    tab.reload()
    pick_day(tab, "Sunday")
    wait(delay)
    if press is "enter" | "space" { tab.press(press) } else { tab.click(press) }
    expect tallies(tab)[..2] == ["5:50 pm", "1"]
  }
}
