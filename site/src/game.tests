import test_tabs { BrowserTab, wait }
import ./page_helpers { open_with_one_step_left, tallies }

with test_tabs

// The second press lands on whatever the first has brought under the pointer.
fn press_twice(tab: BrowserTab, target: Str) {
  tab.hover(target)
  for _ in 0..2 {
    tab.pointer_down()
    tab.pointer_up()
    wait(250ms)
  }
}

test "one click too many at the closing bell doesn't lose the day" {
  tab = open_with_one_step_left()
  tab.resize(390, 660)
  press_twice(tab, "Wait one step")
  expect tallies(tab) == ["6:00 pm", "0", "12", "5"]
}

test "a double tap on the calendar's button doesn't lose the day" {
  tab = open_with_one_step_left()
  tab.resize(390, 660)
  press_twice(tab, "Days")
  tab.reload()
  expect tallies(tab) == ["5:50 pm", "1", "12", "5"]
}
