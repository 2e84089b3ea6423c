import random { Rng }
import test_tabs { BrowserTab, css, open_tab, wait }
import ../page_helpers {
  asked, open_muted, open_with_one_step_left, pick_day, start_day, tallies, walk,
}
import ../rules/week { Day }

with test_tabs

// The second press lands on whatever the first has brought under the pointer.
fn press_twice(tab: BrowserTab, target: Str) {
  tab.hover(target)
  for _ in 0..2 {
    tab.pointer_down()
    tab.pointer_up()
    wait(250ms)
  }
}

test "one click too many at the closing bell doesn't lose the day" {
  tab = open_with_one_step_left()
  tab.resize(390, 660)
  press_twice(tab, "Wait one step")
  expect tallies(tab) == ["6:00 pm", "0", "12", "5"]
}

test "a double tap on the calendar's button doesn't lose the day" {
  tab = open_with_one_step_left()
  tab.resize(390, 660)
  press_twice(tab, "Days")
  tab.reload()
  expect tallies(tab) == ["5:50 pm", "1", "12", "5"]
}

// The screen lists them as `[Name]`, `[Name, state]` or `[Name: text]`.
fn enabled_controls(tab: BrowserTab) -> List<Text> {
  var names = List<Text>()
  for part in tab.screen().split('[') {
    (control, some(_)) = part.cut(']') else continue
    if not control.ends_with("disabled") { names.push(control.cut_text(": ").0.cut(',').0) }
  }

  names
}

fn just_after(press: Str) -> BrowserTab {
  tab = open_with_one_step_left()
  tab.click(press)
  wait(250ms)
  tab
}

// This doesn't depend on the layout, since any new control could be the one under the pointer.
test "nothing that a press has only just brought up can replace the day" {
  set_time_limit(120s)
  first = each("Days", "Help", "Wait one step", "Go to the florist")
  before = enabled_controls(open_with_one_step_left())
  var tab = just_after(first)
  appeared = enabled_controls(tab).filter(control => not before.has(control))
  expect not appeared.is_empty()
  for control in appeared {
    // Trying one control may have hidden the next.
    if tab.count(control) == 0 { tab = just_after(first) }
    tab.click(control)
    expect tallies(tab)[1] is "1" | "0"
  }
}

// Half a second is the slowest that a double click can be.
test "whatever is pressed just after a day is picked, it isn't taken for a yes" {
  set_time_limit(120s)
  delay = each(0ms, 250ms, 500ms)
  tab = open_with_one_step_left()
  pick_day(tab, "Sunday")
  wait(delay)
  for press in ["enter", "space"] + enabled_controls(tab) {
    tab.reload()
    pick_day(tab, "Sunday")
    wait(delay)
    if press is "enter" | "space" { tab.press(press) } else { tab.click(press) }
    expect tallies(tab)[..2] == ["5:50 pm", "1"]
  }
}

// Does something at random, and returns whether it was a step, a swap or a cancel.
fn potter_about(tab: BrowserTab, edit rng: Rng) -> Bool {
  if tallies(tab)[1] == "0" { return false }
  match rng.below(7) {
    0 => tab.click("Hints")
    1 => tab.reload()
    2 if tab.is_enabled("Take a 10") => tab.click("Take a 10")
    3 if tab.count(css(".cancel")) == 1 => {
      tab.click(css(".cancel"))
      return true
    }
    4 if tab.is_enabled(css(".counter .primary")) => {
      tab.click(css(".counter .primary"))
      return true
    }
    5 => {
      tab.click(css(".wait"))
      return true
    }
    else => {}
  }

  false
}

test "however a day has gone, it's asked about just when it's half-played, and only a yes ends it" {
  set_time_limit(120s)
  var rng = random.new(each(0..4))
  tab = open_with_one_step_left()
  var has_moved = true
  for _ in 0..12 {
    for _ in 0..rng.below(5) {
      if potter_about(tab, edit rng) { has_moved = true }
    }

    // Opening the calendar stops the clock.
    tab.click("Days")
    tab.press("escape")
    (title, time) = (tab.texts(css(".tallies dt"))[0], tallies(tab)[0])
    before = day_as_it_stands(tab)
    picked = Day.all[rng.below(7)].title
    pick_day(tab, picked)
    if has_moved and time != "6:00 pm" {
      expect asked(tab) == "Throw away {title} at {time}?"
      wait(10s)
      answer = rng.below(3)
      if answer < 2 {
        if answer == 0 { tab.press("escape") } else { tab.click("Keep playing") }
        expect day_as_it_stands(tab) == before
        continue
      }

      tab.click("Yes, start {picked}")
    }

    expect asked(tab) is none and tab.is_visible(picked) and tallies(tab)[0] == "8:10 am"
    has_moved = false
  }
}

fn day_as_it_stands(tab: BrowserTab) -> (Text, Text?, Text?) {
  (tab.screen(), tab.stored(:local, "session"), tab.stored(:session, "tab-session"))
}

test "a tab's day outlasts a reload, even once another tab has started a different one" {
  (first, second) = (open_muted(), open_tab("/"))
  walk(first, "cheesemaker")
  start_day(second, "Friday")
  first.reload()
  expect first.is_visible("Monday") and tallies(first)[0] == "8:30 am"
}

test "a new tab opens the latest day, and an old one catches up if that goes on from its own" {
  first = open_muted()
  start_day(first, "Friday")
  walk(first, "florist")
  second = open_tab("/")
  walk(second, "tea seller")
  first.reload()
  expect first.is_visible("At the tea seller's") and tallies(first)[0] == "8:40 am"
}

// A tab may catch up with another that has played on from where it was.
test "however two tabs take turns, a reload never takes back a move" {
  set_time_limit(120s)
  var rng = random.new(each(0..3))
  tabs = [open_muted(), open_tab("/")]
  for _ in 0..25 {
    tab = tabs[rng.below(2)]
    match rng.below(6) {
      0 => start_day(tab, ["Monday", "Sunday"][rng.below(2)])
      1..=3 => tab.press(["left", "right"][rng.below(2)])
      else => {
        (title, steps_left, scene) = progress(tab)
        tab.reload()
        (title_now, steps_left_now, scene_now) = progress(tab)
        expect title_now == title and steps_left_now <= steps_left
        if steps_left_now == steps_left { expect scene_now == scene }
      }
    }
  }
}

fn progress(tab: BrowserTab) -> (Text, Int, List<Text>) {
  steps_left = tallies(tab)[1].to_int() else panic("the steps left are a number")
  (tab.texts(css(".tallies dt"))[0], steps_left, tab.texts(css(".pile, .counter h2")))
}

test "each tab's hints are as its own switch or its last new day left them, through any reloads" {
  set_time_limit(120s)
  var rng = random.new(each(0..3))
  tabs = [open_muted(), open_tab("/")]
  var expected = [true, true]
  for _ in 0..25 {
    i = rng.below(2)
    tab = tabs[i]
    match rng.below(6) {
      0 => {
        picked = ["Monday", "Tuesday"][rng.below(2)]
        start_day(tab, picked)
        expected[i] = picked == "Monday"
      }
      1 => tab.press(["left", "right"][rng.below(2)])
      2 | 3 => {
        // It isn't a move, so it doesn't make this tab's day the latest.
        latest = tab.stored(:local, "session")
        tab.click("Hints")
        expect tab.stored(:local, "session") == latest
        expected[i] = not expected[i]
      }
      else => tab.reload()
    }

    expect tabs.map(each_tab => each_tab.count(css(".hint")) == 1) == expected
  }
}
