// What each of two tabs keeps, and what it takes from the other. Asking before another tab's game
// is replaced is in views/question.tests.
import json
import random
import test_tabs { BrowserTab, css, open_tab }
import ../page_helpers {
  day_and_time, follow_hints, go_on_to, leave_closing_by, open_idle_week, open_muted, open_saved,
  start_day, tallies, wait_until_closing, walk,
}
import ../rules/helpers { idle_week }

with test_tabs

test "two tabs each play their own day" {
  set_time_limit(120s)
  (first, second) = (open_tab("/"), open_tab("/"))
  start_day(second, "Friday")
  first.click("Go to the cheesemaker")
  walk(second, "potter")
  expect first.is_visible("Monday") and tallies(first)[0] == "8:30 am"
  expect second.is_visible("Friday") and tallies(second)[0] == "8:50 am"
}

test "a tab's day outlasts a reload, even once another tab has started a different one" {
  (first, second) = (open_muted(), open_tab("/"))
  walk(first, "cheesemaker")
  start_day(second, "Friday")
  first.reload()
  expect first.is_visible("Monday") and tallies(first)[0] == "8:30 am"
}

test "a new tab opens the latest day, and an old one catches up if that goes on from its own" {
  first = open_muted()
  start_day(first, "Friday")
  walk(first, "florist")
  second = open_tab("/")
  walk(second, "tea seller")
  first.reload()
  expect first.is_visible("At the tea seller's") and tallies(first)[0] == "8:40 am"
}

test "a tab catches up with a week that has gone on in another, but not with a single day" {
  set_time_limit(120s)
  (first, second) = (open_idle_week(:monday), open_tab("/"))
  go_on_to(second, "Tuesday")
  first.reload()
  expect day_and_time(first) == "Tuesday at 8:10 am"

  start_day(second, "Tuesday")
  walk(second, "florist")
  first.reload()
  expect day_and_time(first) == "Tuesday at 8:10 am"
}

test "a reload catches up with a tab that has gone on, even after trying the day again" {
  tab = open_saved(idle_week(:wednesday))
  leave_closing_by(tab, "Try again")
  expect day_and_time(tab) == "Wednesday at 8:10 am"
  tab.store(:local, "session", json.encode(idle_week(:thursday, steps: 0)))
  tab.reload()
  expect day_and_time(tab) == "Thursday at 8:10 am"
}

// A tab may catch up with another that has played on from where it was.
test "however two tabs take turns, a reload never takes back a move" {
  set_time_limit(120s)
  var rng = random.new(each(0..3))
  tabs = [open_muted(), open_tab("/")]
  for _ in 0..25 {
    tab = tabs[rng.below(2)]
    match rng.below(6) {
      0 => start_day(tab, ["Monday", "Sunday"][rng.below(2)])
      1..=3 => tab.press(["left", "right"][rng.below(2)])
      else => {
        (title, steps_left, scene) = progress(tab)
        tab.reload()
        (title_now, steps_left_now, scene_now) = progress(tab)
        expect title_now == title and steps_left_now <= steps_left
        if steps_left_now == steps_left { expect scene_now == scene }
      }
    }
  }
}

fn progress(tab: BrowserTab) -> (Text, Int, List<Text>) {
  steps_left = tallies(tab)[1].to_int() else panic("the steps left are a number")
  (tab.texts(css(".tallies dt"))[0], steps_left, tab.texts(css(".pile, .counter h2")))
}

test "each tab's hints are as its own switch or its last new day left them, through any reloads" {
  set_time_limit(120s)
  var rng = random.new(each(0..3))
  tabs = [open_muted(), open_tab("/")]
  var expected = [true, true]
  for _ in 0..25 {
    i = rng.below(2)
    tab = tabs[i]
    match rng.below(6) {
      0 => {
        picked = ["Monday", "Tuesday"][rng.below(2)]
        start_day(tab, picked)
        expected[i] = picked == "Monday"
      }
      1 => tab.press(["left", "right"][rng.below(2)])
      2 | 3 => {
        // It isn't a move, so it doesn't make this tab's day the latest.
        latest = tab.stored(:local, "session")
        tab.click("Hints")
        expect tab.stored(:local, "session") == latest
        expected[i] = not expected[i]
      }
      else => tab.reload()
    }

    expect tabs.map(each_tab => each_tab.count(css(".hint")) == 1) == expected
  }
}

test "two tabs that play different days side by side each keep their result" {
  set_time_limit(240s)
  (first, second) = (open_muted(), open_tab("/"))
  start_day(second, "Tuesday")
  second.click("Hints")
  first.click(css(".wait"))
  follow_hints(second)
  wait_until_closing(first)
  second.click("Days")
  expect second.attribute("Play Monday", "aria-description") == "1 rosette won"
  expect second.attribute("Play Tuesday", "aria-description") == "3 rosettes won"
}
