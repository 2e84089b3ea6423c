import random
import test_tabs { BrowserTab, css, open_tab, wait }
import ../page_helpers {
  closing_pause, is_in_window, open_idle_week, open_muted, open_with_one_step_left, pick_day,
  start_day, tallies, wait_until_closing, walk,
}

with test_tabs

// Whether it's all in the window, and clear of a phone's bar of calls, once the street is at rest.
fn settles_in_the_clear(tab: BrowserTab, target: Str, width: Int, height: Int) -> Bool {
  wait(2s)
  is_in_window(tab, target, width, height)
    and not tab.bounding_box(target).overlaps(tab.bounding_box(css(".calls")))
}

fn shows_runner(tab: BrowserTab, width: Int, height: Int) -> Bool {
  settles_in_the_clear(tab, css(`.pitch[aria-current="true"]`), width, height)
    and settles_in_the_clear(tab, css(".runner"), width, height)
}

test "turning a phone upright keeps the runner in sight, and then a swiped street stays put" {
  set_time_limit(120s)
  tab = open_muted()
  tab.resize(844, 390)
  start_day(tab, "Thursday")
  walk(tab, "potter")
  tab.resize(390, 844)
  expect shows_runner(tab, 390, 844)
  expect tab.is_visible("At the potter's") and tallies(tab)[0] == "8:50 am"

  tab.scroll_by(css(".street"), -2000.0, 0.0)
  tab.press("w")
  expect settles_in_the_clear(tab, css("#pitch-fish"), 390, 844) and tallies(tab)[0] != "8:50 am"
}

test "a day that's picked opens on the runner, wherever the street had been swiped to" {
  set_time_limit(120s)
  tab = open_muted()
  tab.resize(390, 800)
  start_day(tab, "Thursday")
  wait(2s)
  tab.scroll_by(css(".street"), 2000.0, 0.0)
  expect settles_in_the_clear(tab, css("#pitch-potter"), 390, 800)
  pick_day(tab, each("Monday", "Thursday", "the whole week"))
  expect shows_runner(tab, 390, 800) and tab.is_visible("At the baker's")
}

const windows = [(390, 800), (844, 390), (344, 660), (660, 390), (820, 1100), (1280, 650)]

test "the street finds the runner at each new day or width, and otherwise waits for a move" {
  set_time_limit(240s)
  var rng = random.new(each(0..3)), size = 0
  tab = open_muted()
  tab.resize(390, 800)
  start_day(tab, "Thursday")
  for _ in 0..12 {
    walk(tab, ["fishmonger", "baker", "cheesemaker", "potter"][rng.below(4)])
    tab.scroll_by(css(".street"), [-2000.0, 2000.0][rng.below(2)], 0.0)
    tab.scroll_by(css(".counter h2"), 0.0, [-2000.0, 2000.0][rng.below(2)])
    wait(1s)
    match rng.below(4) {
      0 => start_day(tab, ["Thursday", "Sunday"][rng.below(2)])
      1 | 2 => {
        size = (size + 1 + rng.below(windows.size - 1)) % windows.size
        tab.resize(windows[size].0, windows[size].1)
      }
      else => {
        // A phone's height changes as its address bar comes and goes.
        left = tab.bounding_box(css(".street > svg")).x
        tab.resize(windows[size].0, windows[size].1 - 50)
        tab.resize(windows[size].0, windows[size].1)
        tab.press("w")
        tab.click("Hints")
        wait(2s)
        expect tab.bounding_box(css(".street > svg")).x == left
        continue
      }
    }

    expect shows_runner(tab, windows[size].0, windows[size].1)
  }
}

// The player may have scrolled down to the button, and a week's morning has a note above the
// street.
test "a day that follows a closing opens on the runner, with any note's button in sight too" {
  set_time_limit(240s)
  (width, height) = windows[each(0..4)]
  is_week = each(true, false)
  tab = if is_week { open_idle_week(:thursday) } else { open_with_one_step_left() }
  tab.resize(width, height)
  wait_until_closing(tab)
  wait(closing_pause)
  tab.scroll_by(css(".outcome"), 0.0, 200.0)
  tab.click(css(".report .primary"))
  expect shows_runner(tab, width, height)
  if is_week {
    expect settles_in_the_clear(tab, "Put the note away", width, height)
  }
}

test "Enter or Space walks to the stall that has the focus" {
  tab = open_muted()
  for (trade, key, time) in [("cheesemaker", "enter", "8:30 am"), ("baker", "space", "8:50 am")] {
    tab.focus("Go to the {trade}")
    tab.press(key)
    wait(3s)
    expect tab.is_visible("At the {trade}'s") and tallies(tab)[0] == time
  }
}

test "Monday opens with three stalls, and each till shows what's in it" {
  tab = open_tab("/")
  expect tab.count(css(".pitch")) == 3
  expect tab.texts(css("#pitch-baker .pile")) == ["1×2", "3×2", "4×2", "10"]
  expect tab.texts(css("#pitch-florist .pile")) == ["3", "10×2", "20"]
}
