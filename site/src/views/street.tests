import test_tabs { BrowserTab, css, wait }
import ../page_helpers { open_muted, pick_day, start_day, tallies, walk }

with test_tabs

// Whether it's all in the window, and clear of a phone's bar of calls, once the street is at rest.
fn is_in_sight(tab: BrowserTab, target: Str, width: Int, height: Int) -> Bool {
  wait(2s)
  box = tab.bounding_box(target)
  -1.0 < box.x
    and box.x + box.width < F64(width + 1)
    and -1.0 < box.y
    and box.y + box.height < F64(height + 1)
    and not box.overlaps(tab.bounding_box(css(".calls")))
}

fn shows_runner(tab: BrowserTab, width: Int, height: Int) -> Bool {
  is_in_sight(tab, css(`.pitch[aria-current="true"]`), width, height)
    and is_in_sight(tab, css(".runner"), width, height)
}

test "turning a phone upright keeps the runner in sight, and then a swiped street stays put" {
  set_time_limit(120s)
  tab = open_muted()
  tab.resize(844, 390)
  start_day(tab, "Thursday")
  walk(tab, "potter")
  tab.resize(390, 844)
  expect shows_runner(tab, 390, 844)
  expect tab.is_visible("At the potter's") and tallies(tab)[0] == "8:50 am"

  tab.scroll_by(css(".street"), -2000.0, 0.0)
  tab.press("w")
  expect is_in_sight(tab, css("#pitch-fish"), 390, 844) and tallies(tab)[0] != "8:50 am"
}

test "a day that's picked opens on the runner, wherever the street had been swiped to" {
  set_time_limit(120s)
  tab = open_muted()
  tab.resize(390, 800)
  start_day(tab, "Thursday")
  wait(2s)
  tab.scroll_by(css(".street"), 2000.0, 0.0)
  expect is_in_sight(tab, css("#pitch-potter"), 390, 800)
  pick_day(tab, each("Monday", "Thursday", "the whole week"))
  expect shows_runner(tab, 390, 800) and tab.is_visible("At the baker's")
}
