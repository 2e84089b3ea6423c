import random
import test_tabs { BrowserTab, css, open_tab, wait }
import ../page_helpers { open_at_fridays_potter, open_muted, start_day, tallies, walk }

with test_tabs

// The calls that lie wholly within the bar, from left to right.
fn calls_in_view(tab: BrowserTab) -> List<Text> {
  bar = tab.bounding_box(css(".calls ul"))
  (calls, boxes) = (tab.texts(css(".call")), tab.bounding_boxes(css(".call")))
  List
    .filled_by(calls.size, i => i)
    .filter(
      i => bar.x - 0.5 <= boxes[i].x and boxes[i].x + boxes[i].width <= bar.x + bar.width + 0.5
    )
    .sorted_by(i => boxes[i].x)
    .map(i => calls[i])
}

test "a phone's bar shows the call that can be served, and that there's another after it" {
  set_time_limit(120s)
  tab = open_at_fridays_potter()
  tab.resize(390, 800)
  expect calls_in_view(tab).map(call => call.contains("Potter needs to give 27")) == [true]
  expect tab.texts(css(".call-count")) == ["2 calls"]
  tab.scroll_by(css(".calls ul"), 400.0, 0.0)
  expect calls_in_view(tab).map(call => call.contains("Fishmonger needs to give 37")) == [true]
}

test "a desktop's list begins with whoever will give up first, in reach or not" {
  set_time_limit(120s)
  tab = open_at_fridays_potter()
  tab.resize(1280, 800)
  expect tab.texts(css(".call strong"))
    == ["Fishmonger needs to give 37", "Potter needs to give 27"]
  boxes = tab.bounding_boxes(css(".call"))
  expect boxes[0].y < boxes[1].y
}

test "after any step, a phone's bar begins with a call in reach if there is one, and counts them" {
  set_time_limit(240s)
  (day, width) = each(("Friday", 390), ("Saturday", 360), ("Sunday", 600))
  var rng = random.new(width), mixed_bars = 0
  tab = open_muted()
  tab.resize(width, 800)
  start_day(tab, day)
  for _ in 0..30 {
    steps_left = tallies(tab)[1]
    tab.press(["left", "right", "right"][rng.below(3)])
    wait(500ms)
    calls = tab.texts(css(".call"))
    if calls.is_empty() or tallies(tab)[1] == steps_left { continue }
    expect tab.texts(css(".call-count")) == if calls.size > 1 { ["{calls.size} calls"] } else { [] }

    in_reach = calls.filter(call => not call.contains("too far"))
    too_far = calls.filter(call => call.contains("too far"))
    in_view = calls_in_view(tab)
    expect not in_view.is_empty() and (in_reach + too_far).starts_with(in_view)
    if not in_reach.is_empty() and not too_far.is_empty() { mixed_bars += 1 }

    // The player may have looked along the bar before the next step.
    if rng.chance(0.5) { tab.scroll_by(css(".calls ul"), 900.0, 0.0) }
  }

  expect mixed_bars > 0
}

test "the first call says who needs what, and counts down as you walk" {
  tab = open_tab("/")
  expect tab.texts(css(".call > *")) == [
    "Florist needs to give 6",
    "Femi offers 20 for tulips at 14.",
    "Waits 9 steps · you're 1 away",
  ]
  walk(tab, "florist")
  expect tab.texts(css(".timing")) == ["Waits 8 steps · you're here"]
  expect tab.texts(css(".plea .due")) == ["6"] and tab.count(css(".plea circle")) == 8
  expect tab.attribute(css(".runner"), "style") == "transform: translate(451px, 390px);"
}

test "a customer who's kept waiting gives up" {
  tab = open_tab("/")
  for _ in 0..8 { tab.click("Wait one step") }
  expect tab.texts(css(".timing")) == ["Waits 1 step · you're 1 away"]
  tab.click("Wait one step")
  expect tab.texts(css(".timing"))[0] == "Last chance · too far to reach"
  expect tallies(tab) == ["9:40 am", "50", "1", "0"]
  tab.click("Wait one step")
  expect tallies(tab) == ["9:50 am", "49", "1", "1"]
  expect tab.texts(css(".sorry")) == ["Never mind."]
}
