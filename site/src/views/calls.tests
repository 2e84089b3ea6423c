import test_tabs { BrowserTab, css }
import ../page_helpers { open_at_fridays_potter }

with test_tabs

// The calls that lie wholly within the bar, from left to right.
fn calls_in_view(tab: BrowserTab) -> List<Text> {
  bar = tab.bounding_box(css(".calls ul"))
  (calls, boxes) = (tab.texts(css(".call")), tab.bounding_boxes(css(".call")))
  List
    .filled_by(calls.size, i => i)
    .filter(
      i => bar.x - 0.5 <= boxes[i].x and boxes[i].x + boxes[i].width <= bar.x + bar.width + 0.5
    )
    .sorted_by(i => boxes[i].x)
    .map(i => calls[i])
}

test "a phone's bar shows the call that can be served, and that there's another after it" {
  set_time_limit(120s)
  tab = open_at_fridays_potter()
  tab.resize(390, 800)
  expect calls_in_view(tab).map(call => call.contains("Potter needs to give 27")) == [true]
  expect tab.texts(css(".call-count")) == ["2 calls"]
  tab.scroll_by(css(".calls ul"), 400.0, 0.0)
  expect calls_in_view(tab).map(call => call.contains("Fishmonger needs to give 37")) == [true]
}

test "a desktop's list begins with whoever will give up first, in reach or not" {
  set_time_limit(120s)
  tab = open_at_fridays_potter()
  tab.resize(1280, 800)
  expect tab.texts(css(".call strong"))
    == ["Fishmonger needs to give 37", "Potter needs to give 27"]
  boxes = tab.bounding_boxes(css(".call"))
  expect boxes[0].y < boxes[1].y
}
