import json
import random
import test_tabs { css, open_tab }
import ../page_helpers { open_muted, open_saved, start_day, swap, walk }
import ../rules/helpers { random_move }
import ../rules/session { Session }

with test_tabs

test "an IOU goes on the slate, and comes off when it's settled" {
  tab = open_tab("/")
  expect tab.is_visible("Nobody owes anybody anything.")
  swap(tab, get: [4, 3])
  walk(tab, "florist")
  swap(tab, give: [10])
  expect tab.texts(css(".debt text")) == ["7", "10"]
  expect tab.count(css(`[aria-label="The florist owes you 10."]`)) == 1
  tab.click("Settle up")
  tab.click("Swap with an IOU")
  expect tab.attribute(css(".debt"), "aria-label") == "You owe the baker 7."

  // It starts from the runner at the bottom, and points up and to the left, where the baker is.
  expect tab.attribute(css(".debt"), "transform") == "translate(0 72) rotate(-146)"
}

test "Tuesday's circle cancels by its smallest debt, and no money moves" {
  tab = open_tab("/")
  start_day(tab, "Tuesday")
  tills = tab.texts(css(".pile"))
  expect tab.texts(css(".circling text")) == ["14", "7", "10", "13"]
  tab.click("Cancel 7 around the circle")
  expect tab.texts(css(".debt text")).sorted() == ["3", "6", "7"]
  expect tab.count(css(".circling")) == 0 and tab.count(css(".cancel")) == 0
  expect tab.texts(css(".pile")) == tills
}

// The way round through the runner wipes off five 6s, and the sellers' own only four 7s.
test "of two circles, the one that's marked is the one that's canceled" {
  tab = open_muted()
  start_day(tab, "Tuesday")
  swap(tab, get: [3, 3])
  walk(tab, "florist")
  swap(tab, give: [3, 3])
  expect tab.texts(css(".circling text")) == ["14", "7", "13", "6", "6"]
  tab.click("Cancel 6 around the circle")
  expect tab.texts(css(".debt text")) == ["8", "1", "10", "7"]
}

test "canceling leaves a half-made swap on the counter" {
  tab = open_muted()
  start_day(tab, "Tuesday")
  tab.click("Take a 4")
  tab.click("Cancel 7 around the circle")
  expect tab.texts(css(".total")) == ["4", "4"]
}

test "on a week's crowded slate, no amount is written over another" {
  set_time_limit(120s)
  var session = Session.new_week(), week = session.replay(), rng = random.new(each(0..6))
  while session.day != :saturday or week.today.time < 30 {
    if week.go_on() { session = session.next_morning() }
    move = random_move(week.today, edit rng)
    if week.play(move) { session.moves.push(move) }
  }

  centers = open_saved(json.encode(session))
    .bounding_boxes(css(".debt text"))
    .map(box => Point { x: box.x + box.width / 2.0, y: box.y + box.height / 2.0 })
  expect centers.size >= 8
  for i, center in centers {
    expect centers[..i].all(other => distance(center, other) > 16.0)
  }
}
