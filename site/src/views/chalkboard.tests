import json
import random
import test_tabs { BrowserTab, css, open_tab }
import ../page_helpers {
  go_on_to, open_idle_week, open_muted, open_saved, start_day, swap, tallies, walk,
}
import ../rules/helpers { random_move }
import ../rules/session { Session }

with test_tabs

test "an IOU goes on the slate, and comes off when it's settled" {
  tab = open_tab("/")
  expect tab.is_visible("Nobody owes anybody anything.")
  swap(tab, get: [4, 3])
  walk(tab, "florist")
  swap(tab, give: [10])
  expect tab.texts(css(".debt text")) == ["7", "10"]
  expect tab.count(css(`[aria-label="The florist owes you 10."]`)) == 1
  tab.click("Settle up")
  tab.click("Swap with an IOU")
  expect tab.attribute(css(".debt"), "aria-label") == "You owe the baker 7."

  // It starts from the runner at the bottom, and points up and to the left, where the baker is.
  expect tab.attribute(css(".debt"), "transform") == "translate(0 72) rotate(-146)"
}

test "Tuesday's circle cancels by its smallest debt, and no money moves" {
  tab = open_tab("/")
  start_day(tab, "Tuesday")
  tills = tab.texts(css(".pile"))
  expect tab.texts(css(".circling text")) == ["14", "7", "10", "13"]
  tab.click("Cancel 7 around the circle")
  expect tab.texts(css(".debt text")).sorted() == ["3", "6", "7"]
  expect tab.count(css(".circling")) == 0 and tab.count(css(".cancel")) == 0
  expect tab.texts(css(".pile")) == tills
}

// The way round through the runner wipes off five 6s, and the sellers' own only four 7s.
test "of two circles, the one that's marked is the one that's canceled" {
  tab = open_muted()
  start_day(tab, "Tuesday")
  swap(tab, get: [3, 3])
  walk(tab, "florist")
  swap(tab, give: [3, 3])
  expect tab.texts(css(".circling text")) == ["14", "7", "13", "6", "6"]
  tab.click("Cancel 6 around the circle")
  expect tab.texts(css(".debt text")) == ["8", "1", "10", "7"]
}

test "canceling leaves a half-made swap on the counter" {
  tab = open_muted()
  start_day(tab, "Tuesday")
  tab.click("Take a 4")
  tab.click("Cancel 7 around the circle")
  expect tab.texts(css(".total")) == ["4", "4"]
}

test "on a week's crowded slate, no amount is written over another" {
  set_time_limit(120s)
  var session = Session.new_week(), week = session.replay(), rng = random.new(each(0..6))
  while session.day != :saturday or week.today.time < 30 {
    if week.go_on() { session = session.next_morning() }
    move = random_move(week.today, edit rng)
    if week.play(move) { session.moves.push(move) }
  }

  centers = open_saved(json.encode(session))
    .bounding_boxes(css(".debt text"))
    .map(box => Point { x: box.x + box.width / 2.0, y: box.y + box.height / 2.0 })
  expect centers.size >= 8
  for i, center in centers {
    expect centers[..i].all(other => distance(center, other) > 16.0)
  }
}

// The debts that are given in words, or else by an amount that no other overlaps.
fn legible_debts(tab: BrowserTab) -> List<Text> {
  var legible = Set.of(tab.texts(css(".chalkboard li")))
  written = tab.bounding_boxes(css(".debt text"))
  for number in 1..=tab.count(css(".debt")) {
    arrow = ".debt:nth-of-type({number})"
    if tab.count(css("{arrow} text")) == 0 { continue }
    amount = tab.bounding_box(css("{arrow} text"))
    expect written.count(other => other.overlaps(amount)) == 1
    legible.add(tab.name_of(css(arrow)))
  }

  legible.keys().sorted()
}

fn borrow(tab: BrowserTab, loans: [(Str, Int)]) {
  for (trade, value) in loans {
    walk(tab, trade)
    swap(tab, get: [value])
  }
}

test "an idle Saturday's twelve debts can all be read, and then its sixteen" {
  set_time_limit(120s)
  tab = open_idle_week(:friday)
  go_on_to(tab, "Saturday")
  borrow(tab, [("fishmonger", 3), ("florist", 50)])
  twelve: List<Text> = [
    "The baker owes the florist 3.",
    "The baker owes the tea seller 4.",
    "The cheesemaker owes the fishmonger 8.",
    "The cheesemaker owes the florist 10.",
    "The cheesemaker owes the potter 14.",
    "The cheesemaker owes the tea seller 7.",
    "The florist owes the fishmonger 9.",
    "The potter owes the fishmonger 3.",
    "The potter owes the tea seller 3.",
    "The tea seller owes the fishmonger 4.",
    "You owe the fishmonger 3.",
    "You owe the florist 50.",
  ]
  expect legible_debts(tab) == twelve

  borrow(tab, [("baker", 4), ("cheesemaker", 20), ("tea seller", 1), ("potter", 10)])
  expect tallies(tab)[0] == "9:30 am"
  four_more: List<Text> = [
    "You owe the baker 4.",
    "You owe the cheesemaker 20.",
    "You owe the potter 10.",
    "You owe the tea seller 1.",
  ]
  for width in [1280, 390] {
    tab.resize(width, 800)
    expect legible_debts(tab) == (twelve + four_more).sorted()
  }
}
