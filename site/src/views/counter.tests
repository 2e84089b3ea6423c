import test_tabs { BrowserTab, css, open_tab, wait }
import ../page_helpers { open_muted, satchel, start_day, swap, tallies, walk }

with test_tabs

fn said(tab: BrowserTab) -> Text { tab.texts(css(".verdict")).join("") }

test "breaking a bill at the baker's lets the florist finish a sale" {
  tab = open_tab("/")
  swap(tab, give: [10], get: [4, 3, 3])
  expect satchel(tab) == ["×0", "×2", "×1", "×0", "×0", "×0"]
  expect tab.is_visible("3 of 12 pieces")
  expect tab.texts(css("#pitch-baker .pile")) == ["1×2", "4", "10×2"]

  walk(tab, "florist")
  tab.click("Make their change")
  expect said(tab) == "An even swap. Femi will get 3 + 3 in change."
  tab.click("Swap")
  expect tallies(tab) == ["8:20 am", "58", "1", "0"]
  expect tab.texts(css(".thanks .face-value")) == ["3", "3"]
  expect tab.texts(css("#pitch-florist .pile")) == ["3", "4", "10", "20×2"]
}

test "an IOU lies in the lighter tray, and the page says who'll owe what" {
  tab = open_tab("/")
  tab.click("Take a 4")
  expect tab.texts(css(".mine .iou")) == ["IOU 4"] and tab.texts(css(".total")) == ["4", "4"]
  expect said(tab) == "You'll owe the baker 4."
  tab.click("Give a 10")
  expect tab.texts(css(".theirs .iou")) == ["IOU 6"] and tab.texts(css(".total")) == ["10", "10"]
  expect said(tab) == "The baker will owe you 6."
  tab.click("Swap with an IOU")
  tab.click("Settle up")
  expect said(tab) == "That settles up between you."
}

test "a swap that wouldn't help says so" {
  tab = open_tab("/")
  swap(tab, get: [4])
  walk(tab, "florist")
  tab.click("Give a 4")
  expect said(tab) == "The florist will owe you 4. There's still no 6 for Femi."
}

test "only real pieces can be laid out, and each can be taken back" {
  tab = open_tab("/")
  expect tab.is_disabled("Swap") and tab.is_disabled("Take a 50")
  tab.click("Give a 10")
  expect tab.is_disabled("Give a 10")
  tab.click("Take a 10")
  expect said(tab) == "Those are the same pieces on both sides." and tab.is_disabled("Swap")
  tab.click("Keep the 10")
  expect tab.texts(css(".mine .laid-out > *")) == ["IOU 10"]
  tab.click("Clear")
  expect tab.texts(css(".total")) == ["0", "0"]
}

test "too much credit is refused" {
  tab = open_tab("/")
  walk(tab, "cheesemaker")
  swap(tab, get: [50])
  tab.click("Take a 4")
  expect said(tab) == "Neither of you may owe the other more than 50."
  expect tab.is_disabled("Swap with an IOU")
}

test "a thirteenth piece is refused" {
  tab = open_muted()
  start_day(tab, "Tuesday")
  swap(tab, get: [10, 10, 4, 3, 3, 1, 1])
  walk(tab, "florist")
  swap(tab, get: [10, 3])
  tab.click("Take a 10")
  tab.press("s")
  expect said(tab) == "Your satchel only holds 12 pieces."
  expect tab.is_visible("12 of 12 pieces") and tab.is_disabled("Swap with an IOU")
}

test "walking off abandons a half-made swap" {
  tab = open_tab("/")
  tab.click("Take a 3")
  walk(tab, "florist")
  expect tab.texts(css(".total")) == ["0", "0"] and tab.is_visible("1 of 12 pieces")
}

test "picking up a piece on the way past ends the walk there" {
  tab = open_tab("/")
  tab.click("Go to the cheesemaker")
  tab.click("Take a 20")
  wait(3s)
  expect tab.is_visible("At the florist's") and tab.texts(css(".total")) == ["20", "20"]
}

test "a piece that's being taken no longer counts toward the seller's change" {
  tab = open_tab("/")
  swap(tab, get: [3, 1])
  walk(tab, "florist")
  for label in ["Give a 3", "Give a 1", "Take a 3"] { tab.click(label) }
  expect tab.texts(css(".theirs .count")) == ["×0", "×0", "×0", "×2", "×1", "×0"]
  expect said(tab) == "The florist will owe you 1. There's still no 6 for Femi."
}
