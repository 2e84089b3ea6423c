import random
import test_tabs { BrowserTab, css, wait }
import ../page_helpers {
  day_and_time, debts, go_on_to, is_in_window, leave_closing_by, open_muted, open_new_week,
  open_saved, satchel, start_day, swap, tallies, wait_until_closing, walk,
}
import ../rules/helpers { morning_by_the_hints }

with test_tabs

fn buttons(tab: BrowserTab) -> List<Text> { tab.texts(css(".payments button")) }

test "the cheesemaker's IOU pays the baker, takes no time, moves no piece and is saved" {
  set_time_limit(120s)
  tab = open_muted()
  swap(tab, get: [4])
  walk(tab, "cheesemaker")
  swap(tab, give: [4])
  expect buttons(tab).is_empty()
  walk(tab, "baker")
  tab.click("Pay 4 with the cheesemaker's IOU")
  for _ in 0..2 {
    expect debts(tab) == ["The cheesemaker owes the baker 4."] and buttons(tab).is_empty()
    expect tallies(tab)[0] == "8:50 am"
    expect satchel(tab) == ["×0", "×0", "×0", "×1", "×0", "×0"]
    expect tab.texts(css("#pitch-baker .pile")) == ["1×2", "3×2", "4×2", "10"]
    tab.reload()
  }

  wait_until_closing(tab)
  expect tallies(tab)[2] == "6" and tab.is_visible("A clean slate")
  expect not tab.texts(css("li.won")).has("A clean slate")
  tab.click("The accounts")
  expect tab.texts(css("tbody td"))[..6] == ["You", "10", "0", "10", "10", "0"]
}

fn owe_the_baker_4_and_lend_the_florist_10(tab: BrowserTab) {
  swap(tab, get: [4])
  walk(tab, "florist")
  swap(tab, give: [10])
  walk(tab, "baker")
}

test "paying leaves the rest of a larger IOU, and a swap that's laid out" {
  tab = open_muted()
  owe_the_baker_4_and_lend_the_florist_10(tab)
  tab.click("Take a 1")
  tab.click("Pay 4 with the florist's IOU")
  expect debts(tab) == ["The florist owes the baker 4.", "The florist owes you 6."]
  expect tab.is_visible("Leave the 1") and tab.texts(css(".total")) == ["1", "1"]
}

fn open_with_two_ious() -> BrowserTab {
  tab = open_muted()
  swap(tab, get: [4, 3, 1])
  walk(tab, "florist")
  swap(tab, give: [3])
  walk(tab, "cheesemaker")
  swap(tab, give: [10])
  walk(tab, "baker")
  tab
}

test "two IOUs are offered in street order, fit a phone, and a double click pays with just one" {
  set_time_limit(120s)
  tab = open_with_two_ious()
  (width, height) = each((390, 800), (1280, 800))
  tab.resize(width, height)
  expect buttons(tab) == ["Pay 3 with the florist's IOU", "Pay 8 with the cheesemaker's IOU"]
  tab.scroll_by(css(".counter h2"), 0.0, -2000.0)
  calls = tab.bounding_box(css(".calls"))
  for button in buttons(tab) {
    expect is_in_window(tab, button, width, height) and not tab.bounding_box(button).overlaps(calls)
  }

  expect not tab.overflows_horizontally(css("html, .payments button"))
  tab.double_click("Pay 3 with the florist's IOU")
  expect debts(tab).has("You owe the baker 5.")
  expect buttons(tab) == ["Pay 5 with the cheesemaker's IOU"]
  wait(1s)
  tab.click("Pay 5 with the cheesemaker's IOU")
  expect debts(tab) == [
    "The cheesemaker owes the baker 5.",
    "The cheesemaker owes you 5.",
    "The florist owes the baker 3.",
  ]
}

// The browser counts these as two clicks, as it does if the pointer slips between them. The second
// lands on whatever has moved under the pointer.
test "a slow double click pays once, and leaves what's laid out as it is" {
  set_time_limit(120s)
  tab = open_with_two_ious()
  tab.resize(each(390, 1280), 800)
  tab.click("Take a 1")
  for (label, left) in [
    ("Pay 3 with the florist's IOU", 1),
    ("Pay 5 with the cheesemaker's IOU", 0),
  ] {
    tab.hover(label)
    for _ in 0..2 {
      tab.pointer_down()
      tab.pointer_up()
      wait(450ms)
    }

    expect buttons(tab).size == left and tab.texts(css(".total")) == ["1", "1"]
    wait(1s)
  }
}

// Presses this spot in the window, whatever is there.
fn press_at(tab: BrowserTab, x: F64, y: F64, is_finger: Bool = false, held_for: Duration = 0ms) {
  page = tab.bounding_box(css(".page"))
  if is_finger {
    tab.finger_down(css(".page"), x - page.x, y - page.y)
  } else {
    tab.point_at(css(".page"), x - page.x, y - page.y)
    tab.pointer_down()
  }

  wait(held_for)
  if is_finger { tab.finger_up() } else { tab.pointer_up() }
}

test "a second click on the last IOU's payment doesn't lay out the piece that takes its place" {
  set_time_limit(120s)
  slip = each(0.0, 6.0)
  tab = open_with_two_ious()
  tab.resize(390, 800)
  tab.click("Take a 1")
  tab.hover("Pay 8 with the cheesemaker's IOU")
  button = tab.bounding_box("Pay 8 with the cheesemaker's IOU")
  (x, y) = (button.x + button.width / 2.0, button.y + button.height / 2.0)
  press_at(tab, x, y)
  wait(300ms)
  press_at(tab, x + slip, y)
  expect debts(tab) == [
    "The cheesemaker owes the baker 8.",
    "The cheesemaker owes you 2.",
    "The florist owes you 3.",
  ]
  expect tab.texts(css(".laid-out > *")) == ["IOU 1", "1"]
  wait(1s)
  tab.click("Give a 4")
  expect tab.is_visible("Keep the 4")
}

fn game_and_counter(tab: BrowserTab) -> (Text?, List<Text>) {
  (tab.stored(:session, "tab-session"), tab.texts(css(".laid-out > *, dialog")))
}

test "for half a second after any payment, no press near it does anything, however long it's held" {
  set_time_limit(240s)
  (width, is_finger) = each((390, true), (390, false), (800, true), (1280, false))
  var rng = random.new(width)
  tab = open_with_two_ious()
  save = tab.stored(:local, "session")
  tab.resize(width, 800)
  for turn in 0..8 {
    tab.store(:local, "session", save)
    tab.store(:session, "tab-session", save)
    tab.reload()
    tab.click("Take a 1")
    label = buttons(tab)[turn % 2]
    tab.hover(label)
    button = tab.bounding_box(label)
    x = button.x + 10.0 + (button.width - 20.0) * rng.float()
    y = button.y + button.height / 2.0
    press_at(tab, x, y, is_finger: is_finger)
    paid = game_and_counter(tab)
    expect paid.0 != save and paid.1 == ["IOU 1", "1"]

    wait([100ms, 400ms][turn / 2 % 2])
    (across, down) = (40.0 * rng.float() - 20.0, 40.0 * rng.float() - 10.0)
    press_at(tab, x + across, y + down, is_finger: is_finger, held_for: [0ms, 200ms][turn / 4])
    wait(1s)
    expect game_and_counter(tab) == paid
  }
}

test "a press elsewhere works just after a payment, and so does one on the spot after half a second" {
  set_time_limit(120s)
  is_finger = each(true, false)
  tab = open_with_two_ious()
  tab.resize(390, 800)
  tab.hover("Pay 8 with the cheesemaker's IOU")
  button = tab.bounding_box("Pay 8 with the cheesemaker's IOU")
  (x, y) = (button.x + button.width / 2.0, button.y + button.height / 2.0)
  press_at(tab, x, y, is_finger: is_finger)
  wait(100ms)
  till = tab.bounding_box("Take a 3")
  press_at(tab, till.x + 10.0, till.y + 10.0, is_finger: is_finger)
  expect tab.is_visible("Leave the 3")
  wait(200ms)
  press_at(tab, x, y, is_finger: is_finger)
  wait(250ms)
  expect not tab.is_visible("Keep the 4")
  press_at(tab, x, y, is_finger: is_finger)
  expect tab.is_visible("Keep the 4")
}

test "paying on the way past ends the walk there" {
  tab = open_muted()
  swap(tab, give: [10])
  walk(tab, "florist")
  swap(tab, get: [3])
  walk(tab, "baker")
  tab.click("Go to the cheesemaker")
  tab.click("Pay 3 with the baker's IOU")
  wait(3s)
  expect tab.is_visible("At the florist's") and tallies(tab)[0] == "8:40 am"
}

test "an IOU is netted against a debt that runs the other way, which can break a circle" {
  set_time_limit(120s)
  tab = open_muted()
  start_day(tab, "Tuesday")
  walk(tab, "florist")
  swap(tab, give: [4, 3, 3])
  walk(tab, "tea seller")
  swap(tab, get: [10])
  tab.click("Pay 10 with the florist's IOU")
  expect debts(tab) == [
    "The baker owes the cheesemaker 13.",
    "The cheesemaker owes the tea seller 14.",
    "The florist owes the baker 10.",
    "The florist owes the tea seller 3.",
  ]
  expect tab.count(css(".cancel")) == 0
}

test "an overdue debt that's paid in full is overdue no longer, until the day is tried again" {
  set_time_limit(120s)
  tab = open_new_week()
  swap(tab, get: [4])
  walk(tab, "cheesemaker")
  swap(tab, give: [4])
  go_on_to(tab, "Tuesday")
  expect debts(tab).has("The baker owes the cheesemaker 13.")
  tab.click("Pay 4 with the cheesemaker's IOU")
  expect tab.count(css(".overdue-tag, .debt.overdue")) == 0
  expect debts(tab).has("The baker owes the cheesemaker 9.")
  swap(tab, get: [10])
  expect debts(tab).has("You owe the baker 10.")

  wait_until_closing(tab)
  leave_closing_by(tab, "Try again")
  expect debts(tab).has("You owe the baker 4, overdue.")
  expect buttons(tab) == ["Pay 4 with the cheesemaker's IOU"]
}

test "what's left of an overdue debt is still overdue" {
  set_time_limit(120s)
  tab = open_new_week()
  swap(tab, get: [4, 3])
  walk(tab, "florist")
  swap(tab, give: [3])
  go_on_to(tab, "Tuesday")
  expect debts(tab).has("The florist owes the baker 10.")
  tab.click("Pay 3 with the florist's IOU")
  expect debts(tab).has("The florist owes the baker 13.")
  expect debts(tab).has("You owe the baker 4, overdue.")
  tab.click("Take a 1")
  expect tab.is_disabled("Swap with an IOU") and tab.has_text(css(".verdict.refused"), "overdue")
}

test "a debt that's paid before closing never falls due, and the night's loan adds to the IOU" {
  set_time_limit(120s)
  tab = open_new_week()
  owe_the_baker_4_and_lend_the_florist_10(tab)
  tab.click("Pay 4 with the florist's IOU")
  go_on_to(tab, "Tuesday")
  for _ in 0..2 {
    expect day_and_time(tab) == "Tuesday at 8:10 am" and tab.is_visible("Nothing is overdue.")
    expect debts(tab).has("The florist owes you 6.")
    expect debts(tab).has("The florist owes the baker 14.")
    tab.reload()
  }
}

test "after two days by the hints, the cheesemaker's 23 goes toward the baker's 31" {
  set_time_limit(120s)
  tab = open_saved(morning_by_the_hints(:wednesday))
  expect tab.is_visible("You owe 31, overdue")
  tab.click("Pay 23 with the cheesemaker's IOU")
  expect tab.is_visible("You owe 8, overdue")
}

// The baker borrows 13 from the cheesemaker for Tuesday.
test "in a week, the button offers only what leaves room for the night's loan" {
  set_time_limit(120s)
  tab = open_new_week()
  walk(tab, "cheesemaker")
  swap(tab, get: [50])
  walk(tab, "baker")
  swap(tab, give: [50])
  walk(tab, "cheesemaker")
  tab.click("Pay 37 with the baker's IOU")
  expect buttons(tab).is_empty()
  go_on_to(tab, "Tuesday")
  expect debts(tab).has("The baker owes the cheesemaker 50.")
}
