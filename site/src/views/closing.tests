import test_tabs { BrowserTab, css, wait }
import ../page_helpers {
  asked, day_and_time, is_in_window, open_idle_week, open_muted, open_new_week,
  open_with_one_step_left, start_day, swap, wait_until_closing, walk,
}
import ../rules/day { Day }

with test_tabs

test "the report and the accounts add up after one errand" {
  set_time_limit(120s)
  tab = open_muted()
  swap(tab, get: [3])
  walk(tab, "florist")
  swap(tab, give: [3])
  wait_until_closing(tab)
  expect tab.texts(css(".outcome"))
    == ["8 of 11 sales went through. With no runner, it would have been 7."]
  expect tab.texts(css(".unpaid li")) == ["You owe the baker 3.", "The florist owes you 3."]
  expect tab.count(css("li.won")) == 0
  tab.click("The accounts")

  // The baker sells for 4, 7, 4 and 7, the florist twice for 14, and the cheesemaker twice for 16.
  expect tab.texts(css("tbody td")) == [
    "You", "10", "0", "10", "10", "0",
    "The baker", "26", "22", "48", "45", "3",
    "The florist", "43", "28", "71", "74", "-3",
    "The cheesemaker", "84", "32", "116", "116", "0",
    "The shoppers", "168", "-82", "86", "86", "0",
  ]
  expect tab.texts(css(".stock")) == [
    "The market opened with 31 pieces worth 331 quills, and closed with 31 pieces worth 331 quills.",
  ]
}

test "a week's Monday lists what you owe, and then what you're owed" {
  set_time_limit(120s)
  tab = open_new_week()
  swap(tab, get: [4, 3])
  walk(tab, "florist")
  swap(tab, give: [3])
  wait_until_closing(tab)
  expect tab.texts(css(".unpaid li")) == ["You owe the baker 7.", "The florist owes you 3."]
}

test "your own debts come first, even if they were the last to be made" {
  set_time_limit(120s)
  tab = open_muted()
  start_day(tab, "Wednesday")
  swap(tab, give: [3])
  walk(tab, "florist")
  swap(tab, get: [10])
  wait_until_closing(tab)
  expect tab.texts(css(".unpaid li")) == [
    "You owe the florist 10.",
    "The baker owes you 3.",
    "The cheesemaker owes the fishmonger 20.",
    "The fishmonger owes the tea seller 10.",
  ]

  // The longest that a debt can be in words still fits on its line.
  lines = tab.bounding_boxes(css(".unpaid li"))
  expect lines.all(line => line.height == lines[0].height)
  expect not tab.overflows_horizontally(css(".unpaid"))
}

test "an idle Saturday's ten debts are on ten lines" {
  set_time_limit(120s)
  tab = open_idle_week(:saturday)
  for width in [1280, 390] {
    tab.resize(width, 800)
    lines = tab.bounding_boxes(css(".unpaid li"))
    expect lines.size == 10 and lines.all(line => line.height < 25.0)
    for i in 1..10 { expect lines[i].y >= lines[i - 1].y + lines[i - 1].height }
  }
}

test "doing nothing only keeps the slate clean" {
  set_time_limit(120s)
  tab = open_muted()
  wait_until_closing(tab)
  expect tab.texts(css("li.won")) == ["A clean slate"]
}

fn is_top_bar_in_sight(tab: BrowserTab) -> Bool {
  wait(2s)
  tab.bounding_box(css(".masthead")).y == 0.0 and tab.bounding_box("Days").y >= 0.0
}

// On a wide screen, the morning note makes the player scroll down to the button for waiting.
test "each closing of an idle week has the top bar in sight, and so does a reload" {
  set_time_limit(480s)
  tab = open_new_week()
  tab.resize(each(1280, 390), 800)
  for day in Day.all[..6] {
    if day != :monday { tab.click("On to {day.title}") }
    wait_until_closing(tab)
    expect is_top_bar_in_sight(tab) and tab.is_focused(css(".report"))
    tab.reload()
    expect is_top_bar_in_sight(tab) and tab.is_visible("{day.title}'s closing bell")
  }
}

test "a window that's too low for both scrolls to the report" {
  set_time_limit(120s)
  tab = open_with_one_step_left()
  tab.resize(800, 390)
  wait_until_closing(tab)
  expect is_in_window(tab, css(".outcome"), 800, 390)
}

test "the sellers' own debts are listed in the order that the slate has them, and not by name" {
  set_time_limit(120s)
  expect open_idle_week(:wednesday).texts(css(".unpaid li")) == [
    "The cheesemaker owes the tea seller 7.",
    "The baker owes the cheesemaker 6.",
    "The florist owes the baker 3.",
    "The cheesemaker owes the fishmonger 20.",
    "The fishmonger owes the tea seller 10.",
  ]
}

test "a single Saturday leads on to Sunday, which leads only to another Sunday" {
  set_time_limit(120s)
  tab = open_muted()
  start_day(tab, "Saturday")
  wait_until_closing(tab)
  expect tab.texts(css(".report footer button")) == ["Try again", "On to Sunday"]
  tab.click("On to Sunday")
  wait_until_closing(tab)
  expect tab.texts(css(".report footer button")) == ["Another Sunday"]
  tab.click("Another Sunday")
  expect asked(tab) is none and day_and_time(tab) == "Sunday at 8:10 am"
}
