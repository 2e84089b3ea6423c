// How the page marks an overdue debt, and refuses to raise it.
import test_tabs { BrowserTab, css }
import ./page_helpers {
  debts, go_on_to, open_new_week, open_tuesday_owing_four, swap, tallies, wait_until_closing, walk,
}

with test_tabs

fn marks(tab: BrowserTab) -> List<Text> {
  tab.texts(css(".overdue-tag, .debt.overdue text, .overdue-line"))
}

// Why taking this piece for an IOU is refused, if it is.
fn refusal_to_lend(tab: BrowserTab, value: Int) -> Text? {
  tab.click("Take a {value}")
  reason = tab.texts(css(".verdict.refused")).first()
  expect tab.is_disabled("Swap with an IOU") == (reason is not none)
  tab.click("Clear")
  reason
}

test "the baker lends nothing more until the whole of an overdue debt is paid" {
  set_time_limit(120s)
  tab = open_tuesday_owing_four()
  expect marks(tab) == ["You owe 4, overdue", "4", "You owe the baker 4, overdue."]
  expect refusal_to_lend(tab, 1)
    == "The 4 that you owe is overdue, so the baker won't lend you any more until it's all paid."

  // Nor does the key get past it.
  tab.click("Take a 1")
  tab.press("s")
  tab.click("Clear")
  expect tab.is_visible("2 of 12 pieces")

  swap(tab, give: [4], get: [3, 1])
  swap(tab, give: [3])
  expect marks(tab) == ["You owe 1, overdue", "1", "You owe the baker 1, overdue."]
  expect refusal_to_lend(tab, 1) is not none
  swap(tab, give: [1])
  expect marks(tab).is_empty()
  swap(tab, get: [1])
  tab.reload()
  expect marks(tab).is_empty() and debts(tab).has("You owe the baker 1.")
}

test "an overdue debt outlasts a circle that it's not in, and goes with one that it is" {
  set_time_limit(120s)
  tab = open_new_week()
  swap(tab, get: [4])
  walk(tab, "cheesemaker")
  swap(tab, give: [4])
  wait_until_closing(tab)
  expect tallies(tab)[2] == "6"
  go_on_to(tab, "Tuesday")
  expect debts(tab).has("The cheesemaker owes you 4.")
  tab.click("Cancel 7 around the circle")
  expect tab.attribute(css(".debt.overdue"), "aria-label") == "You owe the baker 4, overdue."
  tab.click("Cancel 4 around the circle")
  expect marks(tab).is_empty()
  expect debts(tab) == [
    "The baker owes the cheesemaker 2.",
    "The cheesemaker owes the tea seller 7.",
    "The florist owes the baker 3.",
  ]
  expect refusal_to_lend(tab, 10) is none
}
