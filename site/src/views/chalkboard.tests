import test_tabs { css, open_tab }
import ../page_helpers { swap, walk }

with test_tabs

test "an IOU goes on the slate, and comes off when it's settled" {
  tab = open_tab("/")
  expect tab.is_visible("Nobody owes anybody anything.")
  swap(tab, get: [4, 3])
  walk(tab, "florist")
  swap(tab, give: [10])
  expect tab.texts(css(".debt text")) == ["7", "10"]
  expect tab.count(css(`[aria-label="The florist owes you 10."]`)) == 1
  tab.click("Settle up")
  tab.click("Swap with an IOU")
  expect tab.attribute(css(".debt"), "aria-label") == "You owe the baker 7."

  // It starts from the runner at the bottom, and points up and to the left, where the baker is.
  expect tab.attribute(css(".debt"), "transform") == "translate(0 72) rotate(-146)"
}
