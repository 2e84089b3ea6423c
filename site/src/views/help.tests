import test_tabs { css, open_tab, wait }
import ../page_helpers { open_muted, tallies }

with test_tabs

test "the help explains the week" {
  tab = open_muted()
  tab.click("Help")
  for words in ["Play the whole week.", "bank", "overdue"] {
    expect tab.has_text(css(".help"), words)
  }
}

test "the help explains paying with an IOU" {
  tab = open_muted()
  tab.click("Help")
  expect tab.has_text(css(".help"), "Pay 4 with the florist's IOU")
}

test "no time passes behind the help" {
  tab = open_tab("/")
  tab.click("Go to the cheesemaker")
  tab.click("Help")
  tab.press("w")
  wait(5s)
  tab.click("Back to the market")
  expect tallies(tab)[1] == "58"
}
