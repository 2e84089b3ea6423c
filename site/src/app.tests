import test_tabs { css, open_tab }

with test_tabs

test "Monday opens with three stalls, and each till shows what's in it" {
  tab = open_tab("/")
  expect tab.count(css(".pitch")) == 3
  expect tab.texts(css("#pitch-baker .pile")) == ["1×2", "3×2", "4×2", "10"]
  expect tab.texts(css("#pitch-florist .pile")) == ["3", "10×2", "20"]
}
