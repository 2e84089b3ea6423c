import test_tabs { BrowserTab, css, wait }

pub fn walk(tab: BrowserTab, trade: Str) {
  tab.click("Go to the {trade}")
  wait(3s)
}

// The clock, the steps left, how many were served and how many gave up.
pub fn tallies(tab: BrowserTab) -> List<Text> { tab.texts(css(".tallies dd")) }

// Lays out pieces by their values, and makes the swap.
pub fn swap(tab: BrowserTab, give: [Int] = [], get: [Int] = []) {
  for value in give { tab.click("Give a {value}") }
  for value in get { tab.click("Take a {value}") }
  tab.click(css(".counter .primary"))
}

pub fn wait_until_closing(tab: BrowserTab) {
  while tab.count(css(".wait")) == 1 {
    tab.click(css(".wait"))
    wait(30s)
  }
}

pub fn start_day(tab: BrowserTab, day: Str) {
  tab.click("Days")
  tab.click("Play {day}")
}
