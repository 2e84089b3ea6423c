import test_tabs { BrowserTab, css }
import ../page_helpers { open_idle_week, open_muted, start_day, tallies, wait_until_closing }
import ../rules/day { Day }

with test_tabs

// Each row is who, worth at dawn, sales, worth now, cash, bank and slate.
fn rows(tab: BrowserTab) -> List<List<Text>> {
  tab.texts(css(".topics tbody td")).chunks(7).map(cells => cells.list())
}

fn open_accounts(day: Day) -> BrowserTab {
  tab = open_idle_week(day)
  tab.click("The accounts")
  tab
}

fn number(cell: Str) -> Int {
  cell.replace(",", "").to_int() else panic("{cell} isn't a number")
}

test "Monday's accounts count the bank's pieces, and the balances of stalls that have yet to open" {
  tab = open_accounts(:monday)
  expect tab.texts(css(".stock")) == [
    "The week opened with 289 pieces worth 2,657 quills, and now has 289 pieces worth 2,657 quills. "
      + "The bank holds 258 of them, worth 2,326.",
  ]
  expect rows(tab)[5] == ["The tea seller", "26", "0", "26", "0", "26", "0"]
  expect rows(tab).sum(row => number(row[5])) == 2326
}

test "Tuesday's balances have the night's takings and loans, and one is below zero" {
  expect rows(open_accounts(:tuesday))[2..6].map(row => row[5]) == ["25", "13", "9", "-7"]
}

test "Saturday's accounts run from Monday's dawn, and every row adds up" {
  set_time_limit(120s)
  tab = open_accounts(:saturday)
  expect rows(tab)[2] == ["The baker", "26", "135", "161", "69", "99", "-7"]
  expect tab.has_text(css(".stock"), "now has 289 pieces worth 2,657 quills")
  expect rows(tab).sum(row => number(row[3])) == 2657
  for row in rows(tab) {
    expect number(row[1]) + number(row[2]) == number(row[3])
    expect row[4..].sum(cell => number(cell)) == number(row[3])
  }
}

test "a single day that follows a week is as it always was, with no sign of a bank" {
  set_time_limit(120s)
  tab = open_idle_week(:saturday)
  tab.click(css(".drawer:last-child button:last-child"))
  expect tab.screen().contains("bank") and tab.count(css(".bank")) == 1
  start_day(tab, "Thursday")
  wait_until_closing(tab)
  expect tallies(tab) == ["6:00 pm", "0", "15", "12"]
    and tab.count(css(".bank, .date, .week-table")) == 0
  for topic in ["Follow the money", "The accounts"] {
    tab.click(topic)
    expect not tab.screen().lower_ascii().contains("bank")
  }
}

test "a single Friday's accounts can be sorted by what each is worth now" {
  set_time_limit(120s)
  tab = open_muted()
  start_day(tab, "Friday")
  wait_until_closing(tab)
  tab.click("The accounts")
  tab.click("Worth now")

  // A single day has no column for the bank.
  expect tab.texts(css(".topics tbody td")).chunks(6).map(row => "{row[0]} {row[3]}") == [
    "You 10",
    "The tea seller 46",
    "The baker 48",
    "The florist 59",
    "The potter 61",
    "The cheesemaker 66",
    "The fishmonger 84",
    "The shoppers 318",
  ]
}
