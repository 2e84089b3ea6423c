// What one tab opens after a reload, or from an old save. For more tabs, see two_tabs.tests.
import test_tabs { css, open_blank_tab, open_tab }
import ../page_helpers {
  amounts, asked, day_and_time, debts, open_calendar, open_muted, open_saved_text, satchel,
  start_day, swap, tallies, walk,
}

with test_tabs

test "a reload carries on where the day had got to, even on a Sunday" {
  set_time_limit(120s)
  tab = open_tab("/")
  start_day(tab, "Sunday")
  tab.click(css(".cancel"))
  swap(tab, get: [4, 1])
  walk(tab, "tea seller")
  before = tab.screen()
  tab.reload()
  expect tab.screen() == before and tallies(tab)[0] == "8:40 am"
}

test "a day that's only just been chosen outlasts a reload" {
  tab = open_muted()
  start_day(tab, "Friday")
  tab.reload()
  expect tab.is_visible("Friday")
}

test "a save that can't be read starts Monday afresh" {
  tab = open_tab("/")
  walk(tab, "florist")
  tab.store(:local, "session", "nonsense")
  tab.store(:session, "tab-session", "nonsense")
  tab.reload()
  expect tallies(tab) == ["8:10 am", "59", "0", "0"]
}

// A save is only a seed and moves, so any change to how a day is dealt changes what it means.
test "a day that was saved by the first version carries on just as it was left" {
  swapped = `{"swap":{"given":{"counts":[0,1,0,0,0,0]},"taken":{"counts":[1,0,1,0,0,0]}}}`
  moves = `["cancel_circle",` + swapped + `,{"step":"tea"}`.repeat(3) + "]"
  tab = open_saved_text(`{"day":"sunday","seed":330359800,"moves":` + moves + `}`)
  expect tallies(tab) == ["8:40 am", "56", "1", "0"]
  expect satchel(tab) == ["×1", "×1", "×2", "×0", "×0", "×0"]
  expect amounts(tab) == ["17", "11", "10", "4", "7", "2"]
  expect tab.texts(css(".order"))
    == ["Cleo offers 20 for tulips at 14.", "Lars offers 20 for goat cheese at 16."]
}

test "a tab's own save and the rosettes from before the calendar asked open as they were left" {
  tab = open_blank_tab()
  tab.store(:local, "rosettes", `{"by_day":{"monday":3,"friday":1}}`)
  tab.store(:local, "session", `{"day":"monday","seed":33,"moves":[]}`)
  moves = `[{"step":"potter"}` + `,{"step":"potter"}`.repeat(3) + "]"
  tab.store(:session, "tab-session", `{"day":"friday","seed":427,"moves":` + moves + `}`)
  tab.visit("/")
  expect tallies(tab) == ["8:50 am", "55", "2", "0"]
  open_calendar(tab)
  expect tab.attribute("Play Monday", "aria-description") == "3 rosettes won"
  expect tab.attribute("Play Friday", "aria-description") == "1 rosette won"
  tab.click("Play Monday")
  expect asked(tab) == "Throw away Friday at 8:50 am?"
}

test "a week's save opens just as it was left, with its hints off and its note put away" {
  borrowed = `{"swap":{"given":{"counts":[0,0,0,0,0,0]},"taken":{"counts":[0,1,1,0,0,0]}}}`
  lent = `{"swap":{"given":{"counts":[0,1,0,0,0,0]},"taken":{"counts":[0,0,0,0,0,0]}}}`
  monday = borrowed
    + `,{"step":"florist"},`
    + lent
    + `,{"step":"baker"},{"pay_with_iou":"florist"}`
    + `,{"step":"baker"}`.repeat(57)
  save =
    `{"day":"tuesday","seed":236,"moves":[{"step":"florist"}],"earlier_days":[[` + monday + `]]}`
  tab = open_blank_tab()
  tab.store(:local, "session", save)
  tab.store(:session, "tab-session", save)
  tab.store(:session, "tab-hints", "false")
  tab.store(:session, "tab-note", `"tuesday"`)
  tab.visit("/")
  expect day_and_time(tab) == "Tuesday at 8:20 am" and tab.is_visible("At the florist's")
  expect tab.count(css(".hint, .morning-note")) == 0
  expect satchel(tab) == ["×0", "×0", "×1", "×1", "×0", "×0"]
  expect debts(tab).has("You owe the baker 4, overdue.")
  expect debts(tab).has("The florist owes the baker 13.")
}
