import test_tabs { css }
import ../page_helpers { bests, go_on_to, open_idle_week, open_muted, swap, wait_until_closing }

with test_tabs

test "a day's best result outlasts a worse one, and a reload" {
  set_time_limit(120s)
  tab = open_muted()
  wait_until_closing(tab)
  tab.click("Try again")
  swap(tab, get: [4])
  wait_until_closing(tab)
  expect tab.count(css("li.won")) == 0
  tab.click("On to Tuesday")
  expect tab.count(css(".pitch")) == 4
  tab.reload()
  tab.click("Days")
  expect tab.count(css(".ribbon.won")) == 1
  expect tab.attribute("Play Monday", "aria-description") == "1 rosette won"
}

test "a worse week leaves the best one, and the single days' rosettes, as they were" {
  set_time_limit(240s)
  tab = open_idle_week(:friday)
  tab.store(:local, "rosettes", `{"by_day":{"monday":3},"best_week":5}`)
  go_on_to(tab, "Saturday")
  wait_until_closing(tab)
  tab.reload()
  expect bests(tab) == ("5 of 18", some("3 rosettes won"))
}
