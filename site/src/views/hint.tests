import test_tabs { BrowserTab, css }
import ../page_helpers {
  day_and_time, follow_hints, go_on_to, open_idle_week, open_muted, open_new_week, open_saved,
  open_saved_text, start_day, swap,
}
import ../rules/day { Day }
import ../rules/helpers { morning_by_the_hints }

with test_tabs

test "doing just what Monday's hints say wins every rosette" {
  set_time_limit(120s)
  tab = open_muted()
  expect tab.texts(css(".advice"))
    == ["To fetch change for the florist, give 10 and take 4 + 3 + 3 at the counter below."]
  follow_hints(tab)
  expect tab.count(css("li.won")) == 3
}

test "on other days the hints have to be asked for, and they win Saturday too" {
  set_time_limit(480s)
  tab = open_muted()
  start_day(tab, "Saturday")
  expect tab.count(css(".hint")) == 0
  tab.click("Hints")
  follow_hints(tab)
  expect tab.count(css("li.won")) == 3
  expect tab.texts(css(".outcome"))
    == ["38 of 38 sales went through. With no runner, it would have been 24."]
}

test "a reload keeps the switch, and starting a day sets it afresh" {
  tab = open_muted()
  tab.click("Hints")
  tab.reload()
  expect tab.count(css(".hint")) == 0
  start_day(tab, "Friday")
  tab.click("Hints")
  tab.reload()
  expect tab.count(css(".hint")) == 1
  start_day(tab, "Saturday")
  expect tab.count(css(".hint")) == 0
}

test "a day that was saved without the switch has hints only if it's a Monday" {
  (day, hints) = each((`"monday","seed":33`, 1), (`"friday","seed":427`, 0))
  tab = open_saved_text(`{"day":` + day + `,"moves":[{"step":"florist"}]}`)
  expect tab.is_visible("At the florist's") and tab.count(css(".hint")) == hints
}

test "the switch still works when nothing can be saved" {
  tab = open_muted()
  tab.set_storage_full(true)
  tab.click("Hints")
  expect tab.count(css(".hint")) == 0
  start_day(tab, "Monday")
  expect tab.count(css(".hint")) == 1
}

fn has_welcome(tab: BrowserTab) -> Bool {
  tab.texts(css(".hint"))[0]
    .starts_with("Everyone here has money, but it's all in the wrong sizes.")
}

test "Monday's hint begins with a welcome until the first swap is made, in a week too" {
  tab = if each(false, true) { open_new_week() } else { open_muted() }
  expect has_welcome(tab)
  tab.click("Give a 10")
  expect has_welcome(tab)
  swap(tab, get: [4, 3, 3])
  expect not has_welcome(tab)
}

test "a week's Tuesday has a hint, but no welcome" {
  set_time_limit(120s)
  tab = open_idle_week(:monday)
  go_on_to(tab, "Tuesday")
  expect not has_welcome(tab)
}

// A hint that asked for a refused swap would find its button disabled. Each run goes on from the
// days that the hints have played before it.
test "the hints can be followed through each day of a week, to its closing bell" {
  set_time_limit(480s)
  weekday = Day.all[each(0..6)]
  tab = open_saved(morning_by_the_hints(weekday))
  follow_hints(tab)
  expect day_and_time(tab) == "{weekday.title} at 6:00 pm"
  expect tab.is_visible("That's the end of the week.") == (weekday == :saturday)
}
