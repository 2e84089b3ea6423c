import json
import test_tabs { BrowserTab, wait }
import ./page_helpers {
  asked, day_and_time, leave_closing_by, open_saved_text, pick_day, say_yes, walk, yes_pause,
}
import ./rules/helpers { idle_day, idle_week }
import ./rules/week { Day }

with test_tabs

// `name` is what a question calls it, if it's half-played. Those with the same `game` are listed in
// the order that they were played.
data Save { game: Text, text: Text, name: Text? }

fn single(day: Day, steps: Int) -> Text { json.encode(idle_day(day, steps: steps)) }

fn week(day: Day, steps: Int) -> Text { json.encode(idle_week(day, steps: steps)) }

fn saves() -> List<Save> {
  [
    Save { game: "Monday", text: single(:monday, 0), name: none },
    Save { game: "Monday", text: single(:monday, 1), name: "Monday at 8:20 am" },
    Save { game: "Monday", text: single(:monday, 58), name: "Monday at 5:50 pm" },
    Save { game: "Monday", text: single(:monday, 59), name: none },
    Save { game: "Tuesday", text: single(:tuesday, 2), name: "Tuesday at 8:30 am" },
    Save { game: "week", text: week(:monday, 0), name: none },
    Save { game: "week", text: week(:monday, 59), name: "the week, on Monday at 6:00 pm" },
    Save { game: "week", text: week(:tuesday, 0), name: "the week, on Tuesday at 8:10 am" },
    Save { game: "week", text: week(:saturday, 59), name: none },
  ]
}

// What a reload would go back to, and what a new tab would open.
fn kept(tab: BrowserTab) -> (Text?, Text?) {
  (tab.stored(:session, "tab-session"), tab.stored(:local, "session"))
}

// A tab that's been frozen in the background doesn't hear of another's saves.
test "whatever each tab has played, every half-played game is named once, and only a yes ends it" {
  set_time_limit(240s)
  all = saves()
  i = each(0..all.size)
  own = all[i]
  tab = open_saved_text(own.text)
  for j, other in all {
    tab.store(:session, "tab-session", own.text)
    tab.store(:local, "session", own.text)
    tab.reload()
    tab.store(:local, "session", other.text, is_heard: (i + j) % 2 == 0)
    is_overtaken = other.name is not none and other.game == own.game and j >= i
    names = [if is_overtaken { none } else { own.name }, other.name].filter_map(name => name)

    pick_day(tab, "Friday")
    if not names.is_empty() {
      expect asked(tab) == "Throw away {names.join(" and ")}?"
      if j % 2 == 0 { tab.click("Keep playing") } else { tab.press("escape") }
      expect kept(tab) == (some(own.text), some(other.text))
      pick_day(tab, "Friday")
      say_yes(tab, "Friday")
    }

    expect asked(tab) is none and day_and_time(tab) == "Friday at 8:10 am"
    expect kept(tab) == (some(single(:friday, 0)), some(single(:friday, 0)))
  }
}

test "a yes is only for the games that were named, whatever another tab has saved since" {
  set_time_limit(120s)
  (other, is_heard) = (saves()[each(4..9)], each(true, false))
  tab = open_saved_text(single(:monday, 1))
  pick_day(tab, "Friday")
  wait(yes_pause)
  tab.store(:local, "session", other.text, is_heard: is_heard)
  say_yes(tab, "Friday")
  if other.name is some(name) {
    expect asked(tab) == "Throw away Monday at 8:20 am and {name}?"
    expect tab.is_disabled("Yes, start Friday") and tab.is_focused("Keep playing")
    expect kept(tab) == (some(single(:monday, 1)), some(other.text))
    say_yes(tab, "Friday")
  }

  expect asked(tab) is none and day_and_time(tab) == "Friday at 8:10 am"
}

test "the buttons that start a day from a single day's closing ask too" {
  tab = open_saved_text(single(:monday, 59))
  tab.store(:local, "session", week(:wednesday, 1))
  leave_closing_by(tab, each("Try again", "On to Tuesday"))
  expect asked(tab) == "Throw away the week, on Wednesday at 8:20 am?"
  tab.click("Keep playing")
  expect kept(tab) == (some(single(:monday, 59)), some(week(:wednesday, 1)))
}

test "a move in an old tab asks nothing, and nor does going on with its week" {
  tab = open_saved_text(week(:monday, 59))
  tab.store(:local, "session", single(:friday, 3))
  leave_closing_by(tab, "On to Tuesday")
  tab.store(:local, "session", single(:friday, 3))
  walk(tab, "florist")
  expect asked(tab) is none and day_and_time(tab) == "Tuesday at 8:20 am"
  expect kept(tab).0 == kept(tab).1
}

test "a reload catches up with a tab that has gone on, even after trying the day again" {
  tab = open_saved_text(week(:wednesday, 59))
  leave_closing_by(tab, "Try again")
  expect day_and_time(tab) == "Wednesday at 8:10 am"
  tab.store(:local, "session", week(:thursday, 0))
  tab.reload()
  expect day_and_time(tab) == "Thursday at 8:10 am"
}
