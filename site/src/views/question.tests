// The question that's asked before a half-played game is replaced. The tests of this tab's day come
// first, then those of its week, and then those of another tab's game.
import json
import random { Rng }
import test_tabs { BrowserTab, css, open_tab, wait }
import ../page_helpers {
  asked, day_and_time, go_on_to, leave_closing_by, open_at_fridays_potter, open_calendar,
  open_idle_week, open_muted, open_new_week, open_saved, open_with_one_step_left, pick_day, say_yes,
  start_day, swap, tallies, wait_until_closing, walk, yes_pause,
}
import ../rules/day { Day }
import ../rules/helpers { idle_day, idle_week }
import ../rules/session { Session }

with test_tabs

test "picking the day that you're in asks first, and keeping on loses nothing" {
  set_time_limit(120s)
  tab = open_at_fridays_potter()
  pick_day(tab, "Friday")
  expect asked(tab) == "Throw away Friday at 8:50 am?" and tab.is_focused("Keep playing")
  if each(true, false) { tab.click("Keep playing") } else { tab.press("escape") }
  expect tab.count(css("dialog")) == 0 and tab.is_focused("Days")
  tab.reload()
  expect tab.is_visible("At the potter's") and tallies(tab) == ["8:50 am", "55", "2", "0"]
}

test "a swap makes a day half-played, even one that's been swapped back" {
  tab = open_muted()
  swap(tab, give: [10])
  swap(tab, get: [10])
  pick_day(tab, "Tuesday")
  expect asked(tab) == "Throw away Monday at 8:10 am?"
}

test "a cancel makes a day half-played until closing, but laying out a swap doesn't" {
  set_time_limit(120s)
  tab = open_muted()
  tab.click("Give a 10")
  pick_day(tab, "Friday")
  expect asked(tab) is none and tab.is_visible("Friday")

  tab.click(css(".cancel"))
  pick_day(tab, "Monday")
  expect asked(tab) == "Throw away Friday at 8:10 am?"
  tab.click("Keep playing")
  wait_until_closing(tab)
  pick_day(tab, "Monday")
  expect asked(tab) is none and tab.is_visible("Monday")
}

// Does something at random, and returns whether it was a step, a swap or a cancel.
fn potter_about(tab: BrowserTab, edit rng: Rng) -> Bool {
  if tallies(tab)[1] == "0" { return false }
  match rng.below(7) {
    0 => tab.click("Hints")
    1 => tab.reload()
    2 if tab.is_enabled("Take a 10") => tab.click("Take a 10")
    3 if tab.count(css(".cancel")) == 1 => {
      tab.click(css(".cancel"))
      return true
    }
    4 if tab.is_enabled(css(".counter .primary")) => {
      tab.click(css(".counter .primary"))
      return true
    }
    5 => {
      tab.click(css(".wait"))
      return true
    }
    else => {}
  }

  false
}

test "however a day has gone, it's asked about just when it's half-played, and only a yes ends it" {
  set_time_limit(120s)
  var rng = random.new(each(0..4))
  tab = open_with_one_step_left()
  var has_moved = true
  for _ in 0..12 {
    for _ in 0..rng.below(5) {
      if potter_about(tab, edit rng) { has_moved = true }
    }

    // Opening the calendar stops the clock.
    tab.click("Days")
    tab.press("escape")
    (title, time) = (tab.texts(css(".tallies dt"))[0], tallies(tab)[0])
    before = day_as_it_stands(tab)
    picked = Day.all[rng.below(7)].title
    pick_day(tab, picked)
    if has_moved and time != "6:00 pm" {
      expect asked(tab) == "Throw away {title} at {time}?"
      wait(10s)
      answer = rng.below(3)
      if answer < 2 {
        if answer == 0 { tab.press("escape") } else { tab.click("Keep playing") }
        expect day_as_it_stands(tab) == before
        continue
      }

      tab.click("Yes, start {picked}")
    }

    expect asked(tab) is none and tab.is_visible(picked) and tallies(tab)[0] == "8:10 am"
    has_moved = false
  }
}

fn day_as_it_stands(tab: BrowserTab) -> (Text, Text?, Text?) {
  (tab.screen(), tab.stored(:local, "session"), tab.stored(:session, "tab-session"))
}

test "no time passes behind the question, wherever a second click has left the focus" {
  set_time_limit(120s)
  tab = open_at_fridays_potter()
  open_calendar(tab)
  tab.double_click(each("Play Monday", "Play Thursday"))
  for key in ["w", "left", "c"] { tab.press(key) }
  wait(5s)
  expect asked(tab) == "Throw away Friday at 8:50 am?"
  tab.press("escape")
  expect tallies(tab)[1] == "55" and tab.count(css(".cancel")) == 1
}

test "an untouched week is replaced with no question, and so is a finished one" {
  set_time_limit(120s)
  tab = if each(true, false) { open_new_week() } else { open_idle_week(:saturday) }
  expect not tab.is_visible("On to Sunday")
  pick_day(tab, "Friday")
  expect asked(tab) is none and day_and_time(tab) == "Friday at 8:10 am"
}

test "a week is asked about at a closing and on an untouched morning, and keeping on loses nothing" {
  set_time_limit(120s)
  tab = open_idle_week(:monday)
  for moment in ["Monday at 6:00 pm", "Tuesday at 8:10 am"] {
    if moment != day_and_time(tab) { go_on_to(tab, "Tuesday") }
    before = (tab.stored(:local, "session"), tab.texts(css(".tallies dd, .pile, .outcome")))
    for picked in ["Friday", "the whole week"] {
      pick_day(tab, picked)
      expect asked(tab) == "Throw away the week, on {moment}?"
      expect tab.has_text(css(".question p"), "The whole week would be lost")
      tab.click("Keep playing")
      tab.reload()
      expect (tab.stored(:local, "session"), tab.texts(css(".tallies dd, .pile, .outcome")))
        == before
    }
  }

  start_day(tab, "Friday")
  expect day_and_time(tab) == "Friday at 8:10 am" and tab.count(css(".hint")) == 0
}

test "in a week, the calendar and the question say that it's the week that would be lost" {
  set_time_limit(120s)
  tab = open_idle_week(:friday)
  go_on_to(tab, "Saturday")
  open_calendar(tab)
  expect tab.texts(css(".calendar footer > *")) == [
    "Picking a day starts it from the morning, in place of the week you're in.",
    "Back to Saturday",
  ]
  tab.click("Play Monday")
  expect asked(tab) == "Throw away the week, on Saturday at 8:10 am?"
  expect tab.texts(css(".question p")) == [
    "A new Monday would take the place of the week you're in. The whole week would be lost, and you couldn't get it back.",
  ]
}

test "picking the week over a half-played day asks too" {
  set_time_limit(120s)
  tab = open_at_fridays_potter()
  pick_day(tab, "the whole week")
  expect asked(tab) == "Throw away Friday at 8:50 am?"
  say_yes(tab, "a new week")
  tab.click("Days")
  expect tab.texts(css(`.calendar [aria-current="true"] strong`)) == ["Play the whole week"]
}

test "an old tab asks before it replaces the week that a closed one played" {
  set_time_limit(120s)
  (first, second) = (open_muted(), open_tab("/"))
  pick_day(second, "the whole week")
  go_on_to(second, "Tuesday")
  go_on_to(second, "Wednesday")
  walk(second, "florist")
  second.close()

  pick_day(first, "Friday")
  expect asked(first) == "Throw away the week, on Wednesday at 8:20 am?"
  first.click("Keep playing")
  expect day_and_time(first) == "Monday at 8:10 am"
  expect day_and_time(open_tab("/")) == "Wednesday at 8:20 am"

  start_day(first, "Friday")
  expect day_and_time(first) == "Friday at 8:10 am"
  expect day_and_time(open_tab("/")) == "Friday at 8:10 am"
}

test "one question names both this tab's day and another's week" {
  set_time_limit(120s)
  (first, second) = (open_muted(), open_tab("/"))
  walk(first, "cheesemaker")
  pick_day(second, "the whole week")
  say_yes(second, "a new week")
  go_on_to(second, "Tuesday")
  walk(second, "florist")

  pick_day(first, "Friday")
  expect asked(first) == "Throw away Monday at 8:30 am and the week, on Tuesday at 8:20 am?"
  expect first.texts(css(".question p")) == [
    "A new Friday would take the place of the day you're in and the week from another tab. The whole week would be lost, and you couldn't get them back.",
    "If the other tab is still open, you can play on there.",
  ]
  say_yes(first, "Friday")
  expect asked(first) is none and day_and_time(first) == "Friday at 8:10 am"
}

test "a day that another tab has finished isn't asked about" {
  set_time_limit(120s)
  (first, second) = (open_muted(), open_tab("/"))
  pick_day(second, "Tuesday")
  wait_until_closing(second)
  pick_day(first, "Friday")
  expect asked(first) is none and day_and_time(first) == "Friday at 8:10 am"
}

// `name` is what a question calls it, if it's half-played. Those with the same `game` are listed in
// the order that they were played.
data Save { game: Text, session: Session, name: Text? }

fn saves() -> List<Save> {
  [
    Save { game: "Monday", session: idle_day(:monday, steps: 0), name: none },
    Save { game: "Monday", session: idle_day(:monday, steps: 1), name: "Monday at 8:20 am" },
    Save { game: "Monday", session: idle_day(:monday, steps: 58), name: "Monday at 5:50 pm" },
    Save { game: "Monday", session: idle_day(:monday), name: none },
    Save { game: "Tuesday", session: idle_day(:tuesday, steps: 2), name: "Tuesday at 8:30 am" },
    Save { game: "week", session: idle_week(:monday, steps: 0), name: none },
    Save { game: "week", session: idle_week(:monday), name: "the week, on Monday at 6:00 pm" },
    Save {
      game: "week",
      session: idle_week(:tuesday, steps: 0),
      name: "the week, on Tuesday at 8:10 am",
    },
    Save { game: "week", session: idle_week(:saturday), name: none },
  ]
}

// Whether a reload would go back to `own`, and a new tab would open `latest`.
fn is_kept(tab: BrowserTab, own: Session, latest: Session) -> Bool {
  tab.stored(:session, "tab-session") == json.encode(own)
    and tab.stored(:local, "session") == json.encode(latest)
}

// A tab that's been frozen in the background doesn't hear of another's saves.
test "whatever each tab has played, every half-played game is named once, and only a yes ends it" {
  set_time_limit(240s)
  all = saves()
  i = each(0..all.size)
  own = all[i]
  tab = open_saved(own.session)
  for j, other in all {
    tab.store(:session, "tab-session", json.encode(own.session))
    tab.store(:local, "session", json.encode(own.session))
    tab.reload()
    tab.store(:local, "session", json.encode(other.session), is_heard: (i + j) % 2 == 0)
    is_overtaken = other.name is not none and other.game == own.game and j >= i
    names = [if is_overtaken { none } else { own.name }, other.name].filter_map(name => name)

    pick_day(tab, "Friday")
    if not names.is_empty() {
      expect asked(tab) == "Throw away {names.join(" and ")}?"
      if j % 2 == 0 { tab.click("Keep playing") } else { tab.press("escape") }
      expect is_kept(tab, own.session, other.session)
      pick_day(tab, "Friday")
      say_yes(tab, "Friday")
    }

    expect asked(tab) is none and day_and_time(tab) == "Friday at 8:10 am"
    expect is_kept(tab, idle_day(:friday, steps: 0), idle_day(:friday, steps: 0))
  }
}

test "a yes is only for the games that were named, whatever another tab has saved since" {
  set_time_limit(120s)
  (other, is_heard) = (saves()[each(4..9)], each(true, false))
  tab = open_saved(idle_day(:monday, steps: 1))
  pick_day(tab, "Friday")
  wait(yes_pause)
  tab.store(:local, "session", json.encode(other.session), is_heard: is_heard)
  say_yes(tab, "Friday")
  if other.name is some(name) {
    expect asked(tab) == "Throw away Monday at 8:20 am and {name}?"
    expect tab.is_disabled("Yes, start Friday") and tab.is_focused("Keep playing")
    expect is_kept(tab, idle_day(:monday, steps: 1), other.session)
    say_yes(tab, "Friday")
  }

  expect asked(tab) is none and day_and_time(tab) == "Friday at 8:10 am"
}

test "the buttons that start a day from a single day's closing ask too" {
  tab = open_saved(idle_day(:monday))
  tab.store(:local, "session", json.encode(idle_week(:wednesday, steps: 1)))
  leave_closing_by(tab, each("Try again", "On to Tuesday"))
  expect asked(tab) == "Throw away the week, on Wednesday at 8:20 am?"
  tab.click("Keep playing")
  expect is_kept(tab, idle_day(:monday), idle_week(:wednesday, steps: 1))
}

test "a move in an old tab asks nothing, and nor does going on with its week" {
  tab = open_saved(idle_week(:monday))
  tab.store(:local, "session", json.encode(idle_day(:friday, steps: 3)))
  leave_closing_by(tab, "On to Tuesday")
  tab.store(:local, "session", json.encode(idle_day(:friday, steps: 3)))
  walk(tab, "florist")
  expect asked(tab) is none and day_and_time(tab) == "Tuesday at 8:20 am"
  expect tab.stored(:session, "tab-session") == tab.stored(:local, "session")
}
