// Opening the page, playing it and reading it back, for every test that needs a tab.
import json
import test_tabs { BrowserTab, css, open_blank_tab, open_tab, wait }
import ./rules/books { Swap }
import ./rules/day { Day }
import ./rules/helpers { cash, idle_day, idle_steps, idle_week, whole_day }
import ./rules/move { Move }
import ./rules/session { Session }

pub fn walk(tab: BrowserTab, trade: Str) {
  tab.click("Go to the {trade}")
  wait(3s)
}

// The clock, the steps left, how many were served and how many gave up.
pub fn tallies(tab: BrowserTab) -> List<Text> { tab.texts(css(".tallies dd")) }

// How many 1s, 3s, 4s, 10s, 20s and 50s are in the satchel.
pub fn satchel(tab: BrowserTab) -> List<Text> { tab.texts(css(".mine .count")) }

// What each arrow on the slate says to a screen reader, in alphabetical order.
pub fn debts(tab: BrowserTab) -> List<Text> {
  List.filled_by(tab.count(css(".debt")), i => tab.name_of(css(nth_arrow(i)))).sorted()
}

// The amounts that are written on the slate's arrows, in the order that those are drawn.
pub fn amounts(tab: BrowserTab) -> List<Text> { tab.texts(css(".debt text")) }

// The selector for one of the slate's arrows, counting from 0.
pub fn nth_arrow(i: Int) -> Text { ".debt:nth-of-type({i + 1})" }

// Whether the target's one element is wholly inside a window of this size.
pub fn is_in_window(tab: BrowserTab, target: Str, width: Int, height: Int) -> Bool {
  box = tab.bounding_box(target)
  0.0 <= box.x
    and box.x + box.width <= F64(width)
    and 0.0 <= box.y
    and box.y + box.height <= F64(height)
}

// Lays out pieces by their values, and makes the swap.
pub fn swap(tab: BrowserTab, give: [Int] = [], get: [Int] = []) {
  for value in give { tab.click("Give a {value}") }
  for value in get { tab.click("Take a {value}") }
  tab.click(css(".counter .primary"))
}

pub fn wait_until_closing(tab: BrowserTab) {
  while tab.count(css(".wait")) == 1 {
    tab.click(css(".wait"))
    wait(30s)
  }
}

// Any button that can start a day is disabled for a moment after it appears. These outlast that.
const calendar_pause = 600ms
pub const yes_pause = 1100ms
pub const closing_pause = 2s

pub fn open_calendar(tab: BrowserTab) {
  tab.click("Days")
  wait(calendar_pause)
}

pub fn pick_day(tab: BrowserTab, day: Str) {
  open_calendar(tab)
  tab.click("Play {day}")
}

// What the page is asking before it throws a game away, if it is.
pub fn asked(tab: BrowserTab) -> Text? { tab.texts(css(".question h2")).first() }

// `picked` is a day's name, or "a new week".
pub fn say_yes(tab: BrowserTab, picked: Str) {
  wait(yes_pause)
  tab.click("Yes, start {picked}")
}

// Picks the day, and says yes if the page asks.
pub fn start_day(tab: BrowserTab, day: Str) {
  pick_day(tab, day)
  if asked(tab) is not none { say_yes(tab, day) }
}

pub fn leave_closing_by(tab: BrowserTab, button: Str) {
  wait(closing_pause)
  tab.click(button)
}

// Plays the rest of the day by reading each hint, as a person would.
pub fn follow_hints(tab: BrowserTab) {
  while tab.texts(css(".advice")).first() is some(hint) {
    if hint.strip_prefix("Click the ") is some(rest) {
      tab.click("Go to the {rest.cut('\'').0}")

      // Clicking the stall that's been reached stops there, in case the hint has changed.
      if tab.count(css(".pitch")) > 0 { tab.click(css(`.pitch[aria-current="true"]`)) }
    } else if hint.starts_with("To ") {
      (giving, taking) = hint.cut_text("take")
      swap(tab, give: numbers_in(giving), get: numbers_in(taking else ""))
    } else if hint.contains("circle") {
      tab.click(css(".cancel"))
    } else {
      tab.click(css(".wait"))
      if tab.is_visible("Stop waiting") { tab.click("Stop waiting") }
    }
  }
}

fn numbers_in(text: Str) -> List<Int> { text.words().list().filter_map(word => word.to_int()) }

// A chime moves a test from the simulated browser to Chromium, which is slower. Muting only helps a
// test that stops short of a closing, since that needs Chromium anyway for its sign to scroll down.
pub fn open_muted() -> BrowserTab {
  tab = open_tab("/")
  tab.click("Mute")
  tab
}

// Opens a muted page in a browser that has this save.
pub fn open_saved(session: Session) -> BrowserTab { open_saved_text(json.encode(session)) }

pub fn open_saved_text(save: Str) -> BrowserTab {
  tab = open_blank_tab()
  tab.store(:local, "muted", "true")
  tab.store(:local, "session", save)
  tab.visit("/")
  tab
}

// It's Tuesday, and the runner has stood at the baker's all day.
pub fn open_with_one_step_left() -> BrowserTab {
  open_saved(idle_day(:tuesday, steps: whole_day - 1))
}

// It's 8:50 am, two customers have been served, and the fishmonger and the potter are calling.
pub fn open_at_fridays_potter() -> BrowserTab {
  tab = open_muted()
  start_day(tab, "Friday")
  walk(tab, "potter")
  tab
}

// It's this day's closing in a week, and the runner has done nothing but wait at the baker's.
pub fn open_idle_week(day: Day) -> BrowserTab { open_saved(idle_week(day)) }

pub fn open_new_week() -> BrowserTab {
  tab = open_muted()
  pick_day(tab, "the whole week")
  tab
}

// Waits out the rest of the day, and passes the night.
pub fn go_on_to(tab: BrowserTab, day: Str) {
  wait_until_closing(tab)
  leave_closing_by(tab, "On to {day}")
}

pub fn day_and_time(tab: BrowserTab) -> Text {
  "{tab.texts(css(".tallies dt"))[0]} at {tallies(tab)[0]}"
}

// It's a week's Tuesday morning. The runner took a 4 from the baker on Monday, and then just
// waited.
pub fn open_tuesday_owing_four() -> BrowserTab {
  monday = [Move.swap(Swap { taken: cash([4]) })] + idle_steps(whole_day)
  open_saved(Session { day: :tuesday, seed: 236, earlier_days: [monday] })
}

// The most rosettes that the calendar shows for a week, and for the single Monday.
pub fn bests(tab: BrowserTab) -> (Text, Text?) {
  tab.click("Days")
  shown =
    (tab.texts(css(".whole-week .prizes"))[0], tab.attribute("Play Monday", "aria-description"))
  tab.press("escape")
  shown
}
