import json
import test_tabs { BrowserTab, css, open_blank_tab, open_tab, wait }
import ./rules/advice { advise }
import ./rules/books { Swap }
import ./rules/helpers { cash, move_for }
import ./rules/session { Move, Session }
import ./rules/week { Day }

pub fn walk(tab: BrowserTab, trade: Str) {
  tab.click("Go to the {trade}")
  wait(3s)
}

// The clock, the steps left, how many were served and how many gave up.
pub fn tallies(tab: BrowserTab) -> List<Text> { tab.texts(css(".tallies dd")) }

// Lays out pieces by their values, and makes the swap.
pub fn swap(tab: BrowserTab, give: [Int] = [], get: [Int] = []) {
  for value in give { tab.click("Give a {value}") }
  for value in get { tab.click("Take a {value}") }
  tab.click(css(".counter .primary"))
}

pub fn wait_until_closing(tab: BrowserTab) {
  while tab.count(css(".wait")) == 1 {
    tab.click(css(".wait"))
    wait(30s)
  }
}

pub fn pick_day(tab: BrowserTab, day: Str) {
  tab.click("Days")
  wait(600ms)
  tab.click("Play {day}")
}

// What the page is asking before it throws a day away, if it is.
pub fn question(tab: BrowserTab) -> Text? { tab.texts(css(".question h2")).first() }

// Picks the day, and says yes if the page asks.
pub fn start_day(tab: BrowserTab, day: Str) {
  pick_day(tab, day)
  if question(tab) is none { return }
  wait(1100ms)
  tab.click("Yes, start {day}")
}

// Plays the rest of the day by reading each hint, as a person would.
pub fn follow_hints(tab: BrowserTab) {
  while tab.texts(css(".advice")).first() is some(hint) {
    if hint.strip_prefix("Click the ") is some(rest) {
      tab.click("Go to the {rest.cut('\'').0}")

      // Clicking the stall that's been reached stops there, in case the hint has changed.
      if tab.count(css(".pitch")) > 0 { tab.click(css(`.pitch[aria-current="true"]`)) }
    } else if hint.starts_with("To ") {
      (giving, taking) = hint.cut_text("take")
      swap(tab, give: numbers_in(giving), get: numbers_in(taking else ""))
    } else if hint.contains("circle") {
      tab.click(css(".cancel"))
    } else {
      tab.click(css(".wait"))
      if tab.is_visible("Stop waiting") { tab.click("Stop waiting") }
    }
  }
}

fn numbers_in(text: Str) -> List<Int> { text.words().list().filter_map(word => word.to_int()) }

// Sound moves a test from the simulated browser to Chromium, where a whole day is slow to play.
pub fn open_muted() -> BrowserTab {
  tab = open_tab("/")
  tab.click("Mute")
  tab
}

// Opens a muted page in a browser that has this save.
pub fn open_saved(save: Str) -> BrowserTab {
  tab = open_blank_tab()
  tab.store(:local, "muted", "true")
  tab.store(:local, "session", save)
  tab.visit("/")
  tab
}

// It's Tuesday, and the runner has stood at the baker's all day.
pub fn open_with_one_step_left() -> BrowserTab {
  moves = List.filled(58, Move.step(:baker))
  open_saved(json.encode(Session { day: :tuesday, seed: 236, moves }))
}

// It's 8:50 am, two customers have been served, and the fishmonger and the potter are calling.
pub fn open_at_fridays_potter() -> BrowserTab {
  tab = open_muted()
  start_day(tab, "Friday")
  walk(tab, "potter")
  tab
}

// It's this day's closing in a week, and the runner has done nothing but wait at the baker's.
pub fn open_idle_week(day: Day) -> BrowserTab {
  moves = List.filled(59, Move.step(:baker))
  earlier_days = List.filled(Int(day), moves)
  open_saved(json.encode(Session { day, seed: day.usual_seed(), moves, earlier_days }))
}

pub fn open_new_week() -> BrowserTab {
  tab = open_muted()
  pick_day(tab, "the whole week")
  tab
}

// Waits out the rest of the day, and passes the night.
pub fn go_on_to(tab: BrowserTab, day: Str) {
  wait_until_closing(tab)
  wait(2s)
  tab.click("On to {day}")
}

pub fn day_and_time(tab: BrowserTab) -> Text {
  "{tab.texts(css(".tallies dt"))[0]} at {tallies(tab)[0]}"
}

// It's a week's Tuesday morning. The runner took a 4 from the baker on Monday, and then just
// waited.
pub fn open_tuesday_owing_four() -> BrowserTab {
  monday = [Move.swap(Swap { taken: cash([4]) })] + List.filled(59, Move.step(:baker))
  open_saved(json.encode(Session { day: :tuesday, seed: 236, earlier_days: [monday] }))
}

pub fn week_by_the_hints() -> Session {
  var session = Session.new_week(), week = session.replay()
  while not week.is_over() {
    if week.go_on() { session = session.next_morning() }
    move = move_for(advise(week.today), week.today)
    expect week.play(move)
    session.moves.push(move)
  }

  session
}
