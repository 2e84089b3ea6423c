import random
import test_tabs { BrowserTab, css, wait }
import ../page_helpers {
  closing_pause, day_and_time, is_in_window, open_idle_week, open_muted, open_saved, start_day,
  swap, wait_until_closing, walk,
}
import ../rules/day { Day }
import ../rules/helpers { idle_day, idle_week, played_by_the_hints, whole_day }
import ../rules/session { Session }

with test_tabs

fn hidden_piece_count(tab: BrowserTab) -> Int {
  panel = tab.bounding_box(css(`[role="tabpanel"]`))
  tab.bounding_boxes(css(".drawer button")).count(piece => {
    piece.y + piece.height > panel.y + panel.height + 0.5
      or piece.x + piece.width > panel.x + panel.width + 0.5
  })
}

test "Friday's drawer says that it has coins, hides none, and the last can be followed" {
  set_time_limit(120s)
  tab = open_saved(played_by_the_hints(Session { day: :friday, seed: 427 }))
  for (width, height) in [(1280, 800), (390, 800)] {
    tab.resize(width, height)
    expect hidden_piece_count(tab) == 0
    expect tab.bounding_box(css(".drawer:last-child button:first-child")).y
      <= tab.bounding_box("Owl No. 070").y
    expect tab.texts(css(".topics h3")) == ["25 bills", "56 coins"]
    tab.click("Owl No. 070")
    sign = tab.bounding_box(css(".more-below"))
    expect sign.y + sign.height == F64(height)
    last_coin = css(".drawer:last-child button:last-child")
    tab.click(last_coin)
    expect tab.texts(css(".diary h2")) == [tab.name_of(last_coin)]
    expect tab.texts(css(".followed .face-value")) == ["3"]
    expect tab.bounding_box(css(".replay")).y >= 0.0
    expect not tab.bounding_box(css(".more-below")).overlaps(tab.bounding_box(last_coin))
    tab.scroll_by(css(".replay"), 0.0, -2000.0)
  }
}

test "on any day and any screen, the drawer counts the bills and the coins, and cuts off none" {
  set_time_limit(240s)
  day = Day.all[each(0..7)]
  session = played_by_the_hints(Session { day, seed: day.seed else 330_359_800 })
  pieces = session.replay().today.books.dawn.ledger.pieces
  bills = pieces.count(piece => piece.kind.value >= 10)
  tab = open_saved(session)
  for (width, height) in [(1280, 800), (1366, 650), (820, 1100), (390, 660), (320, 560)] {
    tab.resize(width, height)
    expect hidden_piece_count(tab) == 0 and tab.count(css(".drawer button")) == pieces.size
    expect tab.texts(css(".topics h3")) == ["{bills} bills", "{pieces.size - bills} coins"]
  }
}

test "a week's drawer has just the pieces that have been outside the bank" {
  set_time_limit(120s)
  (day, bills, coins) = each((Day.monday, 13, 18), (Day.tuesday, 18, 33), (Day.saturday, 39, 95))
  tab = open_idle_week(day)
  expect tab.texts(css(".topics h3")) == ["{bills} bills", "{coins} coins"]
  expect tab.count(css(".drawer button")) == bills + coins
}

test "a bill's diary runs on through the night, with each day named" {
  set_time_limit(120s)
  tab = open_idle_week(:tuesday)
  tab.click("Owl No. 024")
  expect tab.texts(css(".when, .what")) == [
    "Monday 8:00 am",
    "It starts Monday in the cheesemaker's till.",
    "Monday 12:40 pm",
    "The cheesemaker gives it to Dev as change for goat cheese.",
    "Monday 2:20 pm",
    "Dev pays it to the florist for tulips.",
    "Monday night",
    "The florist banks it.",
    "Tuesday morning",
    "Ada draws it from the bank.",
    "Tuesday 8:10 am",
    "Ada pays it to the baker for a plum tart.",
    "Tuesday 6:00 pm",
    "It ends Tuesday in the baker's till.",
  ]
}

test "an idle closing opens with the sign to scroll down in sight, and it has gone at the foot" {
  set_time_limit(240s)
  (day, is_week) =
    (Day.all[..6].map(weekday => (weekday, true)) + [(Day.friday, false)])[each(0..7)]
  (width, height) = each((390, 800), (1024, 768))
  steps = whole_day - 1
  tab = open_saved(if is_week { idle_week(day, steps: steps) } else { idle_day(day, steps: steps) })
  tab.resize(width, height)
  tab.click(css(".wait"))
  for is_reloaded in [false, true] {
    if is_reloaded { tab.reload() }
    wait(200ms)
    expect is_in_window(tab, css(".more-below"), width, height)
    expect is_in_window(tab, "Days", width, height)
  }

  expect tab.texts(css(".more-below")) == ["Scroll down for more"]
  tab.scroll_by(css(".replay"), 0.0, 9000.0)
  wait(200ms)
  expect not tab.is_visible(css(".more-below"))
  last_coin = css(".drawer:last-child button:last-child")
  tab.click(last_coin)
  expect tab.texts(css(".diary h2")) == [tab.name_of(last_coin)]
}

// How far the lowest piece reaches below the window.
fn overhang(tab: BrowserTab, height: Int) -> F64 {
  var lowest = -9999.0
  for box in tab.bounding_boxes(css(".drawer button")) { lowest = max(lowest, box.y + box.height) }
  lowest - F64(height)
}

test "however the page is scrolled or resized, the sign is in sight just while a piece is below" {
  set_time_limit(240s)
  day = each(Day.monday, Day.saturday)
  var rng = random.new(Int(day)), seen = Set<Bool>()
  tab = open_idle_week(day)
  for (width, height) in [
    (390, 800), (1280, 800), (844, 390), (1024, 768), (320, 560), (1500, 1600),
  ] {
    tab.resize(width, height)

    // It goes to just each side of the edge, then to each end in one jump, and then anywhere.
    for turn in 0..7 {
      wait(200ms)
      below = overhang(tab, height)
      seen.add(below > 0.0)
      if below > 0.0 {
        expect is_in_window(tab, css(".more-below"), width, height)
      } else {
        expect not tab.is_visible(css(".more-below"))
      }

      jumps = [below.round() - 2.0, 4.0, -9000.0, 9000.0, -9000.0]
      tab.scroll_by(css(".topics h3:first-child"), 0.0, jumps.get(turn) else (900.0 * rng.float()))
    }
  }

  expect seen.size == 2
  tab.resize(390, 800)
  tab.click("The accounts")
  tab.scroll_by(css(".stock"), 0.0, -9000.0)
  wait(200ms)
  expect not tab.is_visible(css(".more-below"))
}

test "a button that's behind the sign can still be pressed" {
  set_time_limit(120s)
  tab = open_idle_week(:friday)
  tab.resize(390, 630)
  wait(closing_pause)
  tab.scroll_by(css(".replay"), 0.0, -9000.0)
  (sign, button) = (tab.bounding_box(css(".more-below")), tab.bounding_box("On to Saturday"))
  expect sign.overlaps(button) and sign.height < button.height
  tab.point_at("On to Saturday", sign.x + sign.width / 2.0 - button.x, sign.y + 5.0 - button.y)
  tab.pointer_down()
  tab.pointer_up()
  expect day_and_time(tab) == "Saturday at 8:10 am"
}

test "a single Friday's diary names no weekday" {
  set_time_limit(120s)
  tab = open_muted()
  start_day(tab, "Friday")
  wait_until_closing(tab)
  expect tab.texts(css(".diary h2")) == ["Owl No. 071"]
  expect not Day.all.any(day => tab.has_text(css(".diary"), day.title))
  entries = tab.texts(css(".what"))
  expect entries.first() == "It starts the day in Viggo's purse."
  expect entries.last() == "It ends the day in Odile's purse."
}

// The runner's own 10 goes to the cheesemaker, on top of the one that's there.
test "the busiest bill's diary tells its whole day, and the street plays it back" {
  set_time_limit(120s)
  tab = open_muted()
  walk(tab, "cheesemaker")
  swap(tab, give: [10])
  wait_until_closing(tab)
  expect tab.is_visible("Worth 10 quills, and changed hands 3 times.")
  expect tab.texts(css(".when")) == ["8:00 am", "8:30 am", "12:40 pm", "2:20 pm", "6:00 pm"]
  expect tab.texts(css(".what")) == [
    "It starts the day in your satchel.",
    "You give it to the cheesemaker in a swap.",
    "The cheesemaker gives it to Dev as change for goat cheese.",
    "Dev pays it to the florist for tulips.",
    "It ends the day in the florist's till.",
  ]

  tab.click(css(`.drawer [aria-pressed="true"]`))
  expect tab.texts(css(".pin.passed")) == ["1"]
  wait(3100ms)
  expect tab.texts(css(".pin.passed")) == ["1", "2", "3"]
  expect tab.texts(css(".carrier .name-tag")) == ["Dev"]

  // The florist's stall is centered on 525, and has two pins.
  tab.click(css(".diary li:nth-child(4) button"))
  wait(10s)
  expect tab.attribute(css(".pin.shown"), "transform") == "translate(508 246)"
  expect (tab.attribute(css(".followed"), "style") else "").contains("translate(567px, 170px)")
  expect tab.texts(css(".carrier .name-tag")) == ["Dev"]

  tab.click("Swan No. 003")
  expect tab.texts(css(".diary h2")) == ["Swan No. 003"]
  expect tab.texts(css(".followed .face-value")) == ["50"]
  expect tab.texts(css(".what"))[0] == "It starts the day in the cheesemaker's till."
}

test "every piece can be followed, even straight from the end of a longer story" {
  set_time_limit(120s)
  tab = open_muted()
  wait_until_closing(tab)
  expect tab.count(css(".drawer button")) == 31
  for number in 1..=31 {
    tab.click(css(".drawer [aria-label$=\"{number.zero_pad(3)}\"]"))
    expect tab.texts(css(".pin.shown")) == ["1"]
    expect tab.texts(css(`[aria-pressed="true"] .hops`)) == ["{tab.count(css(".what")) - 2}"]
    wait(10s)
  }
}
