import random
import test_tabs { BrowserTab, becomes_true, css }
import ../diary { busiest_first, diary_of, title_of }
import ../page_helpers {
  is_in_window, open_idle_week, open_muted, open_saved, swap, wait_until_closing,
}
import ../rules/books { Swap }
import ../rules/helpers { cash, idle_steps, played_by_the_hints, whole_day }
import ../rules/move { Move }
import ../rules/session { Session }

with test_tabs

// Gives the 10 to the seller in one swap and takes it back in another, so many times over.
fn to_and_fro(times: Int) -> List<Move> {
  there_and_back: List<Move> = [
    :swap(Swap { given: cash([10]) }),
    :swap(Swap { taken: cash([10]) }),
  ]
  List.filled_by(times * 2, i => there_and_back[i % 2])
}

fn monday_until_closing(moves: [Move]) -> Session {
  Session { day: :monday, seed: 33, moves: moves + idle_steps(whole_day) }
}

fn expect_pins_apart(tab: BrowserTab) {
  pins = tab.bounding_boxes(css(".pin"))
  for i, pin in pins { expect not pins[..i].any(other => other.overlaps(pin)) }
}

// The stall whose front each pin lies within. A front is 176 wide, and the signs are 210 apart.
fn stalls_of_pins(tab: BrowserTab) -> List<Stall?> {
  centers = tab.bounding_boxes(css(".stall-sign")).map(sign => sign.x + sign.width / 2.0)
  reach = (centers[1] - centers[0]) * 88.0 / 210.0
  tab.bounding_boxes(css(".pin")).map(pin => Stall.all.first_where(stall => {
    centers[Int(stall)] - reach <= pin.x and pin.x + pin.width <= centers[Int(stall)] + reach
  }))
}

fn show_entry(tab: BrowserTab, number: Int) {
  tab.click(css(".diary li:nth-child({number}) button"))
}

test "twelve entries at the baker's each have a pin, and none covers another" {
  set_time_limit(120s)
  tab = open_muted()
  for _ in 0..5 {
    swap(tab, give: [10])
    swap(tab, get: [10])
  }

  wait_until_closing(tab)
  expect tab.texts(css(".diary h2")) == ["Owl No. 026"] and tab.count(css(".what")) == 12
  expect_pins_apart(tab)
  expect tab.texts(css(".pin")) == List.filled_by(12, i => "{i + 1}")
  expect stalls_of_pins(tab).all(stall => stall == :baker)
}

test "of 62 entries at the baker's, the one that's picked can be seen to have a pin" {
  set_time_limit(120s)
  tab = open_saved(monday_until_closing(to_and_fro(30)))
  (width, height) = each((1280, 800), (390, 660))
  tab.resize(width, height)
  expect tab.texts(css(".diary h2")) == ["Owl No. 026"] and tab.count(css(".what")) == 62
  show_entry(tab, 40)
  expect_pins_apart(tab)
  expect stalls_of_pins(tab).all(stall => stall == :baker)
  expect tab.texts(css(".pin.shown")) == ["40"]
  expect 0.0 < tab.bounding_box(css(".pin.shown")).y < F64(height)
}

// A pin has either an entry's number, or words such as "and 56 more".
fn entries_behind(label: Str) -> Int {
  if label.to_int() is not none { return 1 }
  label.words().list().filter_map(word => word.to_int()).sum()
}

test "wherever a piece has been, and however often, each entry is pinned to its stall in the clear" {
  set_time_limit(240s)
  most_times = each(2, 4, 9, 40, 300)
  var rng = random.new(most_times), moves = List<Move>()
  for _ in 0..6 {
    moves += to_and_fro(1 + rng.below(most_times))
    moves.push(:step([Stall.baker, :florist, :cheese][rng.below(3)]))
  }

  session = monday_until_closing(moves)
  stint = session.replay()
  pieces = stint.today.books.now.ledger.pieces
  diary = diary_of(pieces[busiest_first(pieces, true)[0]], stint)
  tab = open_saved(session)
  for number in [1, 1 + rng.below(diary.size), diary.size - 1, diary.size] {
    show_entry(tab, number)
    expect tab.texts(css(".pin.shown")) == ["{number}"]
    expect_pins_apart(tab)

    (labels, stalls) = (tab.texts(css(".pin")), stalls_of_pins(tab))
    var pinned = List.filled(Stall.all.size, 0)
    for i, label in labels {
      stall = stalls[i] else panic("the pin that reads {label} has left its stall")
      if label.to_int() is some(own) { expect diary[own - 1].place == :stall(stall) }
      pinned[Int(stall)] += entries_behind(label)
    }

    expect pinned == Stall.all.map(stall => diary.count(entry => entry.place == :stall(stall)))

    // No label runs over the edge of its pin.
    shapes = tab.bounding_boxes(css(".pin > :first-child"))
    for i, label in tab.bounding_boxes(css(".pin text")) { expect label.width < shapes[i].width }
  }
}

test "a week's replay names the day, opens that day's stalls, and pins each trip to the bank" {
  set_time_limit(120s)
  tab = open_idle_week(:wednesday)
  tab.click("Owl No. 024")
  show_entry(tab, 4)
  expect tab.texts(css(".date, .carrier .name-tag")) == ["Monday night", "The florist"]
  expect tab.count(css(".stall-sign", text: "Not today")) == 3
  show_entry(tab, 5)
  expect tab.texts(css(".date, .carrier .name-tag")) == ["Tuesday morning", "Ada"]
  expect tab.count(css(".stall-sign", text: "Not today")) == 2

  // The bank is centered on 1365, and has two pins.
  expect tab.attribute(css(".pin.shown"), "transform") == "translate(1382 246)"
}

test "all through the week's longest diary, the day and the bank can be seen, and the pins are apart" {
  set_time_limit(240s)
  session = played_by_the_hints(Session.new_week())
  week = session.replay()
  pieces = week.today.books.now.ledger.pieces
  longest = pieces.max_by(piece => piece.hops.size) else panic("there are pieces")
  diary = diary_of(longest, week)
  expect diary.any(entry => entry.place == :bank)

  width = each(1280, 390)
  tab = open_saved(session)
  tab.resize(width, 800)
  tab.click(title_of(longest, pieces.find(longest) else panic("it's one of them")))
  days: List<Text> = ["Monday", "Tuesday", "Wednesday", "Thursday", "Friday", "Saturday"]
  expect tab.texts(css(".when b")) == diary.map(entry => days[entry.nights])
  for i, entry in diary {
    show_entry(tab, i + 1)
    expect tab.texts(css(".pin.shown")) == ["{i + 1}"]
    expect tab.texts(css(".date"))[0].starts_with(days[entry.nights])
    expect becomes_true(10s, () => is_in_window(tab, css(".date"), width, 800))
    if entry.place == :bank {
      expect becomes_true(10s, () => is_in_window(tab, css(".bank"), width, 800))
    }

    expect_pins_apart(tab)
  }

  expect not tab.overflows_horizontally(css("html"))
}

test "the bank comes back into sight when the window narrows, or another of its entries is picked" {
  set_time_limit(120s)
  tab = open_idle_week(:tuesday)
  tab.click("Owl No. 024")
  show_entry(tab, 4)
  tab.resize(390, 800)
  expect becomes_true(10s, () => is_in_window(tab, css(".bank"), 390, 800))
  tab.scroll_by(css(".replay"), -2000.0, 0.0)
  expect becomes_true(10s, () => not is_in_window(tab, css(".bank"), 390, 800))
  show_entry(tab, 5)
  expect becomes_true(10s, () => is_in_window(tab, css(".bank"), 390, 800))
}
