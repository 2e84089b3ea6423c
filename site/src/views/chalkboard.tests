import random
import test_tabs { BoundingBox, BrowserTab, css, open_tab }
import ../page_helpers {
  amounts, debts, go_on_to, nth_arrow, open_idle_week, open_muted, open_saved, start_day, swap,
  tallies, walk,
}
import ../rules/books { Swap }
import ../rules/day { Day }
import ../rules/helpers { idle_week, play_on, random_move }
import ../rules/market { Market }
import ../rules/money { Cash }
import ../rules/move { Move }
import ../rules/people { Stall }
import ../rules/playthrough { Playthrough }
import ../rules/session { Session }
import ../slate_layout { Point, distance }

with test_tabs

test "an IOU goes on the slate, and comes off when it's settled" {
  tab = open_tab("/")
  expect tab.is_visible("Nobody owes anybody anything.")
  swap(tab, get: [4, 3])
  walk(tab, "florist")
  swap(tab, give: [10])
  expect amounts(tab) == ["7", "10"]
  expect debts(tab).has("The florist owes you 10.")
  tab.click("Settle up")
  tab.click("Swap with an IOU")
  expect debts(tab) == ["You owe the baker 7."]

  // It starts from the runner at the bottom, and points up and to the left, where the baker is.
  expect tab.attribute(css(".debt"), "transform") == "translate(0 72) rotate(-146)"
}

test "Tuesday's circle cancels by its smallest debt, and no money moves" {
  tab = open_tab("/")
  start_day(tab, "Tuesday")
  tills = tab.texts(css(".pile"))
  expect tab.texts(css(".circling text")) == ["14", "7", "10", "13"]
  tab.click("Cancel 7 around the circle")
  expect amounts(tab).sorted() == ["3", "6", "7"]
  expect tab.count(css(".circling")) == 0 and tab.count(css(".cancel")) == 0
  expect tab.texts(css(".pile")) == tills
}

// The way round through the runner wipes off five 6s, and the sellers' own only four 7s.
test "of two circles, the one that's marked is the one that's canceled" {
  tab = open_muted()
  start_day(tab, "Tuesday")
  swap(tab, get: [3, 3])
  walk(tab, "florist")
  swap(tab, give: [3, 3])
  expect tab.texts(css(".circling text")) == ["14", "7", "13", "6", "6"]
  tab.click("Cancel 6 around the circle")
  expect amounts(tab) == ["8", "1", "10", "7"]
}

test "canceling leaves a half-made swap on the counter" {
  tab = open_muted()
  start_day(tab, "Tuesday")
  tab.click("Take a 4")
  tab.click("Cancel 7 around the circle")
  expect tab.texts(css(".total")) == ["4", "4"]
}

// The debts that are given in words, or else by an amount that no other overlaps.
fn legible_debts(tab: BrowserTab) -> List<Text> {
  var legible = Set.of(tab.texts(css(".chalkboard li")))
  written = tab.bounding_boxes(css(".debt text"))
  for i in 0..tab.count(css(".debt")) {
    arrow = nth_arrow(i)
    if tab.count(css("{arrow} text")) == 0 { continue }
    amount = tab.bounding_box(css("{arrow} text"))
    expect written.count(other => other.overlaps(amount)) == 1

    // An arrow's name says if its debt is overdue, which the list of words doesn't.
    legible.add(tab.name_of(css(arrow)).replace(", overdue", ""))
  }

  legible.keys().sorted()
}

fn borrow(tab: BrowserTab, loans: [(Str, Int)]) {
  for (trade, value) in loans {
    walk(tab, trade)
    swap(tab, get: [value])
  }
}

test "an idle Saturday's twelve debts can all be read, and then its sixteen" {
  set_time_limit(120s)
  tab = open_idle_week(:friday)
  go_on_to(tab, "Saturday")
  borrow(tab, [("fishmonger", 3), ("florist", 50)])
  twelve: List<Text> = [
    "The baker owes the florist 3.",
    "The baker owes the tea seller 4.",
    "The cheesemaker owes the fishmonger 8.",
    "The cheesemaker owes the florist 10.",
    "The cheesemaker owes the potter 14.",
    "The cheesemaker owes the tea seller 7.",
    "The florist owes the fishmonger 9.",
    "The potter owes the fishmonger 3.",
    "The potter owes the tea seller 3.",
    "The tea seller owes the fishmonger 4.",
    "You owe the fishmonger 3.",
    "You owe the florist 50.",
  ]
  expect legible_debts(tab) == twelve

  borrow(tab, [("baker", 4), ("cheesemaker", 20), ("tea seller", 1), ("potter", 10)])
  expect tallies(tab)[0] == "9:30 am"
  four_more: List<Text> = [
    "You owe the baker 4.",
    "You owe the cheesemaker 20.",
    "You owe the potter 10.",
    "You owe the tea seller 1.",
  ]
  for width in [1280, 390] {
    tab.resize(width, 800)
    expect legible_debts(tab) == (twelve + four_more).sorted()
  }
}

// Walks to the stall, and there makes the move that suits the market by then.
fn errand(edit played: Playthrough, stall: Stall, move_in: fn(Market) -> Move) {
  while played.stint.today.runner_at != stall { expect played.play(:step(stall)) }
  expect played.play(move_in(played.stint.today))
}

fn small_loan(market: Market) -> Move {
  pieces = market.till(market.runner_at).pieces().sorted_by(kind => kind.value)
  :swap(Swap { taken: Cash.of(pieces[..1]) })
}

// A week that's idle until this day. The runner then makes debts between sellers who had none, by
// paying one with the other's IOU, and borrows from some, all picked at random.
fn tangled_week(day: Day, payments: Int, loans: Int) -> Session {
  var played = Playthrough(idle_week(day, steps: 0)), rng = random.new(payments + loans)
  stalls = copy played.stint.today.stalls
  for _ in 0..payments {
    var pair = rng.sample(stalls, 2)
    while played.stint.today.books.now.slate.net_owed(:seller(pair[0]), :seller(pair[1])) != 0 {
      pair = rng.sample(stalls, 2)
    }

    satchel = played.stint.today.satchel()
    errand(edit played, pair[0], small_loan)
    borrowed = played.stint.today.satchel().without(satchel)
    errand(edit played, pair[1], _ => :swap(Swap { given: borrowed }))
    errand(edit played, pair[0], _ => :pay_with_iou(pair[1]))
  }

  for stall in rng.sample(stalls, loans).sorted_by(stall => Int(stall)) {
    errand(edit played, stall, small_loan)
  }

  played.session
}

fn middle(box: BoundingBox) -> Point {
  Point { x: box.x + box.width / 2.0, y: box.y + box.height / 2.0 }
}

// Whether a line between the two would be drawn through the figures that are in the box.
fn strikes(from: Point, to: Point, figures: BoundingBox) -> Bool {
  center = middle(figures)
  List.filled_by(200, i => F64(i) / 200.0).any(share => {
    (from.x + (to.x - from.x) * share - center.x).abs() < figures.width / 2.0
      and (from.y + (to.y - from.y) * share - center.y).abs() < figures.height / 3.0
  })
}

fn expect_all_legible(tab: BrowserTab, owed: [Debt]) {
  for width in [1280, 800, 344] {
    tab.resize(width, 800)
    tab.scroll_by(css(".chalkboard h2"), 0.0, 3000.0)
    expect legible_debts(tab) == owed.map(debt_in_words).sorted()

    // Each amount is on the line between its own two people and on no other, and is clear of faces.
    (names, faces) = (tab.texts(css(".member text")), tab.bounding_boxes(css(".member > circle")))
    face_of = Map.of(List.filled_by(names.size, i => i), i => (names[i], middle(faces[i])))
    labels = tab.bounding_boxes(css(".member text"))
    for i, debt in owed {
      target = css("{nth_arrow(i)} text")
      if tab.count(target) == 0 { continue }
      figures = tab.bounding_box(target)
      expect tab.texts(target) == ["{debt.amount}"]
      expect owed.filter(
        other => strikes(
          face_of[label_of(other.debtor)],
          face_of[label_of(other.creditor)],
          figures,
        )
      ) == [debt]
      expect faces.all(face => distance(middle(face), middle(figures)) > face.width * 0.75)
      expect not labels.any(label => label.overlaps(figures))
    }

    // No two amounts are close enough to be read as one number.
    centers = tab.bounding_boxes(css(".debt text")).map(middle)
    for i, center in centers {
      expect centers[..i].all(other => distance(center, other) > 16.0)
    }

    // Nor is any line of words cut off, or left under a phone's bar of calls.
    calls = tab.bounding_box(css(".calls"))
    for line in tab.bounding_boxes(css(".chalkboard :is(h2, li)")) {
      expect line.y + line.height <= 800.0 and not line.overlaps(calls)
    }

    expect not tab.overflows_horizontally(css("html, .chalkboard"))
  }
}

test "however many debts there are, each can be read, and no amount could be taken for another's" {
  set_time_limit(240s)
  (day, payments, loans, count) = each(
    (Day.monday, 3, 3, 6),
    (Day.tuesday, 1, 2, 7),
    (Day.tuesday, 2, 4, 10),
    (Day.wednesday, 0, 4, 9),
    (Day.friday, 2, 3, 15),
    (Day.saturday, 5, 6, 21),
  )
  session = tangled_week(day, payments, loans)
  owed = session.replay().today.books.now.slate.debts()
  expect owed.size == count
  expect_all_legible(open_saved(session), owed)
}

test "each debt can be read on the crowded Saturday of a week that's played at random" {
  set_time_limit(240s)
  var played = Playthrough(Session.new_week()), rng = random.new(each(0..6))
  while played.session.day != :saturday or played.stint.today.time < 30 {
    _ = play_on(edit played, market => random_move(market, edit rng))
  }

  tab = open_saved(played.session)
  expect amounts(tab).size >= 8
  expect_all_legible(tab, played.stint.today.books.now.slate.debts())
}

test "nine debts are only drawn, and ten are in words too, yours first and then alphabetically" {
  set_time_limit(120s)
  tab = open_idle_week(:wednesday)
  tab.resize(1280, 800)
  go_on_to(tab, "Thursday")
  swap(tab, get: [3])
  expect debts(tab).size == 9 and amounts(tab).size == 9
  expect tab.count(css(".debts-in-words")) == 0

  walk(tab, "florist")
  swap(tab, give: [3])
  lines = tab.texts(css(".debts-in-words li"))
  expect lines == [
    "You owe the baker 3.",
    "The florist owes you 3.",
    "The baker owes the cheesemaker 6.",
    "The baker owes the tea seller 14.",
    "The cheesemaker owes the fishmonger 20.",
    "The cheesemaker owes the tea seller 7.",
    "The fishmonger owes the baker 7.",
    "The fishmonger owes the tea seller 10.",
    "The florist owes the baker 3.",
    "The potter owes the fishmonger 3.",
  ]
  expect tab.texts(css(".debts-in-words .circling")) == [lines[2], lines[4], lines[6]]
  expect tab.texts(css(".cancel")) == ["Cancel 6 around the circle"]
}
