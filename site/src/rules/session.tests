import json
import random
import ./helpers {
  baker, cash, cheese, florist, idle_steps, random_move, slate_of, stuck_market, whole_day,
}
import ./money { Cash, Kind }
import ./playthrough { Playthrough }

type Gesture = walk(Stall) | give(Kind) | get(Kind) | pay(Stall) | cancel

fn Gesture.move(self) -> Move {
  match self {
    :walk(stall) => :step(stall)
    :give(kind) => :swap(Swap { given: Cash.of([kind]) })
    :get(kind) => :swap(Swap { taken: Cash.of([kind]) })
    :pay(signer) => :pay_with_iou(signer)
    :cancel => :cancel_circle
  }
}

test "however a day is played, its limits hold and its records agree" (
  day: Day,
  seed: Int,
  gestures: List<Gesture>,
) {
  var market = Session { day, seed }.replay().today
  for gesture in gestures + List.filled(60, Gesture.walk(:baker)) {
    _ = gesture.move().play(edit market)
    expect market.satchel().piece_count() <= 12
    expect market.books.now.slate.debts().all(debt => debt.amount <= 50)
    expect market.books.now.worth(:runner) == 10
    expect market.served_count() == market.books.sales.size
  }

  expect market.served_count() + market.gave_up_count() == market.visits.size
  expect find_circles(market.books.now.slate).is_empty()
  for serial, piece in market.books.now.ledger.pieces {
    expect piece.first_holder == market.books.dawn.ledger.pieces[serial].holder
  }
}

test "impossible moves in a save are passed over" {
  moves: List<Move> = [
    :step(:potter),
    :swap(Swap { taken: cash([50, 50]) }),
    :cancel_circle,
    :pay_with_iou(:baker),
    :pay_with_iou(:potter),
  ]
  expect Session { day: :monday, seed: 1, moves }.replay().today
    == Session { day: :monday, seed: 1 }.replay().today
}

test "the closing bell cancels every circle, and no step before it does" {
  var market = stuck_market(debts: [
    (baker, florist, 10),
    (florist, cheese, 9),
    (cheese, baker, 5),
    (cheese, :runner, 4),
    (:runner, baker, 6),
  ])
  while market.time < 59 { expect Move.step(:florist).play(edit market) }
  expect market.books.now.slate.debts().size == 5
  expect Move.step(:florist).play(edit market)
  expect market.books.now.slate == slate_of([(baker, florist, 1), (:runner, baker, 2)])
}

fn week_of(earlier_days: List<List<Move>>, moves: List<Move> = []) -> Session {
  Session { ..Session.in_week(earlier_days), moves }
}

test "a week's save replays to just where it was left" {
  var week = Playthrough(Session.new_week()), rng = random.new(each(0..4))
  while not week.stint.is_over() {
    move = random_move(week.stint.today, edit rng)
    if week.go_on() {
      expect json.decode<Session>(json.encode(week.session)).replay() == week.stint
    } else {
      _ = week.play(move)
    }
  }

  expect week.session.day == :saturday and week.session.replay() == week.stint
}

test "a week's save whose days don't add up is refused, and a day that stops short is waited out" {
  for day in [`"tuesday","earlier_days":[]`, `"sunday","earlier_days":[[],[],[],[],[],[]]`] {
    expect json.try_decode<Session>(`{"seed":1,"day":` + day + "}") is none
  }

  expect week_of([[]]).replay() == week_of([idle_steps(whole_day)]).replay()
}

test "a week continues itself through a night, but never a single day or another way of playing" {
  (monday, tuesday) = (week_of([], moves: idle_steps(3)), week_of([idle_steps(whole_day)]))
  expect tuesday.continues(monday) and not monday.continues(tuesday)
  expect not tuesday.continues(week_of([], moves: [:step(:florist)]))
  expect not week_of([[Move.step(:florist)] + idle_steps(whole_day)]).continues(tuesday)

  single = Session { day: :monday, seed: 33 }
  expect not monday.continues(single) and not single.continues(week_of([]))
}
