import json
import random
import ./books { Swap }
import ./helpers { cash, idle_steps, random_move, whole_day }
import ./playthrough { Playthrough }

test "impossible moves in a save are passed over" {
  moves: List<Move> = [
    :step(:potter),
    :swap(Swap { taken: cash([50, 50]) }),
    :cancel_circle,
    :pay_with_iou(:baker),
    :pay_with_iou(:potter),
  ]
  expect Session { day: :monday, seed: 1, moves }.replay().today
    == Session { day: :monday, seed: 1 }.replay().today
}

fn week_of(earlier_days: List<List<Move>>, moves: List<Move> = []) -> Session {
  Session { ..Session.in_week(earlier_days), moves }
}

test "a week's save replays to just where it was left" {
  var week = Playthrough(Session.new_week()), rng = random.new(each(0..4))
  while not week.stint.is_over() {
    move = random_move(week.stint.today, edit rng)
    if week.go_on() {
      expect json.decode<Session>(json.encode(week.session)).replay() == week.stint
    } else {
      _ = week.play(move)
    }
  }

  expect week.session.day == :saturday and week.session.replay() == week.stint
}

test "a week's save whose days don't add up is refused, and a day that stops short is waited out" {
  for day in [`"tuesday","earlier_days":[]`, `"sunday","earlier_days":[[],[],[],[],[],[]]`] {
    expect json.try_decode<Session>(`{"seed":1,"day":` + day + "}") is none
  }

  expect week_of([[]]).replay() == week_of([idle_steps(whole_day)]).replay()
}

test "a week continues itself through a night, but never a single day or another way of playing" {
  (monday, tuesday) = (week_of([], moves: idle_steps(3)), week_of([idle_steps(whole_day)]))
  expect tuesday.continues(monday) and not monday.continues(tuesday)
  expect not tuesday.continues(week_of([], moves: [:step(:florist)]))
  expect not week_of([[Move.step(:florist)] + idle_steps(whole_day)]).continues(tuesday)

  single = Session { day: :monday, seed: 33 }
  expect not monday.continues(single) and not single.continues(week_of([]))
}
