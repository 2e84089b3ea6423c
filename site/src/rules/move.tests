import ./day { Day }
import ./helpers { baker, cheese, florist, slate_of, stuck_market }
import ./money { Cash, Kind }
import ./session { Session }

type Gesture = walk(Stall) | give(Kind) | get(Kind) | pay(Stall) | cancel

fn Gesture.move(self) -> Move {
  match self {
    :walk(stall) => :step(stall)
    :give(kind) => :swap(Swap { given: Cash.of([kind]) })
    :get(kind) => :swap(Swap { taken: Cash.of([kind]) })
    :pay(signer) => :pay_with_iou(signer)
    :cancel => :cancel_circle
  }
}

test "however a day is played, its limits hold and its records agree" (
  day: Day,
  seed: Int,
  gestures: List<Gesture>,
) {
  var market = Session { day, seed }.replay().today
  for gesture in gestures + List.filled(60, Gesture.walk(:baker)) {
    _ = gesture.move().play(edit market)
    expect market.satchel().piece_count() <= 12
    expect market.books.now.slate.debts().all(debt => debt.amount <= 50)
    expect market.books.now.worth(:runner) == 10
    expect market.served_count() == market.books.sales.size
  }

  expect market.served_count() + market.gave_up_count() == market.visits.size
  expect find_circles(market.books.now.slate).is_empty()
  for serial, piece in market.books.now.ledger.pieces {
    expect piece.first_holder == market.books.dawn.ledger.pieces[serial].holder
  }
}

test "the closing bell cancels every circle, and no step before it does" {
  var market = stuck_market(debts: [
    (baker, florist, 10),
    (florist, cheese, 9),
    (cheese, baker, 5),
    (cheese, :runner, 4),
    (:runner, baker, 6),
  ])
  while market.time < 59 { expect Move.step(:florist).play(edit market) }
  expect market.books.now.slate.debts().size == 5
  expect Move.step(:florist).play(edit market)
  expect market.books.now.slate == slate_of([(baker, florist, 1), (:runner, baker, 2)])
}
