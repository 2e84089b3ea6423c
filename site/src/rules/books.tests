import ./helpers { baker, cash, florist, ledger_of, slate_of }

const tulips = Sale { shopper: 0, stall: :florist, price: 14 }

fn open_books() -> Books {
  ledger =
    ledger_of([(:runner, [3, 3, 1]), (baker, [4, 1, 1]), (florist, [10, 4]), (:shopper(0), [20])])
  Books(Holdings { ledger, slate: slate_of([(baker, florist, 6)]) })
}

test "a sale waits until the till can make its change" {
  var books = open_books()
  expect books.sell(tulips, cash([20]), 0) is none
  books.swap(:florist, Swap { given: cash([3, 3]), taken: cash([4]) }, 1)
  expect books.sell(tulips, cash([20]), 1) == cash([3, 3])
  expect books.cash_of(florist) == cash([20, 10])
  expect books.cash_of(:shopper(0)) == cash([3, 3])
  expect books.now.worth(florist) == 14 + 6 + 14
}

test "an IOU makes up the difference, whichever way it runs" {
  var books = open_books()
  books.swap(:florist, Swap { given: cash([3]), taken: cash([10]) }, 0)
  books.swap(:baker, Swap { given: cash([10]), taken: cash([4, 1]) }, 1)
  expect books.now.slate.owed(:runner, florist) == 7
  expect books.now.slate.owed(baker, :runner) == 5
  expect books.now.worth(:runner) == 7
}

test "carrying a debt's worth from one seller to the other closes a circle" {
  var books = open_books()
  books.swap(:baker, Swap { taken: cash([4, 1, 1]) }, 0)
  books.swap(:florist, Swap { given: cash([3, 3]) }, 1)
  books.cancel([baker, florist, :runner])
  expect books.now.slate.is_clean()
}

test "with a 1 on each side of a swap, both of them change hands" {
  var books = open_books()
  books.swap(:baker, Swap { given: cash([1]), taken: cash([4, 1]) }, 1)
  moved = books.now.ledger.pieces.filter(piece => piece.kind == :wren and piece.hops.size > 0)
  expect moved.map(piece => (piece.first_holder, piece.holder, Int(piece.hops.size)))
    == [(Party.runner, baker, 1), (baker, Party.runner, 1)]
}
