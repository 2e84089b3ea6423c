import ./helpers { baker, cash }

fn at(time: Int, nights: Int = 0) -> Occasion {
  Occasion { nights, time, place: :stall(:baker), reason: :swap }
}

test "handing cash over moves just those pieces" {
  var ledger =
    Ledger([Piece(:finch, baker), Piece(:owl, baker), Piece(:finch, baker), Piece(:wren, :runner)])
  _ = ledger.hand_over(baker, :runner, cash([10, 3]), at(2))
  expect ledger.cash_of(baker) == cash([3])
  expect ledger.cash_of(:runner) == cash([10, 3, 1])
  expect ledger.pieces.map(piece => piece.hops.size) == [1, 1, 0, 0]
}

test "the piece that came in last goes out first, and remembers its way" {
  var ledger = Ledger([Piece(:owl, baker), Piece(:owl, :runner), Piece(:owl, baker)])
  _ = ledger.hand_over(:runner, baker, cash([10]), at(0))
  _ = ledger.hand_over(baker, :shopper(3), cash([10]), at(5))
  trail = ledger.pieces[1].hops.map(hop => (hop.occasion.time, hop.from, hop.to))
  expect trail == [(0, Party.runner, baker), (5, baker, Party.shopper(3))]
}

test "a piece that came in this morning goes out before one that came in last night" {
  var ledger = Ledger([Piece(:owl, :shopper(0)), Piece(:owl, :shopper(1))])
  _ = ledger.hand_over(:shopper(0), baker, cash([10]), at(55))
  _ = ledger.hand_over(:shopper(1), baker, cash([10]), at(1, nights: 1))
  expect ledger.hand_over(baker, :runner, cash([10]), at(2, nights: 1)) == [1]
}
