import ./books { Holdings, Sale }
import ./customer { Visit }
import ./helpers { ledger_of, slate_of }
import ./people { Party }

// Each shopper brings one piece to buy a bun at 3, so only those who bring a 3 are served.
fn won_with(pieces: [Int]) -> List<Rosette> {
  var purses = List<(Party, List<Int>)>(), visits = List<Visit>()
  for shopper, piece in pieces {
    purses.push((:shopper(shopper), [piece]))
    sale = Sale { shopper, stall: :baker, price: 3 }
    visits.push(Visit { sale, ware: "a bun", arrival: 1 + shopper, deadline: 1 + shopper })
  }

  dawn = Holdings { ledger: ledger_of(purses), slate: slate_of([]) }
  var market = Market(Plan { stalls: [:baker], dawn, visits })
  while not market.is_closed() { market.step(:baker) }
  Rosette.all.filter(rosette => rosette.is_won(market))
}

expect won_with([3, 3, 3, 50]) == [:clean_slate]
expect won_with([3, 3, 3, 3, 50]) == [:good_trade, :clean_slate]
expect won_with([3, 3]) == [:good_trade, :nobody_left, :clean_slate]
expect won_with(List.filled(39, 3) + [50]) == [:good_trade, :clean_slate]
