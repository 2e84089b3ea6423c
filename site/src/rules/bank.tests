import ./helpers { baker, cash, florist, ledger_of, slate_of }

const ada = Party.shopper(0)

// The florist owes the baker 3, and the bank holds a 10 and a 4 for Ada.
fn small_town() -> Holdings {
  ledger = ledger_of([(baker, [10]), (florist, [10])])
  monday = Holdings { ledger, slate: slate_of([(florist, baker, 3)]) }
  open_bank(monday, [Piece(:owl, ada), Piece(:robin, ada)])
}

fn worths(town: Holdings) -> List<Int> { [baker, florist, ada].map(party => town.worth(party)) }

test "the bank's pieces are numbered last, and count in their owner's worth" {
  town = small_town()
  expect town.ledger.pieces.map(piece => piece.first_holder) == [baker, florist, :bank, :bank]
  expect town.at_bank(ada) == 14 and worths(town) == [13, 7, 14]
}

test "the latest night's pieces leave first, and those of one night by their serial numbers" {
  var town = small_town()
  (florists_night, expected) = each((0, [0, 1, 2]), (1, [1, 0, 2]))
  deposit(edit town, baker, cash([10]), 0, 60)
  deposit(edit town, florist, cash([10]), florists_night, 60)
  for shopper in 0..3 { withdraw(edit town, :shopper(shopper), cash([10]), 2) }
  expect town.ledger.pieces[..3].map(piece => piece.holder) == expected.map(n => Party.shopper(n))
  expect town.at_bank(:shopper(1)) == -10 and worths(town) == [13, 7, 14]
}

test "a loan moves between balances, and is netted against what the lender owed" {
  var town = small_town()
  lend(edit town, Debt { debtor: baker, creditor: florist, amount: 14 })
  expect town.slate == slate_of([(baker, florist, 11)])
  expect (town.at_bank(baker), town.at_bank(florist)) == (14, -14) and worths(town) == [13, 7, 14]
}
