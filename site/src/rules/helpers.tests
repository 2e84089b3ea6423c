import ./ledger { Ledger }
import ./money { Cash, Kind }
import ./people { Party }
import ./piece { Piece }
import ./slate { Slate }

pub const baker = Party.seller(:baker)
pub const florist = Party.seller(:florist)
pub const cheese = Party.seller(:cheese)

// Lets a test write cash by its face values, as in `cash([20, 3, 3])`.
pub fn cash(values: [Int]) -> Cash {
  Cash.of(
    values.map(
      value => Kind.all.first_where(kind => kind.value == value)
        else panic("no piece is worth {value}")
    )
  )
}

pub fn slate_of(debts: [(Party, Party, Int)]) -> Slate {
  var slate = Slate()
  for (debtor, creditor, amount) in debts { slate.chalk_up(debtor, creditor, amount) }
  slate
}

pub fn ledger_of(holdings: [(Party, List<Int>)]) -> Ledger {
  Ledger(
    holdings.flat_map(((party, values)) => cash(values).pieces().map(kind => Piece(kind, party)))
  )
}
