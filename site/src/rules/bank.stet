// The bank, which holds a week's spare pieces and keeps a balance for each shopper and seller.
import ./books { Holdings }
import ./ledger { Ledger, gain }
import ./money { Cash, Kind }
import ./people { Party }
import ./piece { Occasion, Piece }
import ./slate { Debt }

fn is_account_holder(party: Party) -> Bool { party is :seller(_) | :shopper(_) }

// Each share is a piece that goes into the bank, and is credited to whoever held it.
pub fn open_bank(monday: Holdings, shares: [Piece]) -> Holdings {
  require monday.balances.is_empty() and monday.ledger.cash_of(:bank).is_empty()
  require shares.all(share => is_account_holder(share.holder))
  claim result.is_balanced() and result.at_bank(:runner) == 0
  claim result.ledger.pieces == monday.ledger.pieces + shares.map(share => Piece(share.kind, :bank))
  claim identical(result.slate, monday.slate)
  claim every party: Party {
    result.at_bank(party)
      == shares.sum(share => if share.holder == party { share.kind.value } else { 0 })
  }

  var pieces = monday.ledger.pieces, balances = Map<Party, Int>()
  for share in shares {
    pieces.push(Piece(share.kind, :bank))
    balances.get_or_insert(share.holder, 0) += share.kind.value
  }

  Holdings { ledger: Ledger(pieces), slate: monday.slate, balances }
}

// Nobody is richer or poorer, the pieces and their trails are kept, the balances still add up, and
// the runner has had no part in it.
pub spec fn is_fair_banking(now: Holdings, before: Holdings) -> Bool {
  now.ledger.has_same_pieces(before.ledger)
    and now.ledger.keeps_trails(before.ledger)
    and now.is_balanced()
    and now.at_bank(:runner) == before.at_bank(:runner)
    and every party: Party {
      party == :bank or now.exact_worth(party) == before.exact_worth(party)
    }
}

pub fn deposit(edit holdings: Holdings, party: Party, cash: Cash, nights: Int, time: Int) {
  proved require holdings.is_balanced() and is_account_holder(party)
  proved require holdings.ledger.cash_of(party).covers(cash)
  claim is_fair_banking(holdings, old holdings) and identical(holdings.slate, old holdings.slate)
  claim has_moved(holdings.ledger, old holdings.ledger, party, :bank, cash)

  occasion = Occasion { nights, time, place: :bank, reason: :deposit }
  _ = holdings.ledger.hand_over(party, :bank, cash, occasion)
  holdings.balances.get_or_insert(party, 0) += cash.value()
}

// This is done before the market opens, and may take the balance below zero.
pub fn withdraw(edit holdings: Holdings, party: Party, cash: Cash, nights: Int) {
  proved require holdings.is_balanced() and is_account_holder(party)
  require holdings.ledger.cash_of(:bank).covers(cash)
  claim is_fair_banking(holdings, old holdings) and identical(holdings.slate, old holdings.slate)
  claim has_moved(holdings.ledger, old holdings.ledger, :bank, party, cash)

  occasion = Occasion { nights, time: 0, place: :bank, reason: :withdrawal }
  _ = holdings.ledger.hand_over(:bank, party, cash, occasion)
  holdings.balances.get_or_insert(party, 0) -= cash.value()
}

spec fn has_moved(now: Ledger, before: Ledger, from: Party, to: Party, cash: Cash) -> Bool {
  every party: Party {
    every kind: Kind {
      now.cash_of(party).count(kind)
        == before.cash_of(party).count(kind) + gain(party, from, to, cash.count(kind))
    }
  }
}

// The amount goes from the lender's balance to the borrower's, and onto the slate.
pub fn lend(edit holdings: Holdings, loan: Debt) {
  proved require holdings.is_balanced()
  require loan.debtor is :seller(_) and loan.creditor is :seller(_) and loan.debtor != loan.creditor
  claim is_fair_banking(holdings, old holdings) and identical(holdings.ledger, old holdings.ledger)
  claim holdings.slate.net_owed(loan.debtor, loan.creditor)
    == (old holdings).slate.net_owed(loan.debtor, loan.creditor) + loan.amount
  claim holdings.slate.differs_only_between(old holdings.slate, loan.debtor, loan.creditor)

  holdings.balances.get_or_insert(loan.creditor, 0) -= loan.amount
  holdings.balances.get_or_insert(loan.debtor, 0) += loan.amount
  holdings.slate.chalk_up(loan.debtor, loan.creditor, loan.amount)
}
