// The only four ways that money and debts can change by day: a sale, a swap, a payment with an IOU
// and a canceled circle.
import json { Json }
import ./change { make_change }
import ./ledger { Ledger, gain }
import ./money { Cash, Kind }
import ./people { Party, Stall }
import ./piece { Hop, Occasion }
import ./slate { Circle, Slate }

// Only a week has a bank, so a single day has no balances.
pub data Holdings { ledger: Ledger, slate: Slate, balances: Map<Party, Int> = Map() }

pub fn Holdings.at_bank(self, party: Party) -> Int { @balances.get(party) else 0 }

// The balances add up to the bank's cash.
pub spec fn Holdings.is_balanced(self) -> Bool {
  @balances.values().sum() == @ledger.cash_of(:bank).value()
}

// Net worth is the cash in hand and at the bank, plus what one is owed, less what one owes.
pub fn Holdings.worth(self, party: Party) -> Int {
  claim result == @exact_worth(party)

  @ledger.cash_of(party).value() + @at_bank(party) + @slate.balance(party)
}

pub spec fn Holdings.exact_worth(self, party: Party) -> Int {
  @ledger.cash_of(party).value() + @at_bank(party) + @slate.exact_balance(party)
}

pub data Sale { shopper: Int, stall: Stall, price: Int }

pub spec fn Sale.payment_hop(self, nights: Int, time: Int) -> Hop {
  occasion = Occasion { nights, time, place: :stall(@stall), reason: :payment }
  Hop { from: :shopper(@shopper), to: :seller(@stall), occasion }
}

pub spec fn Sale.change_hop(self, nights: Int, time: Int) -> Hop {
  occasion = Occasion { nights, time, place: :stall(@stall), reason: :change }
  Hop { from: :seller(@stall), to: :shopper(@shopper), occasion }
}

pub spec fn giving_hop(stall: Stall, nights: Int, time: Int) -> Hop {
  occasion = Occasion { nights, time, place: :stall(stall), reason: :swap }
  Hop { from: :runner, to: :seller(stall), occasion }
}

pub spec fn taking_hop(stall: Stall, nights: Int, time: Int) -> Hop {
  occasion = Occasion { nights, time, place: :stall(stall), reason: :swap }
  Hop { from: :seller(stall), to: :runner, occasion }
}

// What the runner gives a seller, and what the runner takes in return.
pub data Swap { given: Cash = Cash {}, taken: Cash = Cash {} }
pub Swap is Json

// The IOU that makes the two sides equal. The runner signs it if it's positive, and the seller does
// if it's negative.
pub fn Swap.iou(self) -> Int { @taken.value() - @given.value() }

// One day's dealings.
pub type Books {
  // How many nights came before it, which is 0 on any single day.
  pub readonly nights: Int,
  pub readonly dawn: Holdings,
  pub readonly now: Holdings,
  pub readonly sales: List<Sale>,
}
  // Money is never created or destroyed.
  claim @now.ledger.has_same_pieces(@dawn.ledger)
  // Nothing takes a hop off a trail, or alters one.
  claim every method {
    @now.ledger.keeps_trails(old @now.ledger) and @nights == old @nights
  }
  // The bank is shut all day.
  claim identical(@now.balances, @dawn.balances)
  claim every kind: Kind {
    @now.ledger.cash_of(:bank).count(kind) == @dawn.ledger.cash_of(:bank).count(kind)
  }
  // Nobody ever gets richer or poorer, except by the price of what they've sold or bought.
  claim every party: Party {
    @now.exact_worth(party) == @dawn.exact_worth(party) + earnings(party, @sales)
  }

pub spec fn earnings(party: Party, sales: [Sale]) -> Int {
  sales.sum(sale => gain(party, :shopper(sale.shopper), :seller(sale.stall), sale.price))
}

pub fn Books.new(dawn: Holdings, nights: Int = 0) -> Books {
  Books { nights, dawn, now: dawn, sales: [] }
}

pub fn Books.cash_of(self, party: Party) -> Cash { @now.ledger.cash_of(party) }

pub spec fn Books.has_same_cash(self, earlier: Books, party: Party) -> Bool {
  every kind: Kind {
    @cash_of(party).count(kind) == earlier.cash_of(party).count(kind)
  }
}

// Returns the change that the seller gave, or none if the till can't make it.
pub fn Books.sell(edit self, sale: Sale, offered: Cash, time: Int) -> Cash? {
  require @cash_of(:shopper(sale.shopper)).covers(offered)
  spec till = (old self).cash_of(:seller(sale.stall))
  spec due = offered.value() - sale.price

  // The sale goes through whenever any pieces in the till make the change, and no fewer would do.
  claim every other: Cash {
    if till.covers(other) and other.value() == due {
      result is some(change) and change.piece_count() <= other.piece_count()
    }
  }

  claim if result is some(change) {
    till.covers(change)
      and change.value() == due
      and @sales == old @sales + [sale]
      and every kind: Kind {
        @cash_of(:seller(sale.stall)).count(kind)
          == till.count(kind) - change.count(kind) + offered.count(kind)
      }
  }

  claim if result is none { identical(self, old self) }
  claim @now.ledger.has_exchanged(
    old @now.ledger,
    sale.payment_hop(@nights, time),
    sale.change_hop(@nights, time),
  )

  // It touches nobody else's money, and no debt.
  claim every party: Party {
    if party != :seller(sale.stall) and party != :shopper(sale.shopper) {
      @has_same_cash(old self, party)
    }
  }

  claim identical(@now.slate, old @now.slate)

  (seller, shopper) = (Party.seller(sale.stall), Party.shopper(sale.shopper))
  change = try make_change(@cash_of(seller), offered.value() - sale.price)
  as_change = Occasion { nights: @nights, time, place: :stall(sale.stall), reason: :change }
  as_payment = Occasion { nights: @nights, time, place: :stall(sale.stall), reason: :payment }
  received = @now.ledger.hand_over(seller, shopper, change, as_change)
  _ = @now.ledger.hand_over(shopper, seller, offered, as_payment, keeping: received)
  @sales.push(sale)
  change
}

pub fn Books.has_pieces_for(self, stall: Stall, swap: Swap) -> Bool {
  @cash_of(:runner).covers(swap.given) and @cash_of(:seller(stall)).covers(swap.taken)
}

pub fn Books.swap(edit self, stall: Stall, swap: Swap, time: Int) {
  require @has_pieces_for(stall, swap)

  // Every swap is equal in value.
  claim every party: Party { @now.exact_worth(party) == (old @now).exact_worth(party) }
  claim every kind: Kind {
    @cash_of(:runner).count(kind)
      == (old self).cash_of(:runner).count(kind) - swap.given.count(kind) + swap.taken.count(kind)
  }

  claim @cash_of(:runner).piece_count()
    == (old self).cash_of(:runner).piece_count()
      - swap.given.piece_count()
      + swap.taken.piece_count()
  claim @now.slate.net_owed(:runner, :seller(stall))
    == (old @now).slate.net_owed(:runner, :seller(stall)) + swap.taken.value() - swap.given.value()
  claim @now.slate.differs_only_between(old @now.slate, :runner, :seller(stall))
  claim @now.ledger.has_exchanged(
    old @now.ledger,
    giving_hop(stall, @nights, time),
    taking_hop(stall, @nights, time),
  )
  claim @sales == old @sales

  seller = Party.seller(stall)
  occasion = Occasion { nights: @nights, time, place: :stall(stall), reason: :swap }
  received = @now.ledger.hand_over(seller, :runner, swap.taken, occasion)
  _ = @now.ledger.hand_over(:runner, seller, swap.given, occasion, keeping: received)
  @now.slate.chalk_up(:runner, seller, swap.iou())
}

// The runner pays the seller at `stall` with an IOU that another seller has signed.
pub fn Books.pay_with_iou(edit self, stall: Stall, signer: Stall, amount: Int) {
  require signer != stall
  claim every party: Party { @now.exact_worth(party) == (old @now).exact_worth(party) }
  claim @now.slate.has_passed_on(old @now.slate, :seller(signer), :runner, :seller(stall), amount)
  claim identical(@now.ledger, old @now.ledger) and @sales == old @sales

  @now.slate.pass_on(:seller(signer), :runner, :seller(stall), amount)
}

pub fn Books.cancel(edit self, circle: Circle) {
  claim every party: Party { @now.exact_worth(party) == (old @now).exact_worth(party) }
  claim @now.slate.has_canceled(old @now.slate, circle)
  claim identical(@now.ledger, old @now.ledger) and @sales == old @sales

  @now.slate.cancel(circle)
}
