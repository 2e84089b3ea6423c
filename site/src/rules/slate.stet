// Who owes what to whom.
import ./ledger { gain }
import ./people { Party }

pub data Debt { debtor: Party, creditor: Party, amount: Int }

// Each amount is kept under its debtor and its creditor, in that order.
pub type Slate { amounts: Map<(Party, Party), Int> }
  claim every _, amount in @amounts { amount > 0 }

pub fn Slate.new() -> Slate { Slate { amounts: Map() } }

pub fn Slate.owed(self, debtor: Party, creditor: Party) -> Int {
  @amounts.get((debtor, creditor)) else 0
}

// What one owes the other on balance, which is negative if the debt runs the other way.
pub fn Slate.net_owed(self, debtor: Party, creditor: Party) -> Int {
  @owed(debtor, creditor) - @owed(creditor, debtor)
}

pub fn Slate.debts(self) -> List<Debt> {
  @amounts.map((pair, amount) => Debt { debtor: pair.0, creditor: pair.1, amount })
}

pub fn Slate.is_clean(self) -> Bool { @amounts.is_empty() }

pub fn Slate.has_no_debt_over(self, limit: Size) -> Bool {
  claim result == every debtor: Party {
    every creditor: Party { @owed(debtor, creditor) <= limit }
  }

  @amounts.all((_, amount) => amount <= limit)
}

// All that the party is owed, less all that they owe.
pub fn Slate.balance(self, party: Party) -> Int {
  claim result == @exact_balance(party)

  var balance = 0
  for pair, amount in @amounts {
    if pair.1 == party { balance += amount }
    if pair.0 == party { balance -= amount }
  }

  balance
}

pub spec fn Slate.exact_balance(self, party: Party) -> Int {
  @amounts.entry_list()
    .sum((MapEntry { key: pair, value: amount }) => gain(party, pair.0, pair.1, amount))
}

pub spec fn Slate.total(self) -> Int { @amounts.values().sum() }

// Adds to a debt, or pays it down if the amount is negative. Debts that would run both ways between
// two people are netted into one.
pub fn Slate.chalk_up(edit self, debtor: Party, creditor: Party, amount: Int) {
  require debtor != creditor
  claim @net_owed(debtor, creditor) == (old self).net_owed(debtor, creditor) + amount
  claim @owed(debtor, creditor) == 0 or @owed(creditor, debtor) == 0
  claim every party: Party {
    @exact_balance(party) == (old self).exact_balance(party) + gain(party, debtor, creditor, amount)
  }

  claim @differs_only_between(old self, debtor, creditor)

  net = @net_owed(debtor, creditor) + amount
  @write(debtor, creditor, max(net, 0))
  @write(creditor, debtor, max(-net, 0))
}

// Every debt is as it was, but for those between these two.
pub spec fn Slate.differs_only_between(self, earlier: Slate, one: Party, other: Party) -> Bool {
  every debtor: Party {
    every creditor: Party {
      (debtor, creditor) == (one, other)
        or (debtor, creditor) == (other, one)
        or @owed(debtor, creditor) == earlier.owed(debtor, creditor)
    }
  }
}

// The payer hands the payee an IOU of the signer's, so the signer owes the payee in their place.
pub fn Slate.pass_on(edit self, signer: Party, payer: Party, payee: Party, amount: Int) {
  require signer != payer and payer != payee and payee != signer
  claim every party: Party { @exact_balance(party) == (old self).exact_balance(party) }
  claim @has_passed_on(old self, signer, payer, payee, amount)

  @chalk_up(payer, payee, -amount)
  @chalk_up(signer, payer, -amount)
  @chalk_up(signer, payee, amount)
}

// The amount has come off two debts and gone onto the third. Every debt that isn't between
// two of these three is as it was.
pub spec fn Slate.has_passed_on(
  self,
  earlier: Slate,
  signer: Party,
  payer: Party,
  payee: Party,
  amount: Int,
) -> Bool {
  @nets_to(payer, payee, earlier.net_owed(payer, payee) - amount)
    and @nets_to(signer, payer, earlier.net_owed(signer, payer) - amount)
    and @nets_to(signer, payee, earlier.net_owed(signer, payee) + amount)
    and every debtor: Party {
      every creditor: Party {
        three = [signer, payer, payee]
        (three.has(debtor) and three.has(creditor) and debtor != creditor)
          or @owed(debtor, creditor) == earlier.owed(debtor, creditor)
      }
    }
}

// There's one debt at most between the two, which runs the other way if the amount is negative.
spec fn Slate.nets_to(self, debtor: Party, creditor: Party, amount: Int) -> Bool {
  @owed(debtor, creditor) == max(amount, 0) and @owed(creditor, debtor) == max(-amount, 0)
}

// The smallest debt in a circle, where each party owes the next and the last owes the first. It's 0
// if the circle is broken anywhere.
pub fn Slate.smallest_around(self, circle: [Party]) -> Int {
  claim result >= 0 and every i, debtor in circle { result <= @owed(debtor, next_in(circle, i)) }
  claim circle.is_empty()
    or any i in 0..circle.size { result == @owed(circle[i], next_in(circle, i)) }

  List.filled_by(circle.size, i => @owed(circle[i], next_in(circle, i))).min() else 0
}

// Takes the smallest debt in the circle off every debt in it. No money moves.
pub fn Slate.cancel(edit self, circle: Circle) {
  claim every party: Party { @exact_balance(party) == (old self).exact_balance(party) }
  claim @has_canceled(old self, circle)
  claim @total() == (old self).total() - circle.size * (old self).smallest_around(circle)

  amount = @smallest_around(circle)
  for i, debtor in circle {
    // Partway round, only the first party and the one that's been reached are out of balance.
    invariant every party: Party {
      @exact_balance(party)
        == (old self).exact_balance(party)
          - gain(party, circle[0], circle.get(i) else circle[0], amount)
    }

    invariant @is_reduced(old self, circle, i, amount)
    invariant @total() == (old self).total() - i * amount

    creditor = next_in(circle, i)
    @write(debtor, creditor, @owed(debtor, creditor) - amount)
  }
}

// Each debt in the circle is less by what the smallest was, and every other debt is as it was.
pub spec fn Slate.has_canceled(self, earlier: Slate, circle: Circle) -> Bool {
  @is_reduced(earlier, circle, circle.size, earlier.smallest_around(circle))
}

// Nobody comes twice in a circle.
pub type Circle = List<Party>
  where it.size >= 2 and every j in 0..it.size {
    every i in 0..j { it[i] != it[j] }
  }

pub fn next_in(circle: [Party], i: Int) -> Party {
  require 0 <= i < circle.size
  claim result == if i == circle.size - 1 { circle[0] } else { circle[i + 1] }

  circle.get(i + 1) else circle[0]
}

// The circle's first `links` debts are smaller by the amount, and every other debt is as it was.
spec fn Slate.is_reduced(self, earlier: Slate, circle: [Party], links: Int, amount: Int) -> Bool {
  every debtor: Party {
    every creditor: Party {
      @owed(debtor, creditor)
        == earlier.owed(debtor, creditor)
          - if is_link(circle, links, debtor, creditor) { amount } else { 0 }
    }
  }
}

spec fn is_link(circle: [Party], links: Int, debtor: Party, creditor: Party) -> Bool {
  any i, party in circle {
    i < links and party == debtor and next_in(circle, i) == creditor
  }
}

fn Slate.write(edit self, debtor: Party, creditor: Party, amount: Int) {
  proved require amount >= 0
  claim every party: Party {
    @exact_balance(party)
      == (old self).exact_balance(party)
        + gain(party, debtor, creditor, amount - (old self).owed(debtor, creditor))
  }

  if amount == 0 {
    _ = @amounts.swap_remove((debtor, creditor))
  } else {
    @amounts[(debtor, creditor)] = amount
  }
}
