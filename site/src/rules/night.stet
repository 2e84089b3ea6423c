// What happens between one day's closing and the next day's opening.
import ./bank { deposit, is_fair_banking, lend, withdraw }
import ./books { Holdings }
import ./market { Market, Plan, closing_time }
import ./money { Cash, Kind, kind_count }
import ./people { Party, Stall }
import ./planner { shopper_count }
import ./slate { Debt, Slate }

// The most that a seller leaves in the till overnight.
const float = Cash { counts: [2; kind_count] }

// Turns the plan that a day has by itself into one that starts from the last closing's money.
pub fn pass_night(closed: Market, usual: Plan) -> Plan {
  spec before = closed.books.now
  proved require closed.books.now.is_balanced() and not closed.later_loans.is_empty()
  claim is_fair_banking(result.dawn, before)
  claim result.nights == closed.books.nights + 1
    and result.stalls == usual.stalls
    and result.visits == usual.visits
    and identical(result.later_loans, closed.later_loans[1..].list())

  // The satchel is as it was, each shopper has their usual purse, and each seller has up to two of
  // each kind from last night, and their usual till if the stall is new.
  claim every kind: Kind {
    held(result.dawn, :runner, kind) == held(before, :runner, kind)
  }

  claim every shopper in 0..shopper_count {
    every kind: Kind {
      held(result.dawn, :shopper(shopper), kind) == held(usual.dawn, :shopper(shopper), kind)
    }
  }

  claim every stall: Stall {
    every kind: Kind {
      is_new = usual.stalls.has(stall) and not closed.stalls.has(stall)
      held(result.dawn, :seller(stall), kind)
        == min(held(before, :seller(stall), kind), 2)
          + if is_new { held(usual.dawn, :seller(stall), kind) } else { 0 }
    }
  }

  claim every stall: Stall {
    result.dawn.slate.owed(:runner, :seller(stall)) == before.slate.owed(:runner, :seller(stall))
      and result.dawn.slate.owed(:seller(stall), :runner)
        == before.slate.owed(:seller(stall), :runner)
  }

  // The day's usual debts are netted against those on the slate, and nothing else is.
  claim has_lent(result.dawn.slate, before.slate, usual.dawn.slate.debts())

  var holdings = closed.books.now
  nights = closed.books.nights
  bank_purses(edit holdings, nights)
  bank_takings(edit holdings, nights)
  draw_purses(edit holdings, usual.dawn, nights + 1)
  draw_tills(edit holdings, usual.dawn, new_stalls(closed.stalls, usual.stalls), nights + 1)
  make_loans(edit holdings, usual.dawn.slate.debts())

  // Tonight's loans are now on the slate, so a payment only has to leave room for the rest.
  later_loans = closed.later_loans[1..].list()
  Plan {
    nights: nights + 1,
    stalls: usual.stalls,
    dawn: holdings,
    visits: usual.visits,
    later_loans,
  }
}

pub fn new_stalls(yesterday: [Stall], today: [Stall]) -> List<Stall> {
  today.filter(stall => not yesterday.has(stall))
}

// This is read off the trails, so it's what really went.
pub fn banked_last_night(market: Market, stall: Stall) -> Cash {
  banked = market.books.dawn.ledger.pieces.filter(piece => piece.hops.any(hop => {
    hop.from == :seller(stall)
      and hop.to == :bank
      and hop.occasion.nights == market.books.nights - 1
  }))

  Cash.of(banked.map(piece => piece.kind))
}

spec fn held(holdings: Holdings, party: Party, kind: Kind) -> Int {
  holdings.ledger.cash_of(party).count(kind)
}

spec fn has_lent(now: Slate, before: Slate, loans: [Debt]) -> Bool {
  every one: Party {
    every other: Party {
      now.net_owed(one, other)
        == before.net_owed(one, other) + lent(loans, one, other) - lent(loans, other, one)
    }
  }
}

spec fn lent(loans: [Debt], debtor: Party, creditor: Party) -> Int {
  loans.sum(loan => if loan.debtor == debtor and loan.creditor == creditor {
    loan.amount
  } else {
    0
  })
}

// Of the shoppers, those whose numbers are below `count`.
spec fn is_among_first(party: Party, count: Int) -> Bool {
  party is :shopper(number) and 0 <= number < count
}

fn bank_purses(edit holdings: Holdings, nights: Int) {
  proved require holdings.is_balanced()

  for shopper in 0..shopper_count {
    invariant every party: Party {
      every kind: Kind {
        party == :bank
          or held(holdings, party, kind)
            == if is_among_first(party, shopper) { 0 } else { held(old holdings, party, kind) }
      }
    }

    purse = holdings.ledger.cash_of(:shopper(shopper))
    deposit(edit holdings, :shopper(shopper), purse, nights, closing_time)
  }
}

fn bank_takings(edit holdings: Holdings, nights: Int) {
  proved require holdings.is_balanced()

  for i, stall in Stall.all {
    invariant every party: Party {
      every kind: Kind {
        before = held(old holdings, party, kind)
        party == :bank
          or held(holdings, party, kind)
            == if party is :seller(done) and Int(done) < i { min(before, 2) } else { before }
      }
    }

    takings = holdings.ledger.cash_of(:seller(stall)).without(float)
    deposit(edit holdings, :seller(stall), takings, nights, closing_time)
  }
}

// Shoppers are numbered in alphabetical order.
fn draw_purses(edit holdings: Holdings, usual: Holdings, nights: Int) {
  proved require holdings.is_balanced()

  for shopper in 0..shopper_count {
    invariant every party: Party {
      every kind: Kind {
        drawn = if is_among_first(party, shopper) { held(usual, party, kind) } else { 0 }
        party == :bank or held(holdings, party, kind) == held(old holdings, party, kind) + drawn
      }
    }

    withdraw(edit holdings, :shopper(shopper), usual.ledger.cash_of(:shopper(shopper)), nights)
  }
}

fn draw_tills(edit holdings: Holdings, usual: Holdings, stalls: [Stall], nights: Int) {
  proved require holdings.is_balanced()

  for i, stall in Stall.all {
    invariant every party: Party {
      every kind: Kind {
        has_drawn = party is :seller(done) and Int(done) < i and stalls.has(done)
        drawn = if has_drawn { held(usual, party, kind) } else { 0 }
        party == :bank or held(holdings, party, kind) == held(old holdings, party, kind) + drawn
      }
    }

    if not stalls.has(stall) { continue }
    withdraw(edit holdings, :seller(stall), usual.ledger.cash_of(:seller(stall)), nights)
  }
}

fn make_loans(edit holdings: Holdings, loans: [Debt]) {
  proved require holdings.is_balanced()
  claim identical(holdings.ledger, old holdings.ledger)

  for i, loan in loans {
    invariant has_lent(holdings.slate, old holdings.slate, loans[..i])

    lend(edit holdings, loan)
  }
}
