// What happens between one day's closing and the next day's opening.
import ./bank { deposit, is_fair_banking, lend, withdraw }
import ./books { Holdings }
import ./market { Market, Plan, closing_time }
import ./money { Cash, Kind, kind_count }
import ./people { Party, Stall }
import ./planner { shopper_count }
import ./slate { Debt }

// The most that a seller leaves in the till overnight.
const float = Cash { counts: [2; kind_count] }

// Turns the plan that a day has by itself into one that starts from the last closing's money.
pub fn pass_night(closed: Market, usual: Plan) -> Plan {
  spec before = closed.books.now
  proved require closed.books.now.is_balanced()
  claim is_fair_banking(result.dawn, before)
  claim result.day == closed.books.day + 1
    and result.stalls == usual.stalls
    and result.visits == usual.visits

  // The satchel is as it was, each shopper has their usual purse, and each seller has up to two of
  // each kind from last night, and their usual till if the stall is new.
  claim every kind: Kind {
    held(result.dawn, :runner, kind) == held(before, :runner, kind)
  }

  claim every shopper in 0..shopper_count {
    every kind: Kind {
      held(result.dawn, :shopper(shopper), kind) == held(usual.dawn, :shopper(shopper), kind)
    }
  }

  claim every stall: Stall {
    every kind: Kind {
      is_new = usual.stalls.has(stall) and not closed.stalls.has(stall)
      held(result.dawn, :seller(stall), kind)
        == min(held(before, :seller(stall), kind), 2)
          + if is_new { held(usual.dawn, :seller(stall), kind) } else { 0 }
    }
  }

  claim every stall: Stall {
    result.dawn.slate.owed(:runner, :seller(stall)) == before.slate.owed(:runner, :seller(stall))
      and result.dawn.slate.owed(:seller(stall), :runner)
        == before.slate.owed(:seller(stall), :runner)
  }

  var holdings = closed.books.now
  day = closed.books.day
  bank_purses(edit holdings, day)
  bank_takings(edit holdings, day)
  draw_purses(edit holdings, usual.dawn, day + 1)
  draw_tills(edit holdings, usual.dawn, new_stalls(closed.stalls, usual.stalls), day + 1)
  make_loans(edit holdings, usual.dawn.slate.debts())
  Plan { day: day + 1, stalls: usual.stalls, dawn: holdings, visits: usual.visits }
}

pub fn new_stalls(yesterday: [Stall], today: [Stall]) -> List<Stall> {
  today.filter(stall => not yesterday.has(stall))
}

// This is read off the trails, so it's what really went.
pub fn banked_last_night(market: Market, stall: Stall) -> Cash {
  banked = market.books.dawn.ledger.pieces.filter(piece => piece.hops.any(hop => {
    hop.from == :seller(stall) and hop.to == :bank and hop.occasion.day == market.books.day - 1
  }))

  Cash.of(banked.map(piece => piece.kind))
}

spec fn held(holdings: Holdings, party: Party, kind: Kind) -> Int {
  holdings.ledger.cash_of(party).count(kind)
}

fn bank_purses(edit holdings: Holdings, day: Int) {
  proved require holdings.is_balanced()

  for shopper in 0..shopper_count {
    purse = holdings.ledger.cash_of(:shopper(shopper))
    deposit(edit holdings, :shopper(shopper), purse, day, closing_time)
  }
}

fn bank_takings(edit holdings: Holdings, day: Int) {
  proved require holdings.is_balanced()

  for stall in Stall.all {
    takings = holdings.ledger.cash_of(:seller(stall)).without(float)
    deposit(edit holdings, :seller(stall), takings, day, closing_time)
  }
}

// Shoppers are numbered in alphabetical order.
fn draw_purses(edit holdings: Holdings, usual: Holdings, day: Int) {
  proved require holdings.is_balanced()

  for shopper in 0..shopper_count {
    withdraw(edit holdings, :shopper(shopper), usual.ledger.cash_of(:shopper(shopper)), day)
  }
}

fn draw_tills(edit holdings: Holdings, usual: Holdings, stalls: [Stall], day: Int) {
  proved require holdings.is_balanced()

  for stall in Stall.all {
    if not stalls.has(stall) { continue }
    withdraw(edit holdings, :seller(stall), usual.ledger.cash_of(:seller(stall)), day)
  }
}

fn make_loans(edit holdings: Holdings, loans: [Debt]) {
  proved require holdings.is_balanced()

  for loan in loans { lend(edit holdings, loan) }
}
