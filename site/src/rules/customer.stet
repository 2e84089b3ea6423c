// A shopper's visit to a stall, from holding out their money until they leave.
import ./books { Books, Sale }
import ./change { make_change }
import ./money { Cash }
import ./people { Stall }
import ./piece { Hop }

// The shopper can still be served at `deadline`, and gives up one step later.
pub data Visit { sale: Sale, ware: Text, arrival: Int, deadline: Int } where arrival <= deadline

pub type Outcome = waiting | served(time: Int, change: Cash) | gave_up

pub data Customer { visit: Visit, offered: Cash, outcome: Outcome = :waiting }

pub fn Customer.stall(self) -> Stall { @visit.sale.stall }

pub fn Customer.change_due(self) -> Int { @offered.value() - @visit.sale.price }

pub fn Customer.is_waiting(self) -> Bool { @outcome is :waiting }

pub fn Customer.is_served(self) -> Bool { @outcome is :served(_, _) }

// A shopper offers the exact price if they can, and otherwise as little over it as they can.
pub fn offer(purse: Cash, price: Int) -> Cash? {
  claim if result is some(offered) { purse.covers(offered) and offered.value() >= price }
  claim every other: Cash {
    if purse.covers(other) and other.value() >= price {
      result is some(offered) and offered.value() <= other.value()
    }
  }

  for amount in price..=purse.value() {
    if make_change(purse, amount) is some(offered) { return offered }
  }

  none
}

// Nobody is left waiting at a till in which some combination would make their change.
pub spec fn all_waiting_are_stuck(customers: [Customer], books: Books) -> Bool {
  every customer in customers {
    every cash: Cash {
      if customer.is_waiting() and books.cash_of(:seller(customer.stall())).covers(cash) {
        cash.value() != customer.offered.value() - customer.visit.sale.price
      }
    }
  }
}

// The sales pair off with the customers who've been served, by shopper, stall and price.
pub spec fn sales_match(customers: [Customer], sales: [Sale]) -> Bool {
  every sale: Sale {
    sales.count(other => other == sale)
      == customers.count(customer => customer.is_served() and customer.visit.sale == sale)
  }
}

// Nobody waits or is served after their deadline, is given the wrong change, or gives up early.
pub spec fn Customer.is_treated_fairly(self, now: Int) -> Bool {
  match @outcome {
    :waiting => now <= @visit.deadline
    :served(time, change) =>
      time <= @visit.deadline and change.value() == @offered.value() - @visit.sale.price
    :gave_up => now > @visit.deadline
  }
}

// Nothing has happened to them, unless they've been served at this time with the right change.
pub spec fn Customer.is_same_or_served(self, earlier: Customer, time: Int) -> Bool {
  @visit == earlier.visit
    and @offered == earlier.offered
    and (@outcome == earlier.outcome
      or (earlier.is_waiting()
        and @outcome is :served(at, change)
        and at == time
        and change.value() == @offered.value() - @visit.sale.price))
}

// The hop is the payment or the change of a customer who was served at this time.
spec fn is_part_of_sale(hop: Hop, customers: [Customer], nights: Int, time: Int) -> Bool {
  any customer in customers {
    sale = customer.visit.sale
    customer.outcome is :served(at, _)
      and at == time
      and (hop == sale.payment_hop(nights, time) or hop == sale.change_hop(nights, time))
  }
}

// Each hop that a trail has gained is one of `swapped`, or part of a sale at this time.
pub spec fn new_hops_are_explained(
  books: Books,
  earlier: Books,
  customers: [Customer],
  time: Int,
  swapped: [Hop],
) -> Bool {
  books.nights == earlier.nights
    and books.now.ledger.keeps_trails(earlier.now.ledger)
    and every serial, piece in books.now.ledger.pieces {
      every i, hop in piece.hops {
        i < earlier.now.ledger.pieces[serial].hops.size
          or swapped.has(hop)
          or is_part_of_sale(hop, customers, books.nights, time)
      }
    }
}

// Each sale changes a till, which may help someone who was passed over, so this looks again after
// every one.
pub fn serve_all(edit customers: List<Customer>, edit books: Books, time: Int) {
  proved require sales_match(customers, books.sales)
  claim sales_match(customers, books.sales)
  claim customers.size == old customers.size
    and every i, customer in customers { customer.is_same_or_served((old customers)[i], time) }
  claim all_waiting_are_stuck(customers, books)
  claim identical(books.dawn, old books.dawn) and identical(books.now.slate, old books.now.slate)
  claim new_hops_are_explained(books, old books, customers, time, [])
  claim books.has_same_cash(old books, :runner)
  claim books.cash_of(:runner).piece_count() == (old books).cash_of(:runner).piece_count()

  loop {
    decreases customers.count(customer => customer.is_waiting())
    invariant new_hops_are_explained(books, old books, customers, time, [])

    spec before = customers
    has_served = serve_one(edit customers, edit books, time)

    // Whoever was served in an earlier round is still served.
    prove every hop: Hop {
      if is_part_of_sale(hop, before, books.nights, time) {
        is_part_of_sale(hop, customers, books.nights, time)
      }
    }

    if not has_served { return }
  }
}

fn serve_one(edit customers: List<Customer>, edit books: Books, time: Int) -> Bool {
  proved require sales_match(customers, books.sales)
  claim sales_match(customers, books.sales)
  claim customers.size == old customers.size
    and every i, customer in customers { customer.is_same_or_served((old customers)[i], time) }
  claim result or all_waiting_are_stuck(customers, books)
  claim identical(books.dawn, old books.dawn) and identical(books.now.slate, old books.now.slate)
  claim new_hops_are_explained(books, old books, customers, time, [])
  claim books.has_same_cash(old books, :runner)

  for i in 0..customers.size {
    if not customers[i].is_waiting() { continue }

    // allow(slow-guard): Counting the purse costs no more than counting the till.
    change = books.sell(customers[i].visit.sale, customers[i].offered, time) else continue
    customers[i].outcome = :served(time, change)
    return true
  }

  false
}
