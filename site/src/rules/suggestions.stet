// Swaps that the page offers to lay out. They're only proposals, which the market checks like any
// other swap.
import ./books { Swap }
import ./change { make_change }
import ./customer { Customer }
import ./market { Market }
import ./money { Cash }
import ./people { Stall }

// To square an account is to leave the seller owing as much as they're owed. Once every account is
// square, all the debts that are left run in circles.
pub type Purpose = give_change | fetch_for(Stall) | settle_up | square_account

pub data Suggestion { purpose: Purpose, swap: Swap }

pub fn suggest(market: Market) -> List<Suggestion> {
  here = market.runner_at
  var ideas = List<(Purpose, Swap?)>()
  for customer in market.waiting() {
    if customer.stall() == here {
      ideas.insert(0, (:give_change, give_change(market, customer)))
    } else if here.distance_to(customer.stall()) <= market.steps_left(customer) {
      ideas.push((:fetch_for(customer.stall()), fetch_change(market, here, customer)))
    }
  }

  owed = market.books.now.slate.net_owed(:seller(here), :runner)
  ideas.push((:settle_up, trade(market.satchel(), market.till(here), owed)))
  ideas.push((:square_account, square_account(market, here)))

  var suggestions = List<Suggestion>()
  for (purpose, idea) in ideas {
    swap = idea else continue
    if market.refusal(swap) is none and suggestions.all(other => other.swap != swap) {
      suggestions.push(Suggestion { purpose, swap })
    }
  }

  suggestions
}

// The least value from `source` with which `cash` could make the amount.
fn top_up(cash: Cash, source: Cash, amount: Int) -> Cash? {
  for missing in 0..=amount {
    if make_change(cash, amount - missing) is none { continue }
    if make_change(source, missing) is some(extra) { return extra }
  }

  none
}

// The smallest swap that comes out with just this IOU.
fn trade(satchel: Cash, till: Cash, iou: Int) -> Swap? {
  for amount in max(0, -iou)..=satchel.value() {
    given = make_change(satchel, amount) else continue
    taken = make_change(till, amount + iou) else continue
    return Swap { given, taken }
  }

  none
}

pub fn square_account(market: Market, stall: Stall) -> Swap? {
  trade(market.satchel(), market.till(stall), -market.books.now.slate.balance(:seller(stall)))
}

// Gives the seller what they lack for this customer, and takes nothing that they need for it.
pub fn give_change(market: Market, customer: Customer) -> Swap? {
  (satchel, till) = (market.satchel(), market.till(customer.stall()))
  given = try top_up(till, satchel, customer.change_due())
  needed = try make_change(till, customer.change_due() - given.value())
  evened_out(market, customer.stall(), Swap { given }, satchel.without(given), till.without(needed))
}

// Picks up at `source` what this customer's stall lacks, and keeps whatever else they'll need.
pub fn fetch_change(market: Market, source: Stall, customer: Customer) -> Swap? {
  (satchel, till) = (market.satchel(), market.till(source))
  their_till = market.till(customer.stall())
  least_to_take = try top_up(their_till.plus(satchel), till, customer.change_due())
  if least_to_take.is_empty() { return none }

  // If credit is short, carrying less leaves more in the satchel to pay with.
  least_to_carry = try top_up(their_till, satchel.plus(till), customer.change_due())
  for taken in [least_to_take, least_to_carry.without(satchel)] {
    needed = try top_up(their_till.plus(taken), satchel, customer.change_due())
    swap = evened_out(market, source, Swap { taken }, satchel.without(needed), till.without(taken))
    if swap is not none { return swap }
  }

  none
}

// Adds spare pieces to a one-sided swap so that it settles the debt between the two, or else leaves
// that debt as it is. Failing both, the swap stays a loan, which is partly paid if it's too large.
fn evened_out(
  market: Market,
  stall: Stall,
  swap: Swap,
  spare_satchel: Cash,
  spare_till: Cash,
) -> Swap? {
  settling = market.books.now.slate.net_owed(:seller(stall), :runner)
  for iou in [settling, 0] + partly_paid(swap.iou(), spare_satchel, spare_till) {
    extra = trade(spare_satchel, spare_till, iou - swap.iou()) else continue
    (given, taken) = (swap.given.plus(extra.given), swap.taken.plus(extra.taken))
    whole = Swap { given: given.without(taken), taken: taken.without(given) }
    if market.refusal_at(stall, whole) is none { return whole }
  }

  none
}

// The loan, and then what's left of it as the borrower pays each spare piece, largest first.
fn partly_paid(loan: Int, spare_satchel: Cash, spare_till: Cash) -> List<Int> {
  payments = if loan > 0 {
    spare_satchel.pieces().map(kind => -kind.value)
  } else {
    spare_till.pieces().map(kind => kind.value)
  }

  List.filled_by(payments.size + 1, count => loan + payments[..count].sum())
}
