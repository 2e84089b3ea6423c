// One day at the market. Time passes only when the runner takes a step or lets one go by.
import ./books { Books, Holdings, Swap, giving_hop, taking_hop }
import ./customer {
  Customer, Visit, all_waiting_are_stuck, new_hops_are_explained, offer, sales_match, serve_all,
}
import ./money { Cash, Kind }
import ./people { Party, Stall }
import ./slate { Circle, Debt, Slate }

pub const opening_stall = Stall.baker
pub const closing_time = 60
pub const satchel_room = 12

// This is just enough to let the runner walk off with the largest bill.
pub const credit_limit = 50

// The open stalls are neighbors. A shopper can afford all their visits, which don't overlap.
// `nights` is how many of the week's nights have passed, which is 0 on any single day.
// `later_loans` has what the sellers will borrow from each other on each night that's still to
// come.
pub data Plan {
  nights: Int = 0,
  stalls: List<Stall>,
  dawn: Holdings,
  visits: List<Visit>,
  later_loans: List<Slate> = [],
}

pub type Refusal =
  | closed
  | nothing_offered
  | pieces_missing
  | satchel_full
  | overdue
  | too_much_credit

pub type Market {
  pub readonly stalls: List<Stall>,
  pub readonly visits: List<Visit>,
  pub readonly later_loans: List<Slate>,
  pub readonly books: Books,
  pub readonly customers: List<Customer> = [],
  pub readonly runner_at: Stall = opening_stall,
  pub readonly time: Int = 0,
  // The sellers whom the runner has owed ever since an earlier day's closing.
  pub readonly overdue: List<Stall>,
}
  claim all_waiting_are_stuck(@customers, @books)
  claim sales_match(@customers, @books.sales)
  claim every customer in @customers { customer.is_treated_fairly(@time) }
  // No move rewrites the morning that the day is measured against.
  claim every method {
    identical(@books.dawn, old @books.dawn)
      and @books.nights == old @books.nights
      and @visits == old @visits
      and @stalls == old @stalls
      and identical(@later_loans, old @later_loans)
  }
  claim every stall in @overdue { @books.now.slate.owed(:runner, :seller(stall)) > 0 }
  claim every method { @holds_overdue_debts(old self) }
  // The limits are written out, so that a slip in a constant can't move them.
  claim @books.cash_of(:runner).piece_count() <= 12
  claim every debtor: Party {
    every creditor: Party { @books.now.slate.owed(debtor, creditor) <= 50 }
  }

// No overdue debt has grown. Each is overdue for as long as any of it is left, and no other debt
// has fallen due.
pub spec fn Market.holds_overdue_debts(self, earlier: Market) -> Bool {
  every stall: Stall {
    debt = @books.now.slate.owed(:runner, :seller(stall))
    if earlier.overdue.has(stall) {
      debt <= earlier.books.now.slate.owed(:runner, :seller(stall))
        and @overdue.has(stall) == (debt > 0)
    } else {
      not @overdue.has(stall)
    }
  }
}

// Those of these stalls at which the runner owes anything.
fn still_owed(stalls: [Stall], slate: Slate) -> List<Stall> {
  claim every stall: Stall {
    result.has(stall) == (stalls.has(stall) and slate.owed(:runner, :seller(stall)) > 0)
  }

  stalls.filter(stall => slate.owed(:runner, :seller(stall)) > 0)
}

pub fn Market.new(plan: Plan) -> Market {
  require plan.dawn.ledger.cash_of(:runner).piece_count() <= satchel_room
  require plan.dawn.slate.has_no_debt_over(credit_limit)
  claim identical(result.books.dawn, plan.dawn) and identical(result.books.now, plan.dawn)
  claim result.stalls == plan.stalls and result.visits == plan.visits
  claim result.books.nights == plan.nights and result.time == 0 and result.customers.is_empty()
  claim result.runner_at == :baker and identical(result.later_loans, plan.later_loans)

  // Whatever the runner owes as a later day dawns was left over from the closing before.
  claim every stall: Stall {
    result.overdue.has(stall)
      == (plan.nights > 0 and plan.dawn.slate.owed(:runner, :seller(stall)) > 0)
  }

  Market {
    stalls: plan.stalls,
    visits: plan.visits,
    later_loans: plan.later_loans,
    books: Books(plan.dawn, nights: plan.nights),
    overdue: if plan.nights > 0 { still_owed(Stall.all, plan.dawn.slate) } else { [] },
  }
}

pub fn Market.is_closed(self) -> Bool { @time >= closing_time }

pub fn Market.satchel(self) -> Cash { @books.cash_of(:runner) }

pub fn Market.till(self, stall: Stall) -> Cash { @books.cash_of(:seller(stall)) }

// Those who are waiting for change, beginning with whoever will give up first.
pub fn Market.waiting(self) -> List<Customer> {
  @customers
    .filter(customer => customer.is_waiting())
    .sorted_by(customer => customer.visit.deadline)
}

pub fn Market.served_count(self) -> Int { @customers.count(customer => customer.is_served()) }

pub fn Market.gave_up_count(self) -> Int {
  @customers.count(customer => customer.outcome is :gave_up)
}

pub fn Market.is_overdue(self, debt: Debt) -> Bool {
  debt.debtor == :runner and debt.creditor is :seller(stall) and @overdue.has(stall)
}

pub fn Market.overdue_debts(self) -> List<Debt> {
  @books.now.slate.debts().filter(debt => @is_overdue(debt))
}

pub fn Market.steps_left(self, customer: Customer) -> Int { customer.visit.deadline - @time }

// The runner moves one stall toward the goal, or waits if that's where they are already.
pub fn Market.step(edit self, goal: Stall) {
  require @stalls.has(goal)
  claim identical(@books.now.slate, old @books.now.slate)
  claim @books.has_same_cash(old @books, :runner)
  claim new_hops_are_explained(@books, old @books, @customers, @time, [])
  claim if old @time >= 60 { identical(self, old self) } else { @time == old @time + 1 }
  claim if old @time < 60 { @runner_at == (old @runner_at).next_toward(goal) }

  // Everyone who's due arrives, and nobody else does, or is forgotten.
  claim if old @time < 60 {
    @customers.map(customer => customer.visit)
      == (old @customers).map(customer => customer.visit)
        + @visits.filter(visit => visit.arrival == @time)
  }

  if @is_closed() { return }
  @time += 1
  @runner_at = @runner_at.next_toward(goal)
  for edit customer in @customers {
    if customer.is_waiting() and customer.visit.deadline < @time { customer.outcome = :gave_up }
  }

  for visit in @visits {
    if visit.arrival != @time { continue }
    purse = @books.cash_of(:shopper(visit.sale.shopper))
    offered = offer(purse, visit.sale.price) else panic("a shopper can afford all their visits")
    @customers.push(Customer { visit, offered })
  }

  serve_all(edit @customers, edit @books, @time)
}

// Why the seller where the runner stands wouldn't make this swap, or none if they would.
pub fn Market.refusal(self, swap: Swap) -> Refusal? { @refusal_at(@runner_at, swap) }

pub fn Market.refusal_at(self, stall: Stall, swap: Swap) -> Refusal? {
  if @is_closed() { return :closed }
  if swap.given == swap.taken { return :nothing_offered }
  if not @books.has_pieces_for(stall, swap) { return :pieces_missing }

  carried = @satchel().piece_count() - swap.given.piece_count() + swap.taken.piece_count()
  if carried > satchel_room { return :satchel_full }
  if @overdue.has(stall) and swap.iou() > 0 { return :overdue }

  debt = @books.now.slate.net_owed(:runner, :seller(stall)) + swap.iou()
  if debt.abs() > credit_limit { :too_much_credit } else { none }
}

// While the market is open, any swap of real pieces goes through if it stays within the limits,
// and adds nothing to an overdue debt.
pub spec fn Market.allows(self, swap: Swap) -> Bool {
  debt = @books.now.slate.net_owed(:runner, :seller(@runner_at))
  @time < 60
    and swap.given != swap.taken
    and @satchel().covers(swap.given)
    and @till(@runner_at).covers(swap.taken)
    and @satchel().piece_count() + swap.taken.piece_count() <= 12 + swap.given.piece_count()
    and -50 <= debt + swap.taken.value() - swap.given.value() <= 50
    and (not @overdue.has(@runner_at) or swap.taken.value() <= swap.given.value())
}

// The runner has given and got just what was laid out, and the difference is on the slate. Neither
// the swap nor a sale that it let through has touched any other debt.
pub spec fn Market.has_swapped(self, earlier: Market, swap: Swap) -> Bool {
  (slate, before) = (@books.now.slate, earlier.books.now.slate)
  seller = Party.seller(earlier.runner_at)
  slate.differs_only_between(before, :runner, seller)
    and slate.net_owed(:runner, seller)
      == before.net_owed(:runner, seller) + swap.taken.value() - swap.given.value()
    and every kind: Kind {
      @satchel().count(kind)
        == earlier.satchel().count(kind) - swap.given.count(kind) + swap.taken.count(kind)
    }
}

pub fn Market.swap(edit self, swap: Swap) {
  claim succeeds == (old self).allows(swap)
  claim if fails { identical(self, old self) } else { @has_swapped(old self, swap) }

  claim @time == old @time and @runner_at == old @runner_at
  claim @customers.size == old @customers.size
    and every i, customer in @customers { customer.is_same_or_served((old @customers)[i], @time) }
  claim new_hops_are_explained(@books, old @books, @customers, @time, [
    giving_hop(@runner_at, @books.nights, @time),
    taking_hop(@runner_at, @books.nights, @time),
  ])

  if @refusal(swap) is some(reason) { fail reason }
  @books.swap(@runner_at, swap, @time)
  @overdue = still_owed(@overdue, @books.now.slate)
  prove @books.cash_of(:runner).piece_count() <= 12
  serve_all(edit @customers, edit @books, @time)
}

// How much the runner can pay the seller where they stand with this other seller's IOU, if any.
pub fn Market.payable_with(self, signer: Stall) -> Int? {
  claim if result is some(amount) {
    @can_pay(signer, amount) and every more: Int { more <= amount or not @can_pay(signer, more) }
  } else {
    every amount: Int { not @can_pay(signer, amount) }
  }

  if @is_closed() { return none }
  slate = @books.now.slate
  (seller, other) = (Party.seller(@runner_at), Party.seller(signer))
  smaller_debt = min(slate.net_owed(:runner, seller), slate.net_owed(other, :runner))
  room = credit_limit - slate.net_owed(other, seller) - most_lent(@later_loans, other, seller)
  amount = min(smaller_debt, room)
  if amount > 0 { amount } else { none }
}

// The most that these nights' loans will have added to a debt, on any one morning.
fn most_lent(loans: [Slate], debtor: Party, creditor: Party) -> Int {
  claim result >= 0
  claim every nights in 0..=loans.size { lent_by(loans, nights, debtor, creditor) <= result }
  claim any nights in 0..=loans.size { lent_by(loans, nights, debtor, creditor) == result }

  var lent = 0, most = 0
  for i, night in loans {
    invariant lent == lent_by(loans, i, debtor, creditor)
    invariant any nights in 0..=i { lent_by(loans, nights, debtor, creditor) == most }

    lent += night.net_owed(debtor, creditor)
    most = max(most, lent)
  }

  most
}

spec fn lent_by(loans: [Slate], nights: Int, debtor: Party, creditor: Party) -> Int {
  loans[..nights].sum(night => night.net_owed(debtor, creditor))
}

// While the market is open, the runner may pay anything up to the smaller of the two debts, so long
// as the debt between the two sellers stays within the limit, both now and after each night to
// come.
pub spec fn Market.can_pay(self, signer: Stall, amount: Int) -> Bool {
  slate = @books.now.slate
  (seller, other) = (Party.seller(@runner_at), Party.seller(signer))
  @time < 60
    and 0 < amount <= slate.net_owed(:runner, seller)
    and amount <= slate.net_owed(other, :runner)
    and every nights in 0..=@later_loans.size {
      slate.net_owed(other, seller) + amount + lent_by(@later_loans, nights, other, seller) <= 50
    }
}

// Pays as much as it can. Returns false, and changes nothing, if that's nothing.
pub fn Market.pay_with_iou(edit self, signer: Stall) -> Bool {
  claim result == ((old self).payable_with(signer) is not none)
  claim if result { @has_paid(old self, signer) } else { identical(self, old self) }

  // A second press has nothing left to pay.
  claim @payable_with(signer) is none

  amount = @payable_with(signer) else return false
  @books.pay_with_iou(@runner_at, signer, amount)
  @overdue = still_owed(@overdue, @books.now.slate)
  true
}

// All that could be paid has been. Nothing has changed but the debts among the three, and which are
// overdue, and nobody is richer or poorer.
pub spec fn Market.has_paid(self, earlier: Market, signer: Stall) -> Bool {
  (now, before) = (@books.now, earlier.books.now)
  seller = Party.seller(earlier.runner_at)
  earlier.payable_with(signer) is some(amount)
    and now.slate.has_passed_on(before.slate, :seller(signer), :runner, seller, amount)
    and identical(self, Market { ..earlier, books: @books, overdue: @overdue })
    and identical(now.ledger, before.ledger)
    and @books.sales == earlier.books.sales
    and every party: Party { now.exact_worth(party) == before.exact_worth(party) }
}

// This takes no time, so it's allowed after the closing bell too.
pub fn Market.cancel(edit self, circle: Circle) {
  claim @books.now.slate.has_canceled(old @books.now.slate, circle)
  claim every party: Party {
    @books.now.exact_worth(party) == (old @books.now).exact_worth(party)
  }

  // Nothing changes but the slate, and which of its debts are overdue.
  claim identical(self, Market { ..old self, books: @books, overdue: @overdue })
  claim identical(@books.now.ledger, old @books.now.ledger) and @books.sales == old @books.sales

  @books.cancel(circle)
  @overdue = still_owed(@overdue, @books.now.slate)
}
