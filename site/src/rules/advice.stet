// What a sensible runner would do next. It sees only what the player sees, and not who's coming.
import ./books { Swap }
import ./change { make_change }
import ./circles { find_circles }
import ./customer { Customer }
import ./market { Market }
import ./money { Cash }
import ./people { Stall }
import ./slate { Circle }
import ./suggestions { Purpose, fetch_change, give_change, square_account }

pub type Advice = walk(Stall, Purpose) | swap(Swap, Purpose) | cancel(Circle) | wait

pub fn advise(market: Market) -> Advice {
  if find_circles(market.books.now.slate).first() is some(circle) { return :cancel(circle) }
  for customer in market.waiting().sorted_by(customer => customer.stall() != market.runner_at) {
    if help(market, customer) is some(advice) { return advice }
  }

  tidy_slate(market) else :wait
}

fn help(market: Market, customer: Customer) -> Advice? {
  stall = customer.stall()
  source = try nearest_source(market, customer)
  purpose = if source == stall { Purpose.give_change } else { Purpose.fetch_for(stall) }
  if source != market.runner_at { return :walk(source, purpose) }
  swap = if source == stall {
    give_change(market, customer)
  } else {
    fetch_change(market, customer)
  }

  :swap(try swap, purpose)
}

// Where to go first to get this customer their change in time. That's their own stall if the
// satchel already has what it takes.
fn nearest_source(market: Market, customer: Customer) -> Stall? {
  stall = customer.stall()
  at_hand = market.till(stall).plus(market.satchel())
  var routes = List<(Int, Bool, Stall)>()
  for source in market.stalls {
    steps = market.runner_at.distance_to(source) + source.distance_to(stall)
    extra = if source == stall { Cash {} } else { market.till(source) }
    if steps <= market.steps_left(customer)
        and make_change(at_hand.plus(extra), customer.change_due()) is not none {
      routes.push((steps, source != stall, source))
    }
  }

  (_, _, source) = try routes.min_by(route => (route.0, route.1))
  source
}

fn tidy_slate(market: Market) -> Advice? {
  for stall in market.stalls.sorted_by(stall => market.runner_at.distance_to(stall)) {
    swap = square_account(market, stall) else continue
    if market.refusal_at(stall, swap) is not none { continue }
    return if stall == market.runner_at {
      :swap(swap, :square_account)
    } else {
      :walk(stall, :square_account)
    }
  }

  none
}
