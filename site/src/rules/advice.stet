// What a sensible runner would do next. It sees only what the player sees, and not who's coming.
import ./books { Swap }
import ./circles { find_circles }
import ./customer { Customer }
import ./market { Market, closing_time }
import ./people { Stall }
import ./slate { Circle }
import ./suggestions { Purpose, fetch_change, give_change, square_account }

pub type Advice = walk(Stall, Purpose) | swap(Swap, Purpose) | cancel(Circle) | wait

pub fn advise(market: Market) -> Advice {
  if find_circles(market.books.now.slate).first() is some(circle) { return :cancel(circle) }

  // A customer at this stall only jumps the queue if they can be served on the spot. If they did so
  // for an errand too, the advice would change its mind each time the runner came past.
  waiting = market.waiting()
  if waiting.first_where(customer => customer.stall() == market.runner_at) is some(nearby)
      and give_change(market, nearby) is some(swap) {
    return :swap(swap, :give_change)
  }

  for customer in waiting {
    if help(market, customer) is some(advice) { return advice }
  }

  tidy_slate(market) else :wait
}

// The first errand on the shortest way to get this customer their change in time. It's to their own
// stall if the satchel already has what it takes.
fn help(market: Market, customer: Customer) -> Advice? {
  stall = customer.stall()
  routes = market.stalls.map(
    source => (market.runner_at.distance_to(source) + source.distance_to(stall), source)
  )
  for (steps, source) in routes.sorted_by(route => route.0) {
    if steps > market.steps_left(customer) { break }
    (idea, purpose) = if source == stall {
      (give_change(market, customer), Purpose.give_change)
    } else {
      (fetch_change(market, source, customer), Purpose.fetch_for(stall))
    }

    if idea is some(swap) { return errand(market, source, swap, purpose) }
  }

  none
}

fn tidy_slate(market: Market) -> Advice? {
  for stall in market.stalls.sorted_by(stall => market.runner_at.distance_to(stall)) {
    if market.time + market.runner_at.distance_to(stall) >= closing_time { break }
    swap = square_account(market, stall) else continue
    if market.refusal_at(stall, swap) is none {
      return errand(market, stall, swap, :square_account)
    }
  }

  none
}

// Nobody is sent to a stall without a swap to make there.
fn errand(market: Market, stall: Stall, swap: Swap, purpose: Purpose) -> Advice {
  if stall == market.runner_at { :swap(swap, purpose) } else { :walk(stall, purpose) }
}
