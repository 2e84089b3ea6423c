// The four things that the player can do while the market is open, and the rules for playing one.
import json { Json }
import ./books { Swap }
import ./circles { find_circles, has_circle, is_round }
import ./market { Market }
import ./people { Stall }
import ./slate { Circle }

pub type Move = step(Stall) | swap(Swap) | cancel_circle | pay_with_iou(Stall)
pub Move is Json

// Returns false, and changes nothing, if the move can't be made.
pub fn Move.play(self, edit market: Market) -> Bool {
  claim terminates
  claim result or identical(market, old market)
  claim identical(market.books.dawn, old market.books.dawn)
  claim market.books.now.ledger.keeps_trails(old market.books.now.ledger)
  claim market.holds_overdue_debts(old market)
  claim self is :step(_)
    or (market.time == old market.time and market.runner_at == old market.runner_at)

  // A fair step or swap is always made. Until the closing bell, a step touches no debt.
  claim if self is :step(goal) {
    result == (old market.time < 60 and old market.stalls.has(goal))
      and (not result or market.time == old market.time + 1)
      and (not result or market.runner_at == (old market.runner_at).next_toward(goal))
      and (market.is_closed() or identical(market.books.now.slate, old market.books.now.slate))
  }

  claim if self is :swap(swap) {
    result == (old market).allows(swap) and (not result or market.has_swapped(old market, swap))
  }

  claim if self is :pay_with_iou(signer) {
    result == ((old market).payable_with(signer) is not none)
      and (not result or market.has_paid(old market, signer))
  }

  claim if self == :cancel_circle and result { has_canceled_a_circle(market, old market) }
  claim if self == :cancel_circle {
    result == (old market.time < 60 and has_circle(old market.books.now.slate))
  }

  claim if result and market.time >= 60 { not has_circle(market.books.now.slate) }

  if market.is_closed() { return false }
  match self {
    :step(goal) if market.stalls.has(goal) => market.step(goal)
    :step(_) => return false
    :swap(swap) => market.swap(swap) catch _ { return false }
    :pay_with_iou(signer) => return market.pay_with_iou(signer)
    :cancel_circle => return cancel_best_circle(edit market)
  }

  // Nobody should miss a clean slate for want of one last click.
  while market.is_closed() {
    decreases market.books.now.slate.total()
    invariant market.holds_overdue_debts(old market)

    if not cancel_best_circle(edit market) { break }
  }

  true
}

spec fn has_canceled_a_circle(market: Market, earlier: Market) -> Bool {
  (now, before) = (market.books.now, earlier.books.now)
  identical(now.ledger, before.ledger) and any circle: Circle {
    is_round(circle, before.slate) and now.slate.has_canceled(before.slate, circle)
  }
}

fn cancel_best_circle(edit market: Market) -> Bool {
  claim result or not has_circle(market.books.now.slate)
  claim if result {
    market.books.now.slate.total() < (old market.books.now.slate).total()
  }

  circles = find_circles(market.books.now.slate)
  market.cancel(circles.first() else return false)
  true
}
