// A day in progress, kept as its seed and the moves so far. Replaying those goes through the rules
// again, so even a save that's been edited by hand can't make money.
import json { Json }
import ./books { Swap }
import ./circles { find_circles }
import ./market { Market }
import ./people { Stall }
import ./planner { plan_day }
import ./week { Day }

pub type Move = step(Stall) | swap(Swap) | cancel_circle
pub Move is Json

pub data Session { day: Day, seed: Int, moves: List<Move> = [] }
pub Session is Json

pub fn Session.replay(self) -> Market {
  var market = Market(plan_day(@day.recipe(), @seed))

  // The first step is taken at once, so that the day opens with its first customer.
  market.step(market.runner_at)
  for move in @moves { _ = move.play(edit market) }
  market
}

// Returns false, and changes nothing, if the move can't be made.
pub fn Move.play(self, edit market: Market) -> Bool {
  claim result or identical(market, old market)
  claim identical(market.books.dawn, old market.books.dawn)

  if market.is_closed() { return false }
  match self {
    :step(goal) if market.stalls.has(goal) => market.step(goal)
    :step(_) => return false
    :swap(swap) => market.swap(swap) catch _ { return false }
    :cancel_circle => return cancel_best_circle(edit market)
  }

  // Nobody should miss a clean slate for want of one last click.
  while market.is_closed() and cancel_best_circle(edit market) {}
  true
}

fn cancel_best_circle(edit market: Market) -> Bool {
  circles = find_circles(market.books.now.slate)
  market.cancel(circles.first() else return false)
  true
}
