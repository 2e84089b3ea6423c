// A day or a week in progress, kept as the moves so far. Replaying those goes through the rules
// again, so even a save that's been edited by hand can't make money.
import json { Json }
import ./books { Swap }
import ./circles { find_circles, has_circle, is_round }
import ./market { Market }
import ./people { Stall }
import ./planner { plan_day }
import ./slate { Circle }
import ./stint { Stint, days_in_week }
import ./week { Day }

pub type Move = step(Stall) | swap(Swap) | cancel_circle | pay_with_iou(Stall)
pub Move is Json

// In a week, `earlier_days` has the moves of each day before this one. On a single day it's none.
pub data Session {
  day: Day,
  seed: Int,
  moves: List<Move> = [],
  earlier_days: List<List<Move>>? = none,
} where earlier_days is not some(days) or days.size == Int(day) < days_in_week

pub Session is Json

pub fn Session.new_week() -> Session { Session.in_week([]) }

// The morning that follows these days.
fn Session.in_week(take earlier_days: List<List<Move>>) -> Session {
  day = Day.all[earlier_days.size]
  Session { day, seed: day.usual_seed(), earlier_days }
}

pub fn Session.is_week(self) -> Bool { @earlier_days is not none }

// The moves of each day so far, ending with today's.
fn Session.days(self) -> List<List<Move>> { (copy @earlier_days else []) + [copy @moves] }

pub fn Session.has_moves(self) -> Bool { @days().any(moves => not moves.is_empty()) }

pub fn Session.next_morning(self) -> Session { Session.in_week(@days()) }

pub fn Session.replay(self) -> Stint {
  var stint = if @is_week() { Stint.week() } else { Stint.single(plan_day(@day.recipe(), @seed)) }
  for moves in @earlier_days else [] {
    for move in moves { _ = stint.play(move) }

    // Only a save that's been edited stops short of a closing, and then the runner just waits.
    while stint.play(:step(stint.today.runner_at)) {}
    _ = stint.go_on()
  }

  for move in @moves { _ = stint.play(move) }
  stint
}

pub fn Session.continues(self, earlier: Session) -> Bool {
  if not @is_week() or not earlier.is_week() {
    return @is_week() == earlier.is_week()
      and @day == earlier.day
      and @seed == earlier.seed
      and @moves.starts_with(earlier.moves)
  }

  (days, before) = (@days(), earlier.days())
  last = before.size - 1
  days.size > last and days[..last] == before[..last] and days[last].starts_with(earlier.moves)
}

// Returns false, and changes nothing, if the move can't be made.
pub fn Move.play(self, edit market: Market) -> Bool {
  claim terminates
  claim result or identical(market, old market)
  claim identical(market.books.dawn, old market.books.dawn)
  claim market.books.now.ledger.keeps_trails(old market.books.now.ledger)
  claim market.holds_overdue_debts(old market)
  claim self is :step(_)
    or (market.time == old market.time and market.runner_at == old market.runner_at)

  // A fair step or swap is always made. Until the closing bell, a step touches no debt.
  claim if self is :step(goal) {
    result == (old market.time < 60 and old market.stalls.has(goal))
      and (not result or market.time == old market.time + 1)
      and (not result or market.runner_at == (old market.runner_at).next_toward(goal))
      and (market.is_closed() or identical(market.books.now.slate, old market.books.now.slate))
  }

  claim if self is :swap(swap) {
    result == (old market).allows(swap) and (not result or market.has_swapped(old market, swap))
  }

  claim if self is :pay_with_iou(signer) {
    result == ((old market).payable_with(signer) is not none)
      and (not result or market.has_paid(old market, signer))
  }

  claim if self == :cancel_circle and result { has_canceled_a_circle(market, old market) }
  claim if self == :cancel_circle {
    result == (old market.time < 60 and has_circle(old market.books.now.slate))
  }

  claim if result and market.time >= 60 { not has_circle(market.books.now.slate) }

  if market.is_closed() { return false }
  match self {
    :step(goal) if market.stalls.has(goal) => market.step(goal)
    :step(_) => return false
    :swap(swap) => market.swap(swap) catch _ { return false }
    :pay_with_iou(signer) => return market.pay_with_iou(signer)
    :cancel_circle => return cancel_best_circle(edit market)
  }

  // Nobody should miss a clean slate for want of one last click.
  while market.is_closed() {
    decreases market.books.now.slate.total()
    invariant market.holds_overdue_debts(old market)

    if not cancel_best_circle(edit market) { break }
  }

  true
}

spec fn has_canceled_a_circle(market: Market, earlier: Market) -> Bool {
  (now, before) = (market.books.now, earlier.books.now)
  identical(now.ledger, before.ledger) and any circle: Circle {
    is_round(circle, before.slate) and now.slate.has_canceled(before.slate, circle)
  }
}

fn cancel_best_circle(edit market: Market) -> Bool {
  claim result or not has_circle(market.books.now.slate)
  claim if result {
    market.books.now.slate.total() < (old market.books.now.slate).total()
  }

  circles = find_circles(market.books.now.slate)
  market.cancel(circles.first() else return false)
  true
}
