import ./day { Day }
import ./market { closing_time }

test "every shopper can afford their day" (day: Day, seed: Int) {
  plan = plan_day(day.recipe(), seed)
  for shopper in 0..shopper_count {
    spent =
      plan.visits.filter(visit => visit.sale.shopper == shopper).sum(visit => visit.sale.price)
    expect plan.dawn.worth(:shopper(shopper)) >= spent
  }
}

test "visits fall within opening hours, in order, and don't collide" (day: Day, seed: Int) {
  plan = plan_day(day.recipe(), seed)
  for i, visit in plan.visits {
    expect 1 <= visit.arrival < visit.deadline < closing_time
    expect plan.stalls.has(visit.sale.stall)
    for earlier in plan.visits[..i] {
      expect earlier.arrival <= visit.arrival
      if earlier.deadline < visit.arrival { continue }
      expect earlier.sale.stall != visit.sale.stall and earlier.sale.shopper != visit.sale.shopper
    }
  }
}

test "every day opens within the limits, and with no trails" (day: Day, seed: Int) {
  dawn = plan_day(day.recipe(), seed).dawn
  expect dawn.ledger.cash_of(:runner).piece_count() <= 12
  expect dawn.slate.debts().all(debt => debt.amount <= 50)
  expect dawn.ledger.pieces.all(piece => piece.hops.is_empty())
}

test "the seed decides the day" {
  recipe = Day.sunday.recipe()
  expect plan_day(recipe, 5) == plan_day(recipe, 5)
  expect plan_day(recipe, 5).visits != plan_day(recipe, 6).visits
}
