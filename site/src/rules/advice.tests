import ./planner { plan_day }
import ./week { Day }

fn follow_advice(day: Day, seed: Int) -> Market {
  var market = Market(plan_day(day.recipe(), seed))
  while not market.is_closed() {
    match advise(market) {
      :walk(stall, _) => market.step(stall)
      :swap(swap, _) => market.swap(swap)
      :cancel(circle) => market.cancel(circle)
      :wait => market.step(market.runner_at)
    }
  }

  market
}

test "on Monday to Saturday, the advice serves everyone and clears the slate" {
  for day in Day.all {
    seed = day.seed else continue
    market = follow_advice(day, seed)
    expect market.customers.all(customer => customer.is_served())
    expect market.books.now.slate.is_clean()
  }
}

test "on any Sunday, the advice can be followed until closing" (seed: Int) {
  expect follow_advice(:sunday, seed).waiting().is_empty()
}
