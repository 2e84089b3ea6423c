import random
import ./books { Holdings, Sale }
import ./customer { Visit }
import ./day { Day }
import ./helpers { baker, ledger_of, slate_of, stuck_market }
import ./market { Plan }
import ./money { Cash }
import ./planner { plan_day }

fn act_on(advice: Advice, edit market: Market) {
  match advice {
    :walk(stall, _) => market.step(stall)
    :swap(swap, _) => market.swap(swap)
    :cancel(circle) => market.cancel(circle)
    :wait => market.step(market.runner_at)
  }
}

fn follow_advice(day: Day, seed: Int) -> Market {
  var market = Market(plan_day(day.recipe(), seed))
  while not market.is_closed() { act_on(advise(market), edit market) }
  market
}

test "on Monday to Saturday, the advice serves everyone and clears the slate" {
  for day in Day.all {
    seed = day.seed else continue
    market = follow_advice(day, seed)
    expect market.customers.all(customer => customer.is_served())
    expect market.books.now.slate.is_clean()
  }
}

test "on any Sunday, the advice can be followed until closing" (seed: Int) {
  expect follow_advice(:sunday, seed).waiting().is_empty()
}

test "two customers are both served, though their change lies at opposite ends of the street" {
  ledger =
    ledger_of([(baker, [3, 3]), (:seller(:tea), [4, 4]), (:shopper(0), [20]), (:shopper(1), [20])])
  (tulips, blue) = (
    Sale { shopper: 0, stall: :florist, price: 14 },
    Sale { shopper: 1, stall: :cheese, price: 12 },
  )
  var market = Market(Plan {
    stalls: [:baker, :florist, :cheese, :tea],
    dawn: Holdings { ledger, slate: slate_of([]) },
    visits: [
      Visit { sale: tulips, ware: "tulips", arrival: 1, deadline: 9 },
      Visit { sale: blue, ware: "a wedge of blue", arrival: 2, deadline: 10 },
    ],
  })

  for _ in 0..2 { market.step(:cheese) }
  while not market.is_closed() { act_on(advise(market), edit market) }
  expect market.served_count() == 2
}

test "the runner isn't sent to fetch from a seller who'll lend no more" {
  expect advise(stuck_market(debts: [(:runner, baker, 50)])) == :wait
  expect advise(stuck_market(debts: [(:runner, baker, 1)], nights: 1)) == :wait
}

test "however the day has gone, an errand leads to a swap, unless someone new comes" (
  day: Day,
  seed: Int,
) {
  var market = Market(plan_day(day.recipe(), seed)), rng = random.new(seed)
  while not market.is_closed() {
    advice = advise(market)
    if rng.chance(0.2) {
      loan = Swap {
        taken: Cash.of(market.till(market.runner_at).pieces().filter(_ => rng.chance(0.5))),
      }

      if market.refusal(loan) is none { market.swap(loan) }
      market.step(market.stalls[rng.below(market.stalls.size)])
      continue
    }

    arrivals = market.customers.size
    act_on(advice, edit market)
    if advice is :walk(_, _) and market.customers.size == arrivals {
      next = advise(market)
      expect next == advice or next is :swap(_, _)
    }
  }
}
