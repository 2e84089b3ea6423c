import ./helpers { baker, cash, florist, stuck_market }

expect top_up(cash([10, 4]), cash([3, 3, 4]), 17) == cash([3])
expect top_up(cash([10, 4]), cash([3, 3]), 16) == cash([3, 3])
expect top_up(cash([10, 4]), cash([3]), 14) == cash([])
expect top_up(cash([10, 4]), cash([20]), 16) is none

test "change is given in an even swap where there is one" {
  swap = Swap { given: cash([4, 3, 3]), taken: cash([10]) }
  expect suggest(stuck_market(satchel: [4, 3, 3])) == [Suggestion { purpose: :give_change, swap }]
}

test "otherwise it's lent" {
  swap = Swap { given: cash([3, 3]) }
  expect suggest(stuck_market(satchel: [3, 3])) == [Suggestion { purpose: :give_change, swap }]
}

test "coins are fetched by breaking a bill, but not for someone who'll be gone" {
  var market = stuck_market(satchel: [10])
  market.step(:baker)
  market.step(:baker)
  swap = Swap { given: cash([10]), taken: cash([4, 3, 3]) }
  expect suggest(market) == [Suggestion { purpose: :fetch_for(:florist), swap }]
  market.step(:baker)
  expect suggest(market).is_empty()
}

test "settling up is between two, and squaring an account counts everyone" {
  market = stuck_market(debts: [(florist, :runner, 10), (florist, baker, 40)])
  expect suggest(market) == [
    Suggestion { purpose: :settle_up, swap: Swap { taken: cash([10]) } },
    Suggestion { purpose: :square_account, swap: Swap { taken: cash([50]) } },
  ]
}

test "where a loan would pass the limit, the seller pays part of it" {
  market = stuck_market(satchel: [3, 3], debts: [(florist, :runner, 45)])
  swap = Swap { given: cash([3, 3]), taken: cash([50]) }
  expect suggest(market) == [Suggestion { purpose: :give_change, swap }]
}

test "where borrowing would pass the limit, the runner pays part of it" {
  var market = stuck_market(satchel: [20], debts: [(:runner, baker, 45)])
  market.step(:baker)
  swap = Swap { given: cash([20]), taken: cash([3, 3]) }
  expect suggest(market) == [Suggestion { purpose: :fetch_for(:florist), swap }]
}
