import random { Rng }
import ./helpers { baker, cash, florist, stuck_market }
import ./money { Kind }

expect top_up(cash([10, 4]), cash([3, 3, 4]), 17) == cash([3])
expect top_up(cash([10, 4]), cash([3, 3]), 16) == cash([3, 3])
expect top_up(cash([10, 4]), cash([3]), 14) == cash([])
expect top_up(cash([10, 4]), cash([20]), 16) is none

test "change is given in an even swap where there is one" {
  swap = Swap { given: cash([4, 3, 3]), taken: cash([10]) }
  expect suggest(stuck_market(satchel: [4, 3, 3])) == [Suggestion { purpose: :give_change, swap }]
}

test "otherwise it's lent" {
  swap = Swap { given: cash([3, 3]) }
  expect suggest(stuck_market(satchel: [3, 3])) == [Suggestion { purpose: :give_change, swap }]
}

test "coins are fetched by breaking a bill, but not for someone who'll be gone" {
  var market = stuck_market(satchel: [10])
  market.step(:baker)
  market.step(:baker)
  swap = Swap { given: cash([10]), taken: cash([4, 3, 3]) }
  expect suggest(market) == [Suggestion { purpose: :fetch_for(:florist), swap }]
  market.step(:baker)
  expect suggest(market).is_empty()
}

test "settling up is between two, and squaring an account counts everyone" {
  market = stuck_market(debts: [(florist, :runner, 10), (florist, baker, 40)])
  expect suggest(market) == [
    Suggestion { purpose: :settle_up, swap: Swap { taken: cash([10]) } },
    Suggestion { purpose: :square_account, swap: Swap { taken: cash([50]) } },
  ]
}

test "where a loan would pass the limit, the seller pays part of it" {
  market = stuck_market(satchel: [3, 3], debts: [(florist, :runner, 45)])
  swap = Swap { given: cash([3, 3]), taken: cash([50]) }
  expect suggest(market) == [Suggestion { purpose: :give_change, swap }]
}

test "where borrowing would pass the limit, the runner pays part of it" {
  var market = stuck_market(satchel: [20], debts: [(:runner, baker, 45)])
  market.step(:baker)
  swap = Swap { given: cash([20]), taken: cash([3, 3]) }
  expect suggest(market) == [Suggestion { purpose: :fetch_for(:florist), swap }]
}

test "with no credit left, a coin that would have gone toward the change pays for another" {
  var market = stuck_market(satchel: [4], debts: [(:runner, baker, 50)], till: [4, 3, 3], due: 9)
  market.step(:baker)
  swap = Swap { given: cash([4]), taken: cash([3, 1]) }
  expect suggest(market).map(suggestion => suggestion.swap) == [swap]
}

test "where a debt is overdue, coins are paid for in full, or not fetched at all" {
  var market = stuck_market(satchel: each([20], [4]), debts: [(:runner, baker, 5)], nights: 1)
  market.step(:baker)
  fetched = suggest(market).first_where(suggestion => suggestion.purpose == :fetch_for(:florist))
  can_pay = market.satchel() == cash([20])
  expect fetched?.swap
    == if can_pay { Swap { given: cash([20]), taken: cash([3, 3]) } } else { none }
}

fn parts_of(whole: Cash) -> List<Cash> {
  var parts: List<Cash> = [Cash {}]
  for kind in Kind.all {
    parts =
      parts.flat_map(part => List.filled_by(whole.count(kind) + 1, n => part.with_count(kind, n)))
  }

  parts
}

fn allowed_swaps(market: Market) -> List<Swap> {
  parts_of(market.satchel())
    .flat_map(given => parts_of(market.till(market.runner_at)).map(taken => Swap { given, taken }))
    .filter(swap => market.refusal(swap) is none)
}

// At the florist's, a swap helps if it gets the customer served. Elsewhere, it helps if it leaves
// the runner with what the florist lacks.
fn helps(take market: Market, swap: Swap, due: Int) -> Bool {
  market.swap(swap)
  if market.runner_at == :florist { market.served_count() == 1 } else { has_enough(market, due) }
}

fn has_enough(market: Market, due: Int) -> Bool {
  parts_of(market.till(:florist).plus(market.satchel())).any(part => part.value() == due)
}

fn few_pieces(edit rng: Rng) -> List<Int> {
  List.filled_by(rng.below(6), _ => Kind.all[rng.below(6)].value)
}

test "while the satchel has room, a swap that helps is offered whenever there is one" (
  seed: Int,
  is_overdue: Bool,
) {
  var rng = random.new(seed)
  due = 1 + rng.below(19)
  var market = stuck_market(
    satchel: few_pieces(edit rng),
    debts: [(florist, :runner, 50 - rng.below(25)), (:runner, baker, 50 - rng.below(25))],
    till: few_pieces(edit rng),
    due: due,
    nights: if is_overdue { 1 } else { 0 },
  )
  if market.waiting().is_empty() { return }

  purpose = if has_enough(market, due) { Purpose.give_change } else { Purpose.fetch_for(:florist) }
  if purpose != :give_change { market.step(:baker) }
  match suggest(market).first_where(suggestion => suggestion.purpose == purpose) {
    some(suggestion) => expect helps(market, suggestion.swap, due)
    none => expect not allowed_swaps(market).any(swap => helps(market, swap, due))
  }
}
