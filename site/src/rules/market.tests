import ./books { Sale }
import ./helpers { baker, cash, cheese, florist, ledger_of, slate_of, stuck_market }

test "a bill that's broken at the baker's lets the florist finish a sale" {
  var market = stuck_market()
  market.swap(Swap { taken: cash([10]) })
  market.step(:baker)
  market.swap(Swap { given: cash([10]), taken: cash([4, 3, 3]) })
  market.step(:florist)
  expect market.waiting().size == 1
  market.swap(Swap { given: cash([4, 3, 3]) })
  expect market.customers[0].outcome == :served(3, cash([3, 3]))
  expect market.till(:florist) == cash([50, 20, 4])
  expect market.books.now.slate.is_clean()
}

test "a customer stays until their deadline, and then leaves with their money" {
  var market = stuck_market()
  for _ in 0..3 { market.step(:florist) }
  expect market.waiting().map(customer => market.steps_left(customer)) == [0]
  market.step(:florist)
  expect market.customers[0].outcome == :gave_up
  expect market.books.cash_of(:shopper(0)) == cash([20])
}

fn rye_loaf(shopper: Int, arrival: Int, deadline: Int) -> Visit {
  Visit { sale: Sale { shopper, stall: :baker, price: 6 }, ware: "a rye loaf", arrival, deadline }
}

test "whoever will give up first is listed first, and one sale's coins can finish another" {
  ledger = ledger_of([(:shopper(0), [10]), (:shopper(1), [20]), (:shopper(2), [4, 1, 1])])
  var market = Market(Plan {
    stalls: [:baker],
    dawn: Holdings { ledger, slate: slate_of([]) },
    visits: [rye_loaf(0, 1, 9), rye_loaf(1, 2, 5), rye_loaf(2, 3, 7)],
  })

  for _ in 0..2 { market.step(:baker) }
  expect market.waiting().map(customer => customer.visit.sale.shopper) == [1, 0]
  market.step(:baker)
  expect market.customers.map(customer => customer.outcome)
    == [:served(3, cash([4])), :waiting, :served(3, cash([]))]
}

test "a seller lends up to the limit, and no further" {
  var market = stuck_market()
  market.swap(Swap { taken: cash([50]) })
  expect market.swap(Swap { taken: cash([10]) }) fails Refusal.too_much_credit
}

test "a swap needs real pieces, and has to change something" {
  market = stuck_market()
  expect market.refusal(Swap {}) == :nothing_offered
  expect market.refusal(Swap { given: cash([3]) }) == :pieces_missing
  expect market.refusal(Swap { taken: cash([10, 10]) }) == :pieces_missing
}

test "the satchel holds twelve pieces, and the runner's own lending has the limit too" {
  ledger = ledger_of([(:runner, [50, 3]), (:seller(:baker), List.filled(11, 1))])
  market =
    Market(Plan { stalls: [:baker], dawn: Holdings { ledger, slate: slate_of([]) }, visits: [] })
  expect market.refusal(Swap { taken: cash(List.filled(10, 1)) }) is none
  expect market.refusal(Swap { taken: cash(List.filled(11, 1)) }) == :satchel_full
  expect market.refusal(Swap { given: cash([50, 3]) }) == :too_much_credit
}

test "nothing moves after closing" {
  var market = stuck_market()
  for _ in 0..100 { market.step(:florist) }
  expect market.time == 60
  expect market.refusal(Swap { taken: cash([10]) }) == :closed
}

test "an overdue debt can't be raised until all of it is paid, but other swaps go through" {
  var market = stuck_market(satchel: [4], debts: [(:runner, baker, 4)], nights: 1)
  market.step(:baker)
  expect market.swap(Swap { taken: cash([1]) }) fails Refusal.overdue
  market.swap(Swap { given: cash([4]), taken: cash([3, 1]) })
  market.swap(Swap { given: cash([3]) })
  expect market.overdue == [:baker] and market.refusal(Swap { taken: cash([3]) }) == :overdue
  market.swap(Swap { given: cash([1]) })
  market.swap(Swap { taken: cash([1]) })
  expect market.overdue.is_empty() and market.books.now.slate.owed(:runner, baker) == 1
}

test "only the seller who's owed refuses, and never on a first day" {
  debts: List<(Party, Party, Int)> = [(:runner, baker, 4), (florist, :runner, 3)]
  market = stuck_market(debts: debts, nights: 1)
  expect market.overdue == [:baker] and market.refusal(Swap { taken: cash([10]) }) is none
  expect stuck_market(debts: debts).overdue.is_empty()
}

test "a debt that's canceled is overdue no longer, unless some of it is left" {
  (around, expected) = each((3, true), (4, false))
  var market = stuck_market(
    debts: [(:runner, baker, 4), (baker, cheese, 9), (cheese, :runner, around)],
    nights: 1,
  )
  market.cancel([Party.runner, baker, cheese])
  expect market.overdue.has(:baker) == expected
}

test "an IOU pays the smaller of the two debts, and is netted against the sellers' own" {
  (owing, owed, between, expected) = each(
    (4, 10, 0, slate_of([(cheese, :runner, 6), (cheese, florist, 4)])),
    (10, 4, 3, slate_of([(:runner, florist, 6), (cheese, florist, 7)])),
    (10, 10, -7, slate_of([(cheese, florist, 3)])),
    (5, 5, -7, slate_of([(florist, cheese, 2)])),
    (7, 7, -7, slate_of([])),
  )
  var market = stuck_market(debts: [
    (:runner, florist, owing),
    (cheese, :runner, owed),
    (cheese, florist, between),
  ])
  expect market.pay_with_iou(:cheese) and market.books.now.slate == expected
  expect not market.pay_with_iou(:cheese)
}

test "an IOU pays only a seller who's owed, and only until the closing bell" {
  var market = stuck_market(debts: [(:runner, florist, 4), (cheese, :runner, 9)])
  expect Stall.all.filter(signer => market.payable_with(signer) is not none) == [:cheese]
  market.step(each(Stall.baker, Stall.cheese))
  expect Stall.all.all(signer => market.payable_with(signer) is none)
  while market.time < 59 { market.step(:florist) }
  expect market.payable_with(:cheese) == 4
  market.step(:florist)
  expect not market.pay_with_iou(:cheese)
}

test "an IOU never takes the debt between two sellers past the limit" {
  (between, expected) = each((20, some(30)), (21, some(29)), (49, some(1)), (50, none))
  market =
    stuck_market(debts: [(:runner, florist, 30), (cheese, :runner, 40), (cheese, florist, between)])
  expect market.payable_with(:cheese) == expected
}

test "a debt that's paid with an IOU is overdue no longer, unless some of it is left" {
  (owed, expected) = each((3, true), (4, false))
  var market = stuck_market(debts: [(:runner, florist, 4), (cheese, :runner, owed)], nights: 1)
  expect market.pay_with_iou(:cheese) and market.overdue.has(:florist) == expected
}
