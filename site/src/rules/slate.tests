import ./helpers { baker, cheese, florist, slate_of }

test "debts between two people are netted" {
  var slate = slate_of([(baker, florist, 7), (florist, baker, 10)])
  expect slate.debts() == [Debt { debtor: florist, creditor: baker, amount: 3 }]
  slate.chalk_up(florist, baker, -3)
  expect slate.is_clean()
}

test "canceling takes the smallest debt off all the way round" {
  var slate =
    slate_of([(baker, florist, 7), (florist, cheese, 4), (cheese, baker, 10), (:runner, baker, 5)])
  slate.cancel([baker, florist, cheese])
  expect slate == slate_of([(baker, florist, 3), (cheese, baker, 6), (:runner, baker, 5)])
  expect [baker, florist, cheese].map(party => slate.balance(party)) == [8, 3, -6]
}

test "a chain that doesn't come round cancels nothing" {
  chain = slate_of([(baker, florist, 7), (florist, cheese, 4), (baker, cheese, 10)])
  var slate = copy chain
  slate.cancel([baker, florist, cheese])
  expect slate == chain
}
