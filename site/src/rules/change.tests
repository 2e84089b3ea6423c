import ./helpers { cash }

test "change is found where taking the largest piece first leads nowhere" {
  expect make_change(cash([4, 3, 3]), 6) == cash([3, 3])
  expect make_change(cash([50, 20, 20, 20]), 60) == cash([20, 20, 20])
}

test "change has the fewest pieces" {
  expect make_change(cash([4, 3, 3, 1, 1]), 6) == cash([3, 3])
  expect make_change(cash([20, 10, 10, 10, 4, 3, 1, 1, 1]), 37) == cash([20, 10, 4, 3])
}

test "a rich till may still have no change" { expect make_change(cash([50, 50, 20, 4]), 7) is none }

expect make_change(cash([]), 0) == cash([])
expect make_change(cash([1]), -1) is none

type Amount = Int where 0 <= it <= 70

test "it agrees with trying every subset of the till" (kinds: [Kind; 8], amount: Amount) {
  var fewest: Int? = none
  for subset in 0..256 {
    var total = 0, size = 0
    for i, kind in kinds {
      if ((subset >> i) & 1) == 1 {
        total += kind.value
        size += 1
      }
    }

    if total == amount { fewest = min(size, fewest else size) }
  }

  expect make_change(Cash.of(kinds), amount)?.piece_count() == fewest
}
