// Making change from a till that has only so many of each piece.
import ./money { Cash, Kind, kind_count }

type KindCount = Int where 0 <= it <= kind_count

// Returns the fewest pieces from the till that add up to the amount, or none if no pieces do.
pub fn make_change(till: Cash, amount: Int) -> Cash? {
  claim if result is some(change) { till.covers(change) and change.value() == amount }
  claim every other: Cash {
    if till.covers(other) and other.value() == amount {
      result is some(change) and change.piece_count() <= other.piece_count()
    }
  }

  search(till, amount, kind_count)
}

// Makes the amount from the smallest `kinds` kinds, by trying each count of the largest of them.
fn search(till: Cash, amount: Int, kinds: KindCount) -> Cash? {
  decreases kinds
  claim if result is some(change) {
    every i in 0..kinds { change.counts[i] <= till.counts[i] }
      and value_below(change, kinds) == amount
  }

  claim every other: Cash {
    if till.covers(other) and value_below(other, kinds) == amount {
      result is some(change) and count_below(change, kinds) <= count_below(other, kinds)
    }
  }

  claim if result is some(change) {
    every i in kinds..kind_count { change.counts[i] == 0 }
  }

  if amount < 0 { return none }
  if kinds == 0 {
    return if amount == 0 { Cash {} } else { none }
  }

  largest = Kind.all[kinds - 1]

  // Any rival is some count of the largest kind, and a rest that the deeper search does no worse
  // than.
  prove every cash: Cash {
    value_below(cash, kinds) == value_below(cash, kinds - 1) + cash.count(largest) * largest.value
      and count_below(cash, kinds) == count_below(cash, kinds - 1) + cash.count(largest)
  }

  var best: Cash? = none
  for count in 0..till.count(largest) + 1 {
    invariant if best is some(change) { change.piece_count() == count_below(change, kinds) }

    // The best so far is as good as any rival whose count has been tried.
    invariant every other: Cash {
      if till.covers(other)
          and value_below(other, kinds) == amount
          and other.count(largest) < count {
        best is some(change) and count_below(change, kinds) <= count_below(other, kinds)
      }
    }

    rest = search(till, amount - count * largest.value, kinds - 1) else continue
    found = rest.with_count(largest, count)
    prove found.piece_count() == count_below(rest, kinds - 1) + count
    prove found.piece_count() == count_below(found, kinds)
    if best is some(held) and held.piece_count() < found.piece_count() { continue }
    best = found
  }

  best
}

spec fn value_below(cash: Cash, kinds: KindCount) -> Int {
  claim result >= 0

  Kind.all.sum(kind => if Int(kind) < kinds { cash.count(kind) * kind.value } else { 0 })
}

spec fn count_below(cash: Cash, kinds: KindCount) -> Int {
  Kind.all.sum(kind => if Int(kind) < kinds { cash.count(kind) } else { 0 })
}
