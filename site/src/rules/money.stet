// The market's currency, the quill. Its coins are worth 1, 3 and 4, so reaching for the largest
// piece first isn't always best: 6 is two 3s, and not a 4 and two 1s.
import json { Json }

pub table Kind | value: Int | is_bill: Bool {
  wren         | 1          | false
  finch        | 3          | false
  robin        | 4          | false
  owl          | 10         | true
  heron        | 20         | true
  swan         | 50         | true
}

pub const kind_count = 6

// So many pieces of each kind, such as what's in a till or what's been laid on a counter.
pub data Cash { counts: [Size; kind_count] = [0; kind_count] }
pub Cash is Json

pub fn Cash.of(kinds: [Kind]) -> Cash {
  var cash = Cash {}
  for kind in kinds { cash.counts[Int(kind)] += 1 }
  cash
}

pub fn Cash.count(self, kind: Kind) -> Size { @counts[Int(kind)] }

pub fn Cash.with_count(self, kind: Kind, count: Size) -> Cash {
  var changed = self
  changed.counts[Int(kind)] = count
  changed
}

pub fn Cash.value(self) -> Int {
  claim result
    == @count(:wren)
      + 3 * @count(:finch)
      + 4 * @count(:robin)
      + 10 * @count(:owl)
      + 20 * @count(:heron)
      + 50 * @count(:swan)

  Kind.all.sum(kind => @count(kind) * kind.value)
}

pub fn Cash.piece_count(self) -> Int {
  claim result == @counts.sum()

  Kind.all.sum(kind => @count(kind))
}

pub fn Cash.is_empty(self) -> Bool { @piece_count() == 0 }

// Whether all of `part` could be taken out of this.
pub fn Cash.covers(self, part: Cash) -> Bool {
  claim result == every kind: Kind { part.count(kind) <= @count(kind) }

  Kind.all.all(kind => part.count(kind) <= @count(kind))
}

// Each piece's kind, from the largest down.
pub fn Cash.pieces(self) -> List<Kind> {
  Kind.all.reversed().flat_map(kind => List.filled(@count(kind), kind))
}

pub fn Cash.plus(self, other: Cash) -> Cash {
  var sum = self
  for i in 0..kind_count { sum.counts[i] += other.counts[i] }
  sum
}

// The pieces here that `other` has no match for.
pub fn Cash.without(self, other: Cash) -> Cash {
  var rest = self
  for i in 0..kind_count { rest.counts[i] = max(@counts[i] - other.counts[i], 0) }
  rest
}
