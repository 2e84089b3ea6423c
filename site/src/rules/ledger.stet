// Who holds each piece. Tills, purses and the satchel keep no totals of their own, and are always
// counted from here.
import ./money { Cash, Kind, kind_count }
import ./people { Party }
import ./piece { Hop, Occasion, Piece }

// A piece's position in the list is its serial number.
pub type Ledger { pub readonly pieces: List<Piece> }
  claim every method { @keeps_trails(old self) }

pub fn Ledger.new(pieces: List<Piece>) -> Ledger { Ledger { pieces } }

// No piece has been added, lost, turned into another kind, or given a different start to its trail.
pub spec fn Ledger.has_same_pieces(self, earlier: Ledger) -> Bool {
  @pieces.size == earlier.pieces.size and every serial, piece in @pieces {
    piece.kind == earlier.pieces[serial].kind
      and piece.first_holder == earlier.pieces[serial].first_holder
  }
}

// Each trail still begins with every hop that it had.
pub spec fn Ledger.keeps_trails(self, earlier: Ledger) -> Bool {
  @pieces.size == earlier.pieces.size and every serial, piece in @pieces {
    before = earlier.pieces[serial].hops
    before.size <= piece.hops.size and every i, hop in before { piece.hops[i] == hop }
  }
}

// The pieces with these serial numbers have each made this one hop, and the rest have made none.
spec fn Ledger.has_passed(self, earlier: Ledger, serials: [Int], hop: Hop) -> Bool {
  @pieces.size == earlier.pieces.size and every serial, piece in @pieces {
    before = earlier.pieces[serial].hops
    if serials.has(serial) {
      piece.hops == before + [hop] and piece.holder == hop.to
    } else {
      piece.hops == before
    }
  }
}

// Each piece has either stayed put, or made just one of these two hops.
pub spec fn Ledger.has_exchanged(self, earlier: Ledger, there: Hop, back: Hop) -> Bool {
  @pieces.size == earlier.pieces.size and every serial, piece in @pieces {
    before = earlier.pieces[serial].hops
    piece.hops == before or piece.hops == before + [there] or piece.hops == before + [back]
  }
}

fn Ledger.count(self, party: Party, kind: Kind) -> Size {
  @pieces.count(piece => piece.holder == party and piece.kind == kind)
}

pub fn Ledger.cash_of(self, party: Party) -> Cash {
  claim every kind: Kind { result.count(kind) == @count(party, kind) }

  var cash = Cash {}
  for i in 0..kind_count { cash.counts[i] = @count(party, Kind.all[i]) }
  cash
}

// What `party` gains when `amount` goes from one party to another.
pub spec fn gain(party: Party, from: Party, to: Party, amount: Int) -> Int {
  (if party == to { amount } else { 0 }) - (if party == from { amount } else { 0 })
}

// Returns the serial numbers of the pieces that went. None of those in `keeping` goes, so that the
// second half of an exchange doesn't hand back what the first half brought.
pub fn Ledger.hand_over(
  edit self,
  from: Party,
  to: Party,
  cash: Cash,
  occasion: Occasion,
  keeping: [Int] = [],
) -> List<Int> {
  proved require from != to and @cash_of(from).covers(cash)
  claim @has_same_pieces(old self)
  claim @has_passed(old self, result, Hop { from, to, occasion })
  claim every serial in result { not keeping.has(serial) }
  claim every party: Party {
    every kind: Kind {
      @count(party, kind) == (old self).count(party, kind) + gain(party, from, to, cash.count(kind))
    }
  }

  claim every party: Party {
    @cash_of(party).value()
      == (old self).cash_of(party).value() + gain(party, from, to, cash.value())
  }

  var serials = List<Int>()
  for i in 0..kind_count {
    // A piece that has gone is no longer `from`'s, so it can't be picked again.
    invariant @has_passed(old self, serials, Hop { from, to, occasion })
      and every serial in serials { not keeping.has(serial) }
    invariant every party: Party {
      every kind: Kind {
        @count(party, kind)
          == (old self).count(party, kind)
            + gain(party, from, to, if Int(kind) < i { cash.count(kind) } else { 0 })
      }
    }

    serials.append(@count_out(from, to, Kind.all[i], cash.counts[i], occasion, keeping))
  }

  serials
}

fn Ledger.count_out(
  edit self,
  from: Party,
  to: Party,
  kind: Kind,
  count: Size,
  occasion: Occasion,
  keeping: [Int],
) -> List<Int> {
  proved require from != to and count <= @count(from, kind)
  claim @has_same_pieces(old self) and @has_moved(old self, from, to, kind, count)
  claim @has_passed(old self, result, Hop { from, to, occasion })
  claim every serial in result { not keeping.has(serial) }

  var serials = List<Int>()
  for moved in 0..count {
    invariant @has_same_pieces(old self) and @has_moved(old self, from, to, kind, moved)
    invariant @has_passed(old self, serials, Hop { from, to, occasion })
    invariant every serial in serials { not keeping.has(serial) }

    serial = @top_of_pile(from, kind, keeping) else panic("the pile was counted first")
    @pieces[serial].pass_to(to, occasion)
    serials.push(serial)
  }

  serials
}

spec fn Ledger.has_moved(
  self,
  earlier: Ledger,
  from: Party,
  to: Party,
  moved: Kind,
  count: Int,
) -> Bool {
  every party: Party {
    every kind: Kind {
      @count(party, kind)
        == earlier.count(party, kind) + gain(party, from, to, if kind == moved { count } else { 0 })
    }
  }
}

// The piece that came in last goes out first, as it does from a real till. Like pieces that came in
// the same step go out in order of their serial numbers.
fn Ledger.top_of_pile(self, party: Party, kind: Kind, keeping: [Int]) -> Int? {
  claim if result is some(serial) {
    0 <= serial < @pieces.size
      and @pieces[serial].holder == party
      and @pieces[serial].kind == kind
      and not keeping.has(serial)
  }

  var top: Int? = none
  for serial, piece in @pieces {
    if piece.holder != party or piece.kind != kind or keeping.has(serial) { continue }
    if top is some(other) and @pieces[other].held_since() >= piece.held_since() { continue }
    top = serial
  }

  top
}
