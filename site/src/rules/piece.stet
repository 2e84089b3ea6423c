// One coin or bill, and everywhere that it has been today.
import ./money { Kind }
import ./people { Party, Stall }

pub type Reason = payment | change | swap

// When, where and why some money changed hands. Time is counted in steps since opening.
pub data Occasion { time: Int, stall: Stall, reason: Reason }

pub data Hop { from: Party, to: Party, occasion: Occasion }

pub type Piece {
  pub readonly kind: Kind,
  pub readonly first_holder: Party,
  pub readonly holder: Party,
  pub readonly hops: List<Hop>,
}
  // The trail has no gaps, from whoever had the piece at dawn to whoever has it now.
  claim @first_holder == (@hops.first()?.from else @holder)
  claim every i in 1..@hops.size { @hops[i].from == @hops[i - 1].to }
  claim @holder == (@hops.last()?.to else @first_holder)

pub fn Piece.new(kind: Kind, holder: Party) -> Piece {
  Piece { kind, first_holder: holder, holder, hops: [] }
}

pub fn Piece.pass_to(edit self, to: Party, occasion: Occasion) {
  claim @hops == old @hops + [Hop { from: old @holder, to, occasion }]

  @hops.push(Hop { from: @holder, to, occasion })
  @holder = to
}

// When it came to its holder, or -1 if they've had it since before opening.
pub fn Piece.held_since(self) -> Int { @hops.last()?.occasion.time else -1 }
