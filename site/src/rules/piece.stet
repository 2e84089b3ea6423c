// One coin or bill, and everywhere that it has been.
import ./money { Kind }
import ./people { Party, Place }

pub type Reason = payment | change | swap | deposit | withdrawal

// When, where and why some money changed hands. `nights` is how many had passed, which is 0 on any
// single day and on a week's Monday. Time is counted in steps since that day's opening.
pub data Occasion { nights: Int, time: Int, place: Place, reason: Reason }

pub data Hop { from: Party, to: Party, occasion: Occasion }

pub type Piece {
  pub readonly kind: Kind,
  pub readonly first_holder: Party,
  pub readonly holder: Party,
  pub readonly hops: List<Hop>,
}
  // The trail has no gaps, from whoever had the piece at dawn to whoever has it now.
  claim @first_holder == (@hops.first()?.from else @holder)
  claim every i in 1..@hops.size { @hops[i].from == @hops[i - 1].to }
  claim @holder == (@hops.last()?.to else @first_holder)

pub fn Piece.new(kind: Kind, holder: Party) -> Piece {
  Piece { kind, first_holder: holder, holder, hops: [] }
}

pub fn Piece.pass_to(edit self, to: Party, occasion: Occasion) {
  claim @hops == old @hops + [Hop { from: old @holder, to, occasion }]

  @hops.push(Hop { from: @holder, to, occasion })
  @holder = to
}

// The nights and steps that had passed when it came to its holder, who may have had it all along.
pub fn Piece.held_since(self) -> (Int, Int) {
  hop = @hops.last() else return (0, -1)
  (hop.occasion.nights, hop.occasion.time)
}
