// The swap that's been laid out on the counter, and not yet made.
import ../rules/books { Swap }
import ../rules/money { Kind }
import ./game

pub type Side = given | taken

pub var swap = Swap {}

pub fn propose(proposed: Swap) {
  if game.market.books.has_pieces_for(game.market.runner_at, proposed) { @swap = proposed }
}

// What the swap would be with more pieces on one side, or fewer if the count is negative.
pub fn with_more(side: Side, kind: Kind, count: Int) -> Swap {
  var changed = copy @swap
  edit tray = if side == :given { changed.given } else { changed.taken }
  tray = tray.with_count(kind, max(tray.count(kind) + count, 0))
  changed
}

pub fn clear() { @swap = Swap {} }

pub fn make() {
  if game.play(:swap(@swap)) { clear() }
}
