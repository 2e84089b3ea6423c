// Whether this tab shows the morning note, which follows each night of a week.
import storage
import ../rules/day { Day }
import ./game

live put_away_on = storage.slot<Day?>("tab-note", none, area: :session)

pub live is_shown =
  game.market.books.nights > 0 and not game.market.is_closed() and @put_away_on.value != game.day

pub fn put_away() { @put_away_on.set(game.day) }

pub fn reset() { @put_away_on.set(none) }
