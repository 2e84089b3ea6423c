// How a day is judged.
import ./market { Market, Plan }

pub table Rosette | goal: Str {
  good_trade      | "Four in five served"
  nobody_left     | "Nobody gave up"
  clean_slate     | "A clean slate"
}

pub fn Rosette.is_won(self, market: Market) -> Bool {
  match self {
    :good_trade => market.served_count() * 5 >= market.visits.size * 4
    :nobody_left => market.served_count() == market.visits.size
    :clean_slate => market.books.now.slate.is_clean()
  }
}

// Plays the same day again with a runner who does nothing.
pub fn served_without_runner(market: Market) -> Int {
  var idle = Market(Plan {
    day: market.books.day,
    stalls: market.stalls,
    dawn: market.books.dawn,
    visits: market.visits,
  })

  while not idle.is_closed() { idle.step(idle.runner_at) }
  idle.served_count()
}
