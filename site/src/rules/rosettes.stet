// How a day is judged.
import ./market { Market, Plan }
import ./stint { Stint }

pub table Rosette | goal: Str {
  good_trade      | "Four in five served"
  nobody_left     | "Nobody gave up"
  clean_slate     | "A clean slate"
}

pub fn Rosette.is_won(self, market: Market) -> Bool {
  match self {
    :good_trade => market.served_count() * 5 >= market.visits.size * 4
    :nobody_left => market.served_count() == market.visits.size
    :clean_slate => market.books.now.slate.is_clean()
  }
}

pub data Score { served: Int, visits: Int, rosettes: Int }

pub fn score_of(market: Market) -> Score {
  Score {
    served: market.served_count(),
    visits: market.visits.size,
    rosettes: Rosette.all.count(rosette => rosette.is_won(market)),
  }
}

// A score for each earlier day, and then today's.
pub fn scores_so_far(stint: Stint) -> List<Score> {
  stint.earlier.map(score_of) + [score_of(stint.today)]
}

// Plays the same day again with a runner who does nothing.
pub fn served_without_runner(market: Market) -> Int {
  var idle = Market(Plan {
    nights: market.books.nights,
    stalls: market.stalls,
    dawn: market.books.dawn,
    visits: market.visits,
  })

  while not idle.is_closed() { idle.step(idle.runner_at) }
  idle.served_count()
}
